// Why a hint that follows its rule is real.
part of hint_rules

pub proof fn color_is_real(
  hint: InPlaceHint,
  shot: [Frame],
  colors: Palette,
  drawing: Int,
  earlier: Int,
  index: Int,
) {
  require every each in shot { each.is_true() }
  require gets_color_line(shot, colors, drawing, index, hint.before.number)
  require is_mostly_in(shot[drawing], index, shot[drawing - 1], earlier)
  require hint.here == shot[drawing].found.all[index],
    hint.before == shot[drawing - 1].found.all[earlier]
  claim has_a_pixel(hint, shot, colors, drawing - 1, drawing, drawing + 1)

  prove every c in 0..shot[drawing + 1].found.all.size {
    if is_mostly_in(shot[drawing], index, shot[drawing + 1], c)
        and has_number(shot[drawing + 1], c, hint.before.number) {
      has_a_pixel(hint, shot, colors, drawing - 1, drawing, drawing + 1)
    }
  } by {
    pixels.majorities_meet(shot[drawing], index, shot[drawing - 1], earlier, shot[drawing + 1], c)
  }
}

pub proof fn change_is_real(
  hint: InPlaceHint,
  shot: [Frame],
  colors: Palette,
  drawing: Int,
  earlier: Int,
  index: Int,
) {
  require every each in shot { each.is_true() }
  require gets_change_line(shot, colors, drawing, index, hint.before.number), hint.kind == :change
  require is_mostly_in(shot[drawing], index, shot[drawing - 1], earlier)
  require hint.here == shot[drawing].found.all[index],
    hint.before == shot[drawing - 1].found.all[earlier]
  claim has_a_pixel(hint, shot, colors, drawing - 1, drawing, drawing + 1)

  // Most of the region is in its match, so they share a pixel.
  pixels.majorities_meet(
    shot[drawing],
    index,
    shot[drawing - 1],
    earlier,
    shot[drawing - 1],
    earlier,
  )
}

pub proof fn lost_is_real(
  hint: InPlaceHint,
  shot: [Frame],
  colors: Palette,
  hold: Hold,
  drawing: Int,
  earlier: Int,
  index: Int,
) {
  require every each in shot { each.is_true() }
  require is_absorbed(shot, colors, hold, drawing, earlier, index), hint.kind == :lost
  require hint.here == shot[drawing].found.all[index],
    hint.before == shot[hold.first - 1].found.all[earlier]
  claim is_real_loss(hint, shot, colors, hold, drawing)

  prove every c in 0..shot[hold.last + 1].found.all.size {
    if is_mostly_in(shot[hold.first - 1], earlier, shot[hold.last + 1], c)
        and has_number(shot[hold.last + 1], c, hint.before.number) {
      is_real_loss(hint, shot, colors, hold, drawing)
    }
  } by {
    pixels.majorities_meet(
      shot[hold.first - 1],
      earlier,
      shot[drawing],
      index,
      shot[hold.last + 1],
      c,
    )
  }
}

pub proof fn original_is_told(
  hints: List<InPlaceHint>,
  listed: [InPlaceHint],
  original: [Frame],
  filled: [Frame],
  colors: Palette,
  slot: Slot,
) {
  require lists_the_recolored(hints, original, colors, slot.index)
  require lists_the_lost(hints, original, colors, slot.hold, slot.stand_in)
  require every hint in hints { is_told(hint, listed, filled, slot) }
  claim tells_of_the_original(listed, original, filled, colors, slot)
}
