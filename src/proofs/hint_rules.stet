// Why a hint that follows its rule is real.
part of hint_rules

pub proof fn flicker_is_real(
  suspect: Suspect,
  shot: [Frame],
  colors: Palette,
  drawing: Int,
  earlier: Int,
  index: Int,
) {
  require every each in shot { each.is_true() }
  require is_flicker(shot, colors, drawing, index, suspect.before.number)
  require is_mostly_in(shot[drawing], index, shot[drawing - 1], earlier)
  require suspect.here == shot[drawing].found.all[index],
    suspect.before == shot[drawing - 1].found.all[earlier]
  claim is_real(suspect, shot, colors, drawing)

  prove every c in 0..shot[drawing + 1].found.all.size {
    if is_mostly_in(shot[drawing], index, shot[drawing + 1], c)
        and has_number(shot[drawing + 1], c, suspect.before.number) {
      is_real(suspect, shot, colors, drawing)
    }
  } by {
    pixels.majorities_meet(shot[drawing], index, shot[drawing - 1], earlier, shot[drawing + 1], c)
  }
}

pub proof fn change_is_real(
  suspect: Suspect,
  shot: [Frame],
  colors: Palette,
  drawing: Int,
  earlier: Int,
  index: Int,
) {
  require every each in shot { each.is_true() }
  require is_change(shot, colors, drawing, index, suspect.before.number), suspect.kind == :change
  require is_mostly_in(shot[drawing], index, shot[drawing - 1], earlier)
  require suspect.here == shot[drawing].found.all[index],
    suspect.before == shot[drawing - 1].found.all[earlier]
  claim is_real(suspect, shot, colors, drawing)

  // Most of the region is in its match, so they share a pixel.
  pixels.majorities_meet(
    shot[drawing],
    index,
    shot[drawing - 1],
    earlier,
    shot[drawing - 1],
    earlier,
  )
}

pub proof fn lost_is_real(
  suspect: Suspect,
  shot: [Frame],
  colors: Palette,
  drawing: Int,
  earlier: Int,
  index: Int,
) {
  require every each in shot { each.is_true() }
  require is_absorbed(shot, colors, drawing, earlier, index), suspect.kind == :lost
  require suspect.here == shot[drawing].found.all[index],
    suspect.before == shot[drawing - 1].found.all[earlier]
  claim is_real(suspect, shot, colors, drawing)

  prove every c in 0..shot[drawing + 1].found.all.size {
    if is_mostly_in(shot[drawing - 1], earlier, shot[drawing + 1], c)
        and has_number(shot[drawing + 1], c, suspect.before.number) {
      is_real(suspect, shot, colors, drawing)
    }
  } by {
    pixels.majorities_meet(shot[drawing - 1], earlier, shot[drawing], index, shot[drawing + 1], c)
  }
}

pub proof fn original_is_told(
  hints: List<Suspect>,
  suspects: [Suspect],
  original: [Frame],
  filled: [Frame],
  colors: Palette,
  drawing: Int,
) {
  require lists_the_recolored(hints, original, colors, drawing)
  require lists_the_lost(hints, original, colors, drawing)
  require every hint in hints { is_told(hint, suspects, filled, drawing) }
  claim tells_of_the_original(suspects, original, filled, colors, drawing)
}
