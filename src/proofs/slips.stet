// The lemmas behind the claims in slips.stet.
part of slips

spec fn are_both_in(slips: [Slip], before: Frame, here: Frame, index: Int) -> Bool {
  before.found.all.get(index) is some(patch)
    and here.found.all.get(here.region_at(start(patch.first))) is some(region)
    and slips.has(Slip { place: patch.first, suspect: hint(:flicker, patch, region) })
    and slips.has(Slip { place: patch.first, suspect: hint(:lost, patch, region) })
}

// The hints for the middle one of three drawings cover its slips in the whole shot.
proof fn three_are_enough(
  shot: [Frame],
  three: [Frame],
  colors: Palette,
  drawing: Int,
  hints: [Suspect],
) {
  require 0 < drawing < shot.size - 1, three.size == 3, every each in three { each.is_true() }
  require three[0] == shot[drawing - 1], three[1] == shot[drawing], three[2] == shot[drawing + 1]
  require hint_rules.lists_the_recolored(hints, three, colors, 1),
    hint_rules.lists_the_lost(hints, three, colors, 1)
  require every suspect in hints { is_real(suspect, three, colors, 1) }
  claim every suspect in hints { is_real(suspect, shot, colors, drawing) }
  claim every index, patch in three[0].found.all {
    every wrong: u16 {
      if is_slip(shot, colors, drawing, index, wrong) {
        any suspect in hints {
          suspect.kind != :change and tells_of(suspect, three[0], three[1], start(patch.first))
        }
      }
    }
  } by {
    slip_rules.slip_is_hinted(hints, three, colors, 1, index, wrong)
  }
}
