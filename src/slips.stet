// Keeps a fill from hiding a wrong color. Filling a pinhole in a line joins the regions on both
// sides of it, and then the copy no longer has the region that was painted wrongly. So wherever a
// painted region stays in place and its color slips, the drawings are also compared before filling.
part proofs/slips

import ./changes { Kind, Suspect }
import ./hint_rules { frames, is_real, tells_of }
import ./palette { Palette }
import ./pixels { Frame, number_at, start }
import ./regions { Region, Regions }
import ./shot { Drawing, Run }
import ./slip_rules { is_slip }

// A hint from before filling. `place` is the first run of its region in the drawing before.
pub data Slip { place: Run, suspect: Suspect }

pub spec fn are_the_slips(slips: [Slip], shot: [Frame], colors: Palette, drawing: Int) -> Bool {
  opaque
  (every slip in slips { is_real(slip.suspect, shot, colors, drawing) }) and every index: Size {
    every wrong: u16 {
      if is_slip(shot, colors, drawing, index, wrong) {
        0 < drawing < shot.size
          and shot[drawing - 1].found.all.get(index) is some(patch)
          and any slip in slips {
            slip.place == patch.first
              and tells_of(slip.suspect, shot[drawing - 1], shot[drawing], start(slip.place))
          }
      }
    }
  }
}

// Returns the slips in one drawing. `found` has each drawing's regions.
pub fn find(drawings: [Drawing], found: [Regions], colors: Palette, drawing: Size) -> List<Slip> {
  proved require regions.are_of(found, drawings)
  claim are_the_slips(result, frames(drawings, found), colors, drawing)

  if not 0 < drawing < drawings.size - 1 { return [] }
  var possible = List<Slip>()
  spec shot = frames(drawings, found)
  prove every index: Size {
    every wrong: u16 {
      if is_slip(shot, colors, drawing, index, wrong) {
        slip_rules.shows_at_first(
          shot[drawing - 1],
          shot[drawing],
          shot[drawing + 1],
          colors,
          index,
          wrong,
        )
      }
    }
  } by {
    slip_rules.slip_shows(shot, colors, drawing, index, wrong)
  }

  for done, patch in found[drawing - 1].all {
    invariant every index in 0..done {
      every wrong: u16 {
        if is_slip(shot, colors, drawing, index, wrong) {
          are_both_in(possible, shot[drawing - 1], shot[drawing], index)
        }
      }
    }

    if not colors.is_paint(patch.number) { continue }
    here = found[drawing].at(drawings[drawing], patch.first) else continue
    if here.number == patch.number or colors.is_ink(here.number) { continue }
    after = found[drawing + 1].at(drawings[drawing + 1], patch.first) else continue
    if after.number != patch.number or after.pixels != patch.pixels { continue }
    possible.push(Slip { place: patch.first, suspect: hint(:flicker, patch, here) })
    possible.push(Slip { place: patch.first, suspect: hint(:lost, patch, here) })
  }

  // Most drawings end here, so a shot isn't compared twice over.
  if possible.is_empty() { return [] }
  (first, last) = (drawing - 1, drawing + 1)
  hints = changes.find(drawings[first..=last], found[first..=last], colors)[1]
  suspects = Set.of(hints)
  slips = possible.filter(slip => suspects.has(slip.suspect))
  proof three_are_enough(
    shot,
    frames(drawings[first..=last], found[first..=last]),
    colors,
    drawing,
    hints,
  )
  slips
}

// The hint of this kind that would say that `here` has taken the place of `patch`.
fn hint(kind: Kind, patch: Region, here: Region) -> Suspect {
  Suspect { kind, before: patch, here }
}

// `after` has all of `before`, and otherwise only slips. Each slip is in it, or was filled, or has
// another hint that tells of it.
pub spec fn are_added(
  before: [Suspect],
  slips: [Slip],
  after: [Suspect],
  shot: [Frame],
  drawing: Int,
) -> Bool {
  (every suspect in before { after.has(suspect) })
    and (every suspect in after {
      before.has(suspect) or any slip in slips { slip.suspect == suspect }
    })
    and every slip in slips {
      pixel = start(slip.place)
      0 < drawing < shot.size
        and (after.has(slip.suspect)
          or not hint_rules.has_number(
            shot[drawing],
            shot[drawing].region_at(pixel),
            slip.suspect.here.number,
          )
          or any suspect in after { tells_of(suspect, shot[drawing - 1], shot[drawing], pixel) })
    }
}

// Adds the slips that one drawing's suspects don't tell of. `drawings` and `found` are from after
// filling.
pub fn add_hidden(
  edit suspects: List<Suspect>,
  slips: [Slip],
  drawings: [Drawing],
  found: [Regions],
  drawing: Size,
) {
  proved require regions.are_of(found, drawings)
  claim are_added(old suspects, slips, suspects, frames(drawings, found), drawing)

  if slips.is_empty() { return }
  var listed = Set.of(suspects)
  for done, Slip { place, suspect } in slips {
    invariant every each: Suspect { listed.has(each) == suspects.has(each) }
    invariant are_added(old suspects, slips[..done], suspects, frames(drawings, found), drawing)

    patch = found[drawing - 1].at(drawings[drawing - 1], place) else panic("no run has moved")
    here = found[drawing].at(drawings[drawing], place) else panic("no run has moved")
    is_filled = here.number != suspect.here.number
    if is_filled or Kind.all.any(kind => listed.has(hint(kind, patch, here))) { continue }
    if listed.add(suspect) { suspects.push(suspect) }
  }
}
