// Keeps a fill from hiding a wrong color. Filling a pinhole in a line joins the regions on both
// sides of it, and then the copy no longer has the region that was painted wrongly. So wherever a
// painted region stays in place and its color slips, the drawings are also compared before filling.
import ./changes { Kind, Suspect }
import ./palette { Palette }
import ./regions { Region, Regions }
import ./shot { Drawing, Run }

// A hint from before filling. `place` is the first run of its region in the drawing before.
pub data Slip { place: Run, suspect: Suspect }

// Returns the slips in one drawing. `found` has each drawing's regions.
pub fn find(drawings: [Drawing], found: [Regions], colors: Palette, drawing: Size) -> List<Slip> {
  proved require regions.are_of(found, drawings)

  if not 0 < drawing < drawings.size - 1 { return [] }
  var possible = List<Slip>()
  for patch in found[drawing - 1].all {
    if not colors.is_paint(patch.number) { continue }
    here = found[drawing].at(drawings[drawing], patch.first) else continue
    if here.number == patch.number or colors.is_ink(here.number) { continue }
    after = found[drawing + 1].at(drawings[drawing + 1], patch.first) else continue
    if after.number != patch.number or after.pixels != patch.pixels { continue }
    possible.push(Slip { place: patch.first, suspect: hint(:flicker, patch, here) })
    possible.push(Slip { place: patch.first, suspect: hint(:lost, patch, here) })
  }

  // Most drawings end here, so a shot isn't compared twice over.
  if possible.is_empty() { return [] }
  (first, last) = (drawing - 1, drawing + 1)
  suspects = Set.of(changes.find(drawings[first..=last], found[first..=last], colors)[1])
  possible.filter(slip => suspects.has(slip.suspect))
}

// The hint of this kind that would say that `here` has taken the place of `patch`.
fn hint(kind: Kind, patch: Region, here: Region) -> Suspect {
  Suspect { kind, region: if kind == :lost { patch } else { here }, here, elsewhere: patch.number }
}

// Adds the slips that one drawing's suspects don't tell of. `drawings` and `found` are from after
// filling.
pub fn add_hidden(
  edit suspects: List<Suspect>,
  slips: [Slip],
  drawings: [Drawing],
  found: [Regions],
  drawing: Size,
) {
  if slips.is_empty() { return }
  var listed = Set.of(suspects)
  for Slip { place, suspect } in slips {
    patch = found[drawing - 1].at(drawings[drawing - 1], place) else panic("no run has moved")
    here = found[drawing].at(drawings[drawing], place) else panic("no run has moved")
    is_filled = here.number != suspect.here.number
    if is_filled or Kind.all.any(kind => listed.has(hint(kind, patch, here))) { continue }
    if listed.add(suspect) { suspects.push(suspect) }
  }
}
