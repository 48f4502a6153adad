// Leaves out the `follow` lines that would only repeat a `color`, `change` or `lost` line.
import ./changes { Suspect }
import ./following { Hint }
import ./palette { Number }
import ./regions { Region, Regions }
import ./shot { Drawing }
import ./timing { Hold }

// Returns the hold's hints that aren't repeats of one drawing's `suspects`. Those may be from the
// original or the copy, so regions are compared in the copy, which `drawings` and `found` are of.
pub fn leave_out(
  hints: [Hint],
  suspects: [Suspect],
  drawings: [Drawing],
  found: [Regions],
  hold: Hold,
) -> List<Hint> {
  proved require regions.are_of(found, drawings)

  if hints.is_empty() { return [] }

  // Only a hold's first drawing can have a `change`, so every suspect is about these two.
  (here, before) = (hold.first, hold.first - 1)
  told_here = Set.of(suspects.map(each => key(each.here, each.before, drawings[here], found[here])))
  told_before =
    Set.of(suspects.map(each => key(each.before, each.here, drawings[before], found[before])))
  hints.filter(hint => match hint.kind {
    :wrong_color => not told_here.has(key(hint.here, hint.before, drawings[here], found[here]))
    :lost_patch(_) =>
      not told_before.has(key(hint.before, hint.here, drawings[before], found[before]))
  })
}

// Returns what `region` has become in the copy's `drawing`, with the two entries that a line names.
fn key(
  region: Region,
  other: Region,
  drawing: Drawing,
  found: Regions,
) -> (Region, Number, Number) {
  proved require found.describes(drawing)

  filled = found.at(drawing, region.first) else panic("no run has moved")
  (filled, region.number, other.number)
}
