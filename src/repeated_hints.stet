// Leaves out the `follow` lines that would only repeat a `color`, `change` or `lost` line.
import ./changes { Suspect }
import ./follow_rules { lose_nothing }
import ./following { Hint }
import ./hint_rules { after_filling }
import ./palette { Number }
import ./pixels { frame }
import ./regions { Region, Regions }
import ./shot { Drawing }
import ./timing { Hold }

// Returns those of a drawing's hints that aren't repeats of its `suspects`. Those may be from the
// original or the copy, so regions are compared in the copy, which `drawings` and `found` are of.
pub fn leave_out(
  hints: [Hint],
  suspects: [Suspect],
  drawings: [Drawing],
  found: [Regions],
  hold: Hold,
) -> List<Hint> {
  proved require regions.are_of(found, drawings), hold.first < found.size
  claim lose_nothing(result, hints, suspects, frame(drawings[hold.first], found[hold.first]))

  if hints.is_empty() { return [] }

  // A hold's drawings are the same in the copy, and only its first can have a `change`, so every
  // suspect is about these two.
  (here, before) = (hold.first, hold.first - 1)
  told_here = Set.of(suspects.map(each => key(each.here, each.before, drawings[here], found[here])))
  told_before =
    Set.of(suspects.map(each => key(each.before, each.here, drawings[before], found[before])))
  var kept = List<Hint>()
  for done, hint in hints {
    invariant lose_nothing(kept, hints[..done], suspects, frame(drawings[here], found[here]))

    is_repeat = match hint.kind {
      :wrong_color => told_here.has(key(hint.here, hint.before, drawings[here], found[here]))
      :lost_patch(_) =>
        told_before.has(key(hint.before, hint.here, drawings[before], found[before]))
    }

    if not is_repeat { kept.push(hint) }
  }

  kept
}

// Returns what `region` has become in the copy's `drawing`, with the two entries that a line names.
fn key(
  region: Region,
  other: Region,
  drawing: Drawing,
  found: Regions,
) -> (Region, Number, Number) {
  proved require found.describes(drawing)
  claim after_filling(region, frame(drawing, found)) == result.0
  claim result.1 == region.number and result.2 == other.number

  filled = found.at(drawing, region.first) else panic("no run has moved")
  (filled, region.number, other.number)
}
