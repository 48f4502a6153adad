// Keeps a fill from hiding a wrong color. Filling a pinhole in a line joins the regions on both
// sides of it, and filling a highlight that was missed joins it to the color around it. Either way,
// the copy no longer has the region that was wrong, so the original is compared too.
import ./changes { InPlaceHint }
import ./hint_rules { is_told }
import ./pixels { Frame }
import ./regions
import ./timing { Hold, Slot }
import ./versions { Version }

// `all` has the hints that are `in_copy`, tells of those `in_original`, and has no others.
pub spec fn are_merged(
  all: [InPlaceHint],
  in_copy: [InPlaceHint],
  in_original: [InPlaceHint],
  filled: [Frame],
  slot: Slot,
) -> Bool {
  (every hint in in_copy { all.has(hint) })
    and (every hint in in_original { is_told(hint, all, filled, slot) })
    and every hint in all { in_copy.has(hint) or in_original.has(hint) }
}

// Returns one drawing's hints from the copy, and then those from the original that the fills have
// hidden. `filled` is the copy.
pub fn merge(
  in_copy: [InPlaceHint],
  in_original: [InPlaceHint],
  filled: Version,
  slot: Slot,
) -> List<InPlaceHint> {
  claim are_merged(result, in_copy, in_original, filled.frames(), slot)

  listed = Set.of(in_copy.map(hint => (hint.before, hint.here, is_about_the_hold(hint, slot.hold))))
  var all = copy in_copy
  for done, hint in in_original {
    invariant are_merged(all, in_copy, in_original[..done], filled.frames(), slot)

    // A hold's drawings are the same in the copy, whose `lost` hints are all from the first.
    seen_in = if hint.kind == :lost { slot.hold.first } else { slot.index }
    before = filled.after_filling(seen_in - 1, hint.before)
    here = filled.after_filling(seen_in, hint.here)
    is_put_right = before.number == here.number
    if not is_put_right and not listed.has((before, here, is_about_the_hold(hint, slot.hold))) {
      all.push(hint)
    }
  }

  all
}

// Any drawing of a hold can have a `lost` line, and only the first can have a `change`. So neither
// stands in for the other, even if they're about the same two regions.
fn is_about_the_hold(hint: InPlaceHint, hold: Hold) -> Bool {
  hint.kind == :lost and hold.has_repeats()
}
