// Leaves out the `follow` lines that would only repeat a `color`, `change` or `lost` line.
import ./changes { InPlaceHint }
import ./follow_rules { lose_nothing }
import ./following { FollowHint }
import ./hint_rules { after_filling }
import ./palette { Number }
import ./pixels
import ./regions { Region }
import ./timing { Hold }
import ./versions { Version }

// Returns those of a drawing's `follow` hints that don't repeat one that's `in_place`. That may be
// from the original or the copy, so regions are compared in the copy, which is `filled`.
pub fn leave_out(
  followed: [FollowHint],
  in_place: [InPlaceHint],
  filled: Version,
  hold: Hold,
) -> List<FollowHint> {
  proved require hold.first < filled.drawings.size
  claim lose_nothing(result, followed, in_place, filled.frame(hold.first))

  if followed.is_empty() { return [] }

  // A hold's drawings are the same in the copy, and only its first can have a `change`, so every
  // in-place hint is about these two.
  (here, before) = (hold.first, hold.first - 1)
  told_here = Set.of(in_place.map(each => key(each.here, each.before, filled, here)))
  told_before = Set.of(in_place.map(each => key(each.before, each.here, filled, before)))
  var kept = List<FollowHint>()
  for done, hint in followed {
    invariant lose_nothing(kept, followed[..done], in_place, filled.frame(here))

    is_repeat = match hint.kind {
      :wrong_color => told_here.has(key(hint.here, hint.before, filled, here))
      :lost_patch(_) => told_before.has(key(hint.before, hint.here, filled, before))
    }

    if not is_repeat { kept.push(hint) }
  }

  kept
}

// Returns what `region` has become in the copy's `drawing`, with the two entries that a line names.
fn key(region: Region, other: Region, filled: Version, drawing: Size) -> (Region, Number, Number) {
  proved require drawing < filled.drawings.size
  claim after_filling(region, filled.frame(drawing)) == result.0
  claim result.1 == region.number and result.2 == other.number

  (filled.after_filling(drawing, region), region.number, other.number)
}
