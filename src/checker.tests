// These tests ask whether a mistake reaches the painter, and not which rule finds it.
import ./samples { random_leak }

test "a patch that takes the color outside its outline is listed" (seed: u64) {
  leak = random_leak(seed)
  if 2 * leak.erased >= leak.outline_pixels { return }
  var shot = copy leak.shot
  findings = check(edit shot, 10)
  expect findings[1].suspects.any(
    suspect => suspect.here.number == leak.outside and suspect.elsewhere == leak.inside
  )
}
