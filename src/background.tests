import ./checker
import ./samples { shot_of }

// Returns the drawings that have a bare patch, counting from 1, with a limit of 3.
fn bare_in(drawings: [Str]) -> List<Int> {
  var shot = shot_of(drawings)
  findings = checker.check(edit shot, 3)
  List.filled_by(findings.size, i => i + 1).filter(number => findings[number - 1].bare.size > 0)
}

const right = "hhhhhhhhhhhh"
const wrong = "....hhhhhhhh"

test "more than half of the patch needs paint on either side, and half isn't enough" {
  expect bare_in([right, wrong, "#hhhhhhhhhhh"]) == [2]
  expect bare_in([right, wrong, "##hhhhhhhhhh"]).is_empty()
}

test "a patch at the edge needs paint at the same pixels in both neighbors, of any entry" {
  expect bare_in(["#hhhhhhhhhhh", wrong, "hhh#hhhhhhhh"]).is_empty()
  expect bare_in(["sdgwhhhhhhhh", wrong, "wgdshhhhhhhh"]) == [2]
}

test "a patch at the edge needs both neighbors, which are on either side of its hold" {
  expect bare_in([wrong, right, wrong, wrong]).is_empty()
  expect bare_in([right, wrong, wrong, wrong, right]) == [2, 3, 4]
}

test "paint that a neighbor only has in the copy counts" {
  (speckled, edge) = ("hhhhhhhh h.hhhhhh hhhhhhhh", "hhhhhhhh ...hhhhh hhhhhhhh")
  expect bare_in([speckled, edge, "hhhhhhhh #hhhhhhh hhhhhhhh"]) == [2]
}
