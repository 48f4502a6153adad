// Checks a shot, and takes its list apart for the other tests.
import ./checker
import ./following { Reach }
import ./holes { Limit }
import ./painter_list
import ./shot { Shot }

// What the list calls each of the samples' palette numbers. It never names an ink.
pub const names = [
  "unpainted",
  "",
  "",
  `"hair"`,
  `"hair shadow"`,
  `"skin"`,
  `"hair shine"`,
  `"eye white"`,
]

// `filled` is the copy.
pub data Checked { filled: Shot, list: Text }

pub fn check(original: Shot, limit: Limit, reach: Reach? = none) -> Checked {
  var filled = copy original
  findings = checker.check(edit filled, limit, reach)
  list = painter_list.text(filled, findings)
  Checked { filled, list }
}

// Returns each drawing's lines, without their indent.
pub fn Checked.lines(self) -> List<List<Text>> {
  List.filled_by(@filled.drawings.size, index => {
    (_, rest) = @list.cut_text("Drawing {index + 1} ({@filled.drawings[index].name})\n")
    (rest else "").cut_text("\n\n").0.lines().map(line => line.trim())
  })
}

// The same, without their warnings about night colors.
pub fn Checked.short_lines(self) -> List<List<Text>> {
  @lines().map(lines => lines.map(line => line.cut_text(" (alike by day").0))
}

pub fn label(line: Str) -> Str { line.cut(' ').0 }
