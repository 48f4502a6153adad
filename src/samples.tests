// Shots for the other tests to use.
import random
import ./palette { Number }
import ./shot { Canvas, Drawing, Shot }
import ./sketch

// By day, "hair shine" is the same as "hair", and "cloth" is nearly the same as "skin".
const palette_text = """
  ink   # #101010 #080810 line
  ink   + #c02020 #601020 red trace
  paint h #c08040 #403060 hair
  paint d #805020 #201840 hair shadow
  paint s #ffe0c0 #8080b0 skin
  paint g #c08040 #a0a0ff hair shine
  paint c #fce2c4 #505070 cloth
  """

// Each drawing is given as its rows, with spaces between them. They're named A1, A2 and so on.
pub fn shot_of(drawings: [Str]) -> Shot {
  rows = drawings[0].words().list()
  var text = "size {rows[0].size} {rows.size}\n{palette_text}\n"
  for index, drawing in drawings {
    text.add("drawing A{index + 1}\n{drawing.replace(" ", "\n")}\n")
  }

  sketch.parse(text) catch e { panic("{e}") }
}

pub fn symbol(number: Number) -> Char { Char(".#+hdsgc"[number]) }

// Returns a drawing in the form that `shot_of` takes.
pub fn rows_of(drawing: Drawing) -> Text {
  pixel_rows(drawing).map(row => row.map(number => "{symbol(number)}").join("")).join(" ")
}

pub fn pixel_rows(drawing: Drawing) -> List<List<Number>> {
  var rows = List.filled(drawing.canvas.height, List<Number>())
  for run in drawing.runs { rows[run.y].grow_by(run.right - run.left, run.number) }
  rows
}

// Makes a small shot whose drawings differ by a few rectangles, so that their regions often match.
// Some runs are split in two, as the file format allows.
pub fn random_shot(seed: u64) -> Shot {
  var rng = random.new(seed)
  width = 1 + rng.below(10)
  height = 1 + rng.below(10)
  canvas = Canvas { width: u16(width), height: u16(height) }
  var shot = Shot { canvas, palette: shot_of(["."]).palette, drawings: [] }
  var base = List.filled(height, List.filled(width, u16(0)))
  for _ in 0..rng.below(30) { paint_rectangle(edit base, edit rng) }
  for index in 0..1 + rng.below(5) {
    if rng.below(3) == 0 { paint_rectangle(edit base, edit rng) }
    var rows = copy base
    for _ in 0..rng.below(4) { paint_rectangle(edit rows, edit rng) }
    var drawing = Drawing.new("A{index + 1}", canvas)
    for row in rows {
      for run in row.chunks_by(number => number) {
        split = if rng.below(4) == 0 { rng.below(run.size) } else { 0 }
        if split > 0 { expect drawing.add_run(u16(split), run[0]) }
        expect drawing.add_run(u16(run.size - split), run[0])
      }
    }

    shot.drawings.push(drawing)
  }

  shot
}

fn paint_rectangle(edit rows: List<List<Number>>, edit rng: random.Rng) {
  number = [u16(0), 0, 0, 0, 1, 2, 3, 3, 4, 5, 6][rng.below(11)]
  reach = if number == 0 { 3 } else { 8 }
  top = rng.below(rows.size)
  left = rng.below(rows[0].size)
  bottom = min(top + 1 + rng.below(reach), rows.size)
  right = min(left + 1 + rng.below(reach), rows[0].size)
  for y in top..bottom { rows[y][left..right].fill(number) }
}
