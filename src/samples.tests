// Shots for the other tests to use.
import random
import ./model
import ./palette { Number, unpainted }
import ./shot { Canvas, Drawing, Shot }
import ./sketch

// By day, "hair shine" is the same as "hair", and "eye white" is nearly the same as "skin".
const palette_text = """
  ink   # #101010 #080810 line
  ink   + #c02020 #601020 red trace
  paint h #c08040 #403060 hair
  paint d #805020 #201840 hair shadow
  paint s #fff0e8 #8080b0 skin
  paint g #c08040 #a0a0ff hair shine
  paint w #fff8f0 #c0c0e0 eye white
  """

// Those entries' numbers.
pub const black_ink: Number = 1
pub const red_ink: Number = 2
pub const hair: Number = 3
pub const shadow: Number = 4
pub const skin: Number = 5
pub const shine: Number = 6
pub const eye_white: Number = 7

const inks = [black_ink, red_ink]
const paints = [hair, shadow, skin, shine, eye_white]

// Each drawing is given as its rows, with spaces between them. They're named A1, A2 and so on.
pub fn shot_of(drawings: [Str]) -> Shot {
  sketch.parse(sketch_of(drawings)) catch e { panic("{e}") }
}

fn sketch_of(drawings: [Str]) -> Text {
  rows = drawings[0].words().list()
  var text = "size {rows[0].size} {rows.size}\n{palette_text}\n"
  for index, drawing in drawings {
    text.add("drawing A{index + 1}\n{drawing.replace(" ", "\n")}\n")
  }

  text
}

// Makes the sketch of drawings that are laid out side by side, with spaces between them.
pub fn side_by_side(layout: Str) -> Text {
  rows = layout.lines().map(line => line.words().list())
  drawings = List.filled_by(rows[0].size, index => rows.map(row => row[index]).join(" "))
  sketch_of(drawings.map(drawing => drawing[..]))
}

pub fn symbol(number: Number) -> Char { Char(".#+hdsgw"[number]) }

// Returns a drawing in the form that `shot_of` takes.
pub fn rows_of(drawing: Drawing) -> Text {
  pixel_rows(drawing).map(row => row.map(number => "{symbol(number)}").join("")).join(" ")
}

pub fn pixel_rows(drawing: Drawing) -> List<List<Number>> {
  var rows = List.filled(drawing.canvas.height, List<Number>())
  for run in drawing.runs { rows[run.y].grow_by(run.right - run.left, run.number) }
  rows
}

pub fn grids_of(shot: Shot) -> List<model.Grid> {
  shot.drawings.map(drawing => pixel_rows(drawing))
}

// Makes a small shot whose drawings differ by a few rectangles, so that their regions often match.
pub fn random_shot(seed: u64) -> Shot {
  var rng = random.new(seed)
  width = 1 + rng.below(10)
  height = 1 + rng.below(10)
  var shot = empty_shot(width, height)
  var base = List.filled(height, List.filled(width, unpainted))
  for _ in 0..rng.below(30) { paint_rectangle(edit base, edit rng) }
  for _ in 0..1 + rng.below(5) {
    if rng.below(3) == 0 { paint_rectangle(edit base, edit rng) }
    var rows = copy base
    for _ in 0..rng.below(4) { paint_rectangle(edit rows, edit rng) }
    add_drawing(edit shot, rows, edit rng)
  }

  shot
}

fn pick(choices: [Number], edit rng: random.Rng) -> Number { choices[rng.below(choices.size)] }

fn empty_shot(width: Int, height: Int) -> Shot {
  canvas = Canvas { width: u16(width), height: u16(height) }
  Shot { canvas, palette: shot_of(["."]).palette, drawings: [] }
}

// Some runs are split in two, as the file format allows.
fn add_drawing(edit shot: Shot, rows: [List<Number>], edit rng: random.Rng) {
  var drawing = Drawing.new("A{shot.drawings.size + 1}", shot.canvas)
  for row in rows {
    for run in row.chunks_by(number => number) {
      split = if rng.below(4) == 0 { rng.below(run.size) } else { 0 }
      if split > 0 { expect drawing.add_run(u16(split), run[0]) }
      expect drawing.add_run(u16(run.size - split), run[0])
    }
  }

  shot.drawings.push(drawing)
}

// `once` shows no drawing twice in a row. Drawing `i` of `held` is drawing `shown[i]` of `once`.
pub data Timing { once: Shot, held: Shot, shown: List<Size> }

// Shows each drawing one to four times, under new names and with its runs split in new places.
pub fn random_timing(seed: u64) -> Timing {
  var rng = random.new(seed)
  shot = match seed % 3 {
    0 => random_shot(seed)
    1 => random_leak(seed).shot
    else => random_slip(seed).shot
  }

  var grids = grids_of(shot)
  grids.dedup()
  var once = Shot { ..shot, drawings: [] }, held = Shot { ..shot, drawings: [] }
  var shown = List<Size>()
  for index, rows in grids {
    add_drawing(edit once, rows, edit rng)
    for _ in 0..1 + rng.below(4) {
      add_drawing(edit held, rows, edit rng)
      shown.push(index)
    }
  }

  Timing { once, held, shown }
}

// Makes a shot with holds, and gives about half of its drawings specks of their own, which any
// limit above 1 fills again.
pub fn random_specks(seed: u64) -> Shot {
  var rng = random.new(seed)
  shot = if seed % 4 == 0 { random_motion(seed) } else { random_timing(seed).held }
  var speckled = Shot { ..shot, drawings: [] }
  for drawing in shot.drawings {
    var rows = pixel_rows(drawing)
    for _ in 0..8 * rng.below(2) {
      (x, y) = (rng.below(rows[0].size), rng.below(rows.size))
      around = model.beside(rows, x, y).map(((column, row)) => rows[row][column])
      paint = rows[y][x]
      if model.is_paint(paint)
          and around.size == 4
          and around.has(paint)
          and around.all(each => each == paint or model.is_ink(each)) {
        rows[y][x] = unpainted
      }
    }

    add_drawing(edit speckled, rows, edit rng)
  }

  speckled
}

// Makes a shot that's mostly painted out to the frame, and leaves patches of its drawings
// unpainted. Now and then a drawing is held.
pub fn random_close_up(seed: u64) -> Shot {
  var rng = random.new(seed)
  width = 2 + rng.below(9)
  height = 2 + rng.below(9)
  var base = List.filled(height, List.filled(width, hair))
  for _ in 0..rng.below(8) { paint_rectangle(edit base, edit rng) }
  var shot = empty_shot(width, height)
  for _ in 0..3 + rng.below(3) {
    var rows = copy base
    for _ in 0..rng.below(3) { paint_rectangle(edit rows, edit rng) }
    for _ in 0..rng.below(3) {
      (top, left) = (rng.below(height), rng.below(width))
      right = min(left + 1 + rng.below(4), width)
      for y in top..min(top + 1 + rng.below(4), height) { rows[y][left..right].fill(unpainted) }
    }

    for _ in 0..1 + rng.below(4) / 3 { add_drawing(edit shot, rows, edit rng) }
  }

  shot
}

fn paint_rectangle(edit rows: List<List<Number>>, edit rng: random.Rng) {
  choices = List.filled(4, unpainted) + [black_ink, red_ink, hair, hair, shadow, skin, shine]
  number = pick(choices, edit rng)
  reach = if number == unpainted { 3 } else { 8 }
  top = rng.below(rows.size)
  left = rng.below(rows[0].size)
  bottom = min(top + 1 + rng.below(reach), rows.size)
  right = min(left + 1 + rng.below(reach), rows[0].size)
  for y in top..bottom { rows[y][left..right].fill(number) }
}

// Three drawings of an outlined patch of `inside`. In the second it has the `outside` color, and
// `erased` of the pixels of its outline have that color too.
pub data Leak { shot: Shot, inside: Number, outside: Number, outline_pixels: Int, erased: Int }

// The patch may have any shape, and may reach the edge or be most of the drawing.
pub fn random_leak(seed: u64) -> Leak {
  var rng = random.new(seed)
  width = 4 + rng.below(8)
  height = 4 + rng.below(8)
  inside = pick(paints, edit rng)
  outside = pick(List.filled(2, unpainted) + paints.filter(paint => paint != inside), edit rng)
  var right = List.filled(height, List.filled(width, outside))
  var patch: List<(Int, Int)> = [(rng.below(width), rng.below(height))]
  for _ in 0..rng.below(width * height) {
    (x, y) = patch[rng.below(patch.size)]
    around = model.beside(right, x, y)
    patch.push_unique(around[rng.below(around.size)])
  }

  var outline = List<(Int, Int)>()
  for (x, y) in patch {
    for point in model.beside(right, x, y) {
      if not patch.has(point) { outline.push_unique(point) }
    }
  }

  // The outline is drawn afresh in the second drawing, in either ink.
  var wrong = copy right
  rng.shuffle(edit outline)
  erased = rng.below(1 + outline.size * 2 / 3)
  for (x, y) in patch { right[y][x] = inside }
  for (x, y) in outline { right[y][x] = pick(inks, edit rng) }
  for (x, y) in outline[erased..] { wrong[y][x] = pick(inks, edit rng) }

  var shot = empty_shot(width, height)
  for rows in [right, wrong, right] { add_drawing(edit shot, rows, edit rng) }
  Leak { shot, inside, outside, outline_pixels: outline.size, erased }
}

// The painted region at `points` has the color `right` in the drawings on either side of `drawing`,
// and `wrong` in that one.
pub data Slip { shot: Shot, drawing: Int, points: List<(Int, Int)>, right: Number, wrong: Number }

// Everything else may differ from one drawing to the next, and has specks, often beside the region.
pub fn random_slip(seed: u64) -> Slip {
  var rng = random.new(seed)
  width = 3 + rng.below(8)
  height = 3 + rng.below(8)
  var base = List.filled(height, List.filled(width, hair))
  for _ in 0..rng.below(20) { paint_rectangle(edit base, edit rng) }
  base[rng.below(height)][rng.below(width)] = hair
  painted = model.areas(base).filter(area => model.is_paint(area.number))
  patch = painted[rng.below(painted.size)]
  wrong =
    pick([unpainted, hair, shadow, skin, shine].filter(each => each != patch.number), edit rng)
  rim = patch.points
    .flat_map(((x, y)) => model.beside(base, x, y))
    .filter(point => not patch.points.has(point))
  if rng.below(2) == 0 {
    for (x, y) in rim { base[y][x] = black_ink }
  }

  var shot = empty_shot(width, height)
  drawing = 1 + rng.below(3)
  for index in 0..drawing + 2 + rng.below(2) {
    var rows = copy base
    for _ in 0..rng.below(3) { paint_rectangle(edit rows, edit rng) }
    for (x, y) in rim {
      if rows[y][x] == patch.number { rows[y][x] = black_ink }
      if rng.below(8) == 0 { rows[y][x] = unpainted }
      if index == drawing and rng.below(16) == 0 { rows[y][x] = wrong }
    }

    is_wrong = index == drawing or ((index - drawing).abs() > 1 and rng.below(2) == 0)
    for (x, y) in patch.points {
      rows[y][x] = if is_wrong { wrong } else { patch.number }
    }

    add_drawing(edit shot, rows, edit rng)
  }

  Slip { shot, drawing, points: patch.points, right: patch.number, wrong }
}

// Makes a shot of small pieces that drift over a background and each other, and may leave the
// drawing. Now and then one has a wrong color or is left out, and a drawing is held.
pub fn random_motion(seed: u64) -> Shot {
  var rng = random.new(seed)
  width = 6 + rng.below(8)
  height = 4 + rng.below(6)
  background =
    List.filled(height, List.filled(width, pick([unpainted, black_ink, hair, hair], edit rng)))
  var grids = List.filled(3 + rng.below(2), background)
  for _ in 0..1 + rng.below(6) {
    var points: List<(Int, Int)> = [(rng.below(width), rng.below(height))]
    for _ in 0..rng.below(14) {
      around = model.beside(background, points[points.size - 1].0, points[points.size - 1].1)
      points.push(around[rng.below(around.size)])
    }

    right = pick(paints, edit rng)
    speed = rng.below(4)
    for index, edit rows in grids {
      is_wrong = rng.below(if index == 1 { 2 } else { 8 }) == 0
      number = if is_wrong {
        pick([unpainted, hair, hair, shadow, skin, shine], edit rng)
      } else {
        right
      }

      for (x, y) in points {
        if 0 <= x < width and 0 <= y < height { rows[y][x] = number }
      }

      (across, down) = (rng.below(2 * speed + 1) - speed, rng.below(speed + 1) - speed / 2)
      moved = points.map(((x, y)) => (x + across, y + down))
      is_inside = moved.all(((x, y)) => 0 <= x < width and 0 <= y < height)
      if is_inside or rng.below(4) == 0 { points = moved }
    }
  }

  var shot = empty_shot(width, height)
  for edit rows in grids {
    for _ in 0..rng.below(4) { rows[rng.below(height)][rng.below(width)] = unpainted }
    for _ in 0..1 + rng.below(4) / 3 { add_drawing(edit shot, rows, edit rng) }
  }

  shot
}
