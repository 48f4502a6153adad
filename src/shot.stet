// A shot and its drawings, which stay as runs. Nothing here or in the checks expands them to
// pixels.
import ./palette { Name, Number, Palette }

pub type Length = u16 where it >= 1
pub data Canvas { width: Length, height: Length }

// The pixels of row `y` from `left` up to, but not including, `right`. The top left pixel is 0, 0.
pub data Run { y: u16, left: u16, right: u16, number: Number } where left < right

pub fn Run.pixels(self) -> Length { @right - @left }

pub spec fn Run.is_before(self, other: Run) -> Bool {
  @y < other.y or (@y == other.y and @right <= other.left)
}

pub spec fn Run.shares_columns(self, other: Run) -> Bool {
  @left < other.right and other.left < @right
}

// A pixel of one run is directly beside, above or below a pixel of the other.
pub spec fn Run.touches(self, other: Run) -> Bool {
  (@y == other.y and (@right == other.left or other.right == @left))
    or ((@y + 1 == other.y or other.y + 1 == @y) and @shares_columns(other))
}

pub spec fn is_in_reading_order(runs: [Run]) -> Bool {
  every j in 0..runs.size {
    every i in 0..j { runs[i].is_before(runs[j]) }
  }
}

// The run begins with the pixel that comes after `last`.
pub spec fn Run.follows(self, last: Run, canvas: Canvas) -> Bool {
  if last.right == canvas.width {
    @y == last.y + 1 and @left == 0
  } else {
    @y == last.y and @left == last.right
  }
}

pub fn Canvas.has_at_edge(self, run: Run) -> Bool {
  run.y == 0 or run.y == @height - 1 or run.left == 0 or run.right == @width
}

// The runs are in reading order, with no gaps. Two in a row may have the same number.
pub type Drawing {
  pub readonly name: Name,
  pub readonly canvas: Canvas,
  pub readonly runs: List<Run> = [],
}
  claim is_in_reading_order(@runs)
  claim every run in @runs { run.y < @canvas.height and run.right <= @canvas.width }
  claim if @runs.first() is some(first) { first.y == 0 and first.left == 0 }
  claim every i in 1..@runs.size { @runs[i].follows(@runs[i - 1], @canvas) }

// The drawing covers all of `canvas`, and each of its numbers is in the palette, or unpainted.
pub spec fn Drawing.is_whole(self, canvas: Canvas, colors: Palette) -> Bool {
  @canvas == canvas
    and @runs.last() is some(last)
    and last.y + 1 == canvas.height
    and last.right == canvas.width
    and every run in @runs { run.number <= colors.entries.size }
}

// The drawings are in the order that they're shown.
pub data Shot { canvas: Canvas, palette: Palette, drawings: List<Drawing> }

// This is true of any shot that has been read, and it's what a shot needs to be read back.
pub spec fn Shot.is_whole(self) -> Bool {
  every drawing in @drawings { drawing.is_whole(@canvas, @palette) }
}

// Returns a drawing with no runs yet.
pub fn Drawing.new(take name: Name, canvas: Canvas) -> Drawing { Drawing { name, canvas } }

// Returns the x and y of the first pixel that no run covers yet.
fn Drawing.next_pixel(self) -> (Int, Int) {
  last = @runs.last() else return (0, 0)
  if last.right == @canvas.width { (0, Int(last.y) + 1) } else { (Int(last.right), Int(last.y)) }
}

pub fn Drawing.is_complete(self) -> Bool { @next_pixel().1 >= @canvas.height }

// Adds the next run. Returns false if it doesn't fit in its row, or no rows are left.
pub fn Drawing.add_run(edit self, length: Length, number: Number) -> Bool {
  (x, y) = @next_pixel()
  if y >= @canvas.height or x + length > @canvas.width { return false }
  @runs.push(Run { y: u16(y), left: u16(x), right: u16(x + length), number })
  true
}

// Returns the index of the first run that doesn't end before `place` begins.
pub fn Drawing.index_from(self, place: Run) -> Size {
  claim result <= @runs.size and every i, run in @runs { (i < result) == run.is_before(place) }

  @runs.partition_point(run => (run.y, run.right) <= (place.y, place.left))
}

pub fn Drawing.repaint(edit self, index: Size, number: Number) {
  require index < @runs.size

  @runs[index].number = number
}
