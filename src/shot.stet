// A shot and its drawings, which stay as runs. Nothing here or in the checks expands them to
// pixels.
import ./palette { Name, Number, Palette }

pub type Length = u16 where it >= 1
pub data Canvas { width: Length, height: Length }

// The pixels of row `y` from `left` up to, but not including, `right`. The top left pixel is 0, 0.
pub data Run { y: u16, left: u16, right: u16, number: Number } where left < right

pub fn Run.pixels(self) -> Length { @right - @left }

pub spec fn Run.is_before(self, other: Run) -> Bool {
  @y < other.y or (@y == other.y and @right <= other.left)
}

pub spec fn Run.shares_columns(self, other: Run) -> Bool {
  @left < other.right and other.left < @right
}

// A pixel of one run is directly beside, above or below a pixel of the other.
pub spec fn Run.touches(self, other: Run) -> Bool {
  (@y == other.y and (@right == other.left or other.right == @left))
    or ((@y + 1 == other.y or other.y + 1 == @y) and @shares_columns(other))
}

pub spec fn is_in_reading_order(runs: [Run]) -> Bool {
  every j in 0..runs.size {
    every i in 0..j { runs[i].is_before(runs[j]) }
  }
}

pub fn Canvas.has_at_edge(self, run: Run) -> Bool {
  run.y == 0 or run.y == @height - 1 or run.left == 0 or run.right == @width
}

// The runs are in reading order, with no gaps. Two in a row may have the same number.
pub type Drawing {
  pub readonly name: Name,
  pub readonly canvas: Canvas,
  pub readonly runs: List<Run> = [],
}
  claim is_in_reading_order(@runs)
  claim every i in 1..@runs.size {
    if @runs[i - 1].y == @runs[i].y { @runs[i - 1].right == @runs[i].left }
  }

// The drawings are in the order that they're shown, and each covers the whole canvas.
pub data Shot { canvas: Canvas, palette: Palette, drawings: List<Drawing> }

// Returns a drawing with no runs yet.
pub fn Drawing.new(take name: Name, canvas: Canvas) -> Drawing { Drawing { name, canvas } }

// Returns the x and y of the first pixel that no run covers yet.
fn Drawing.next_pixel(self) -> (Int, Int) {
  last = @runs.last() else return (0, 0)
  if last.right == @canvas.width { (0, Int(last.y) + 1) } else { (Int(last.right), Int(last.y)) }
}

pub fn Drawing.is_complete(self) -> Bool { @next_pixel().1 >= @canvas.height }

// Adds the next run. Returns false if it doesn't fit in its row, or no rows are left.
pub fn Drawing.add_run(edit self, length: Length, number: Number) -> Bool {
  (x, y) = @next_pixel()
  if y >= @canvas.height or x + length > @canvas.width { return false }
  @runs.push(Run { y: u16(y), left: u16(x), right: u16(x + length), number })
  true
}

// Returns the index of the first run that doesn't end before `place` begins.
pub fn Drawing.index_from(self, place: Run) -> Size {
  @runs.partition_point(run => (run.y, run.right) <= (place.y, place.left))
}

pub fn Drawing.repaint(edit self, index: Size, number: Number) {
  require index < @runs.size

  @runs[index].number = number
}
