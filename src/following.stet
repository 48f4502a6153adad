// Follows regions as they move, and finds the wrong colors that comparing in place misses. It looks
// only at the original.
import ./holes { Limit }
import ./palette { Palette }
import ./regions { Region, Regions }
import ./shot { Drawing }
import ./timing { Hold }
import ./twins { Shape, Shapes }

// How far a region may move from one drawing to the next, in pixels along each of x and y.
pub type Reach = Int where 1 <= it <= 500, "must be from 1 to 500"

// `here` has the suspect color in the hold's first drawing, and `before` has the other color in the
// neighbor before.
pub data Hint { before: Region, here: Region }

// A hold's first drawing, with the drawings on either side of the hold.
type Comparison {
  before: Shapes,
  here: Shapes,
  after: Shapes,
  colors: read Palette,
  limit: Limit,
  reach: Reach,
}

// Returns each hold's hints at the index of its first drawing, and none at the others.
pub fn find(
  drawings: [Drawing],
  found: [Regions],
  holds: [Hold],
  colors: Palette,
  limit: Limit,
  reach: Reach,
) -> List<List<Hint>> {
  List.filled_by(drawings.size, i => {
    hold = holds[i]
    if i != hold.first or hold.first == 0 or hold.last == drawings.size - 1 { return [] }
    comparison = Comparison {
      before: Shapes(drawings[i - 1], found[i - 1]),
      here: Shapes(drawings[i], found[i]),
      after: Shapes(drawings[hold.last + 1], found[hold.last + 1]),
      colors,
      limit,
      reach,
    }

    comparison.here.all.filter_map(shape => comparison.wrong_color(shape))
  })
}

fn Comparison.wrong_color(self, shape: Shape) -> Hint? {
  here = shape.region
  if here.pixels < @limit or @colors.is_ink(here.number) { return none }
  if @before.has_twin(shape, here.number, @reach) or @after.has_twin(shape, here.number, @reach) {
    return none
  }

  var nearest: Size? = none
  for number in @before.numbers() {
    if not @colors.is_paint(number) { continue }
    twin = @before.nearest_twin(shape, number, @reach) else continue
    if twins.is_nearer(@before.all, shape, twin, nearest)
        and @after.has_twin(shape, number, @reach) {
      nearest = twin
    }
  }

  Hint { before: @before.all[try nearest].region, here }
}
