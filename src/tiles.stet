// Tells which palette entries are used near a place. It's only here for speed: without it, a region
// that may have a wrong color would be looked for under each of up to 65,535 entries.
import ./palette { Number }
import ./shapes { Point, Shape }

// The drawing is cut into squares. Each has the entries of the shapes whose centers are in it.
pub type Tiles { numbers: Map<(Int, Int), Set<Number>> }

const side = 64  // This only affects the speed.

pub spec fn Tiles.have(self, shape: Shape) -> Bool {
  @numbers.get((shape.center.x / side, shape.center.y / side)) is some(tile)
    and tile.has(shape.region.number)
}

pub fn Tiles.new(all: [Shape]) -> Tiles {
  claim every shape in all { result.have(shape) }

  var tiles = Tiles { numbers: Map() }
  for index, shape in all {
    invariant every k in 0..index { tiles.have(all[k]) }

    Point { x, y } = shape.center
    tiles.numbers.get_or_insert((x / side, y / side), Set()).add(shape.region.number)
  }

  tiles
}

// Returns the entry of each shape that's within reach of `shape`, and perhaps some others.
pub fn Tiles.numbers_near(self, shape: Shape, reach: Int) -> Set<Number> {
  claim every other: Shape {
    if @have(other) and shape.is_near(other, reach) { result.has(other.region.number) }
  }

  Point { x, y } = shape.center
  var near = Set<Number>()
  for down in (y - reach) / side..(y + reach) / side + 1 {
    for across in (x - reach) / side..(x + reach) / side + 1 {
      invariant every other: Shape {
        if @have(other)
            and shape.is_near(other, reach)
            and (other.center.y / side < down
              or (other.center.y / side == down and other.center.x / side < across)) {
          near.has(other.region.number)
        }
      }

      if @numbers.get((across, down)) is some(tile) { near.add_all(tile) }
    }
  }

  near
}
