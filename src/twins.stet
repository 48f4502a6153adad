// Searches a drawing for the regions that could show the same thing as another's, after it has
// moved. Two regions are twins if their centers are within reach, and their shapes are alike.
part proofs/twins

import ./palette { Number }
import ./pixels { Frame, frame }
import ./regions { Regions }
import ./shapes { Point, Shape, are_alike }
import ./shot { Drawing }
import ./tiles { Tiles }
import ./twin_rules { are_twins }

// The center of the shape at `index`.
data Mark { y: Int, x: Int, index: Size }

// A drawing's shapes, in the order of its regions, with an index for each of two questions.
// - Where are the shapes of this entry? Its `marks` are in reading order, so that a search only has
//   to look at those within reach.
// - Which entries are worth searching for here? `marks` could only tell by trying every entry, so
//   `tiles` has them by place.
pub type Shapes { pub readonly all: List<Shape>, marks: Map<Number, List<Mark>>, tiles: Tiles }
  claim every number, own in @marks { are_in_order(own) and are_true(own, @all, number) }
  claim every index, shape in @all { is_marked(@marks, shape, index) and @tiles.have(shape) }

pub spec fn Shapes.are_of(self, picture: Frame) -> Bool {
  picture.is_true()
    and @all.size == picture.found.all.size
    and every index, shape in @all { shape.is_of(picture, index) }
}

pub spec fn Shapes.include_twin(self, shape: Shape, number: Int, reach: Int) -> Bool {
  any other in @all {
    other.region.number == number and shape.is_twin_of(other, reach)
  }
}

// `found` has the drawing's regions.
pub fn Shapes.new(drawing: Drawing, found: Regions) -> Shapes {
  proved require found.describes(drawing)
  claim result.are_of(frame(drawing, found))

  all = shapes.find(drawing, found)
  var marks = Map<Number, List<Mark>>()
  for index, shape in all {
    invariant every number, own in marks { are_true(own, all, number) }
    invariant every k in 0..index { is_marked(marks, all[k], k) }

    (region, center) = (shape.region, shape.center)
    marks.get_or_insert(region.number, []).push(Mark { y: center.y, x: center.x, index })
  }

  for _, edit each in marks { each.sort_by(mark => (mark.y, mark.x)) }
  tiles = Tiles(all)
  Shapes { all, marks, tiles }
}

// Returns the entry of each twin of `shape`, and perhaps some others.
pub fn Shapes.numbers_near(self, shape: Shape, reach: Int) -> Set<Number> {
  claim every number: Number {
    if @include_twin(shape, number, reach) { result.has(number) }
  }

  @tiles.numbers_near(shape, reach)
}

// Returns the index of the nearest twin that has this entry. `shape` is from another drawing.
pub fn Shapes.nearest_twin(self, shape: Shape, number: Number, reach: Int) -> Size? {
  claim (result is not none) == @include_twin(shape, number, reach)
  claim if result is some(twin) {
    twin < @all.size and @all[twin].region.number == number and shape.is_twin_of(@all[twin], reach)
  }

  marks = try @marks.get(number)

  // The search widens in stages, or each dot of a pattern would be compared with all the others.
  // A stage searches a square, so a twin in its corner may be farther than one that's just outside.
  // Only a twin within the circle is sure to be the nearest.
  var radius = 1, cleared = -1
  while radius < reach {
    match nearest_among(@all, marks, shape, radius, cleared) {
      some(twin) => if shape.squared_distance(@all[twin]) <= radius * radius { return twin }
      none => cleared = radius
    }

    radius *= 4
  }

  nearest_among(@all, marks, shape, reach, cleared)
}

pub fn Shapes.has_twin(self, shape: Shape, number: Number, reach: Int) -> Bool {
  claim result == @include_twin(shape, number, reach)

  @nearest_twin(shape, number, reach) is not none
}

// Of two that are equally far from `shape`, the first in reading order is the nearer.
pub fn is_nearer(all: [Shape], shape: Shape, index: Size, other: Size?) -> Bool {
  rival = other else return true
  (shape.squared_distance(all[index]), index) < (shape.squared_distance(all[rival]), rival)
}

// An earlier stage has found no twin within a reach of `cleared`, so those aren't compared again.
fn nearest_among(all: [Shape], marks: [Mark], shape: Shape, reach: Int, cleared: Int) -> Size? {
  proved require are_in_order(marks),
    every mark in marks {
      mark.index < all.size and all[mark.index].center == Point { x: mark.x, y: mark.y }
    }

  proved require every mark in marks { not shape.is_twin_of(all[mark.index], cleared) }
  claim if result is some(twin) {
    any mark in marks { mark.index == twin and shape.is_twin_of(all[twin], reach) }
  } else {
    every mark in marks { not shape.is_twin_of(all[mark.index], reach) }
  }

  Point { x, y } = shape.center
  var nearest: Size? = none, at = first_from(marks, y - reach, x - reach)
  while at < marks.size and marks[at].y <= y + reach {
    // No twin is among the marks that are skipped.
    invariant at <= marks.size
      and if nearest is some(twin) {
        any mark in marks { mark.index == twin and shape.is_twin_of(all[twin], reach) }
      } else {
        every k in 0..at { not shape.is_twin_of(all[marks[k].index], reach) }
      }

    mark = marks[at]
    if mark.x < x - reach {
      at = first_from(marks, mark.y, x - reach)
    } else if mark.x > x + reach {
      at = first_from(marks, mark.y + 1, x - reach)
    } else {
      if max((mark.x - x).abs(), (mark.y - y).abs()) > cleared
          and is_nearer(all, shape, mark.index, nearest)
          and are_alike(shape, all[mark.index]) {
        nearest = mark.index
      }

      at += 1
    }
  }

  nearest
}

fn first_from(marks: [Mark], y: Int, x: Int) -> Size {
  proved require are_in_order(marks)
  claim result <= marks.size
    and every i, mark in marks { (i < result) == (mark.y < y or (mark.y == y and mark.x < x)) }

  marks.partition_point(mark => (mark.y, mark.x) < (y, x))
}
