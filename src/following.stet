// Follows regions as they move, and finds the wrong colors and lost patches that comparing in place
// misses. It looks only at the original.
import ./follow_rules { Scene, are_the_hints, scene }
import ./hint_rules
import ./holes { Limit }
import ./palette { Number, Palette }
import ./pixels
import ./regions { Region, Regions }
import ./shapes { Point, Shape }
import ./shot { Drawing }
import ./timing { Neighbors, Slot }
import ./twins { Shapes }
import ./versions { Version }

// How far a region may move from one drawing to the next, in pixels along each of x and y.
pub type Reach = Int where 1 <= it <= 500, "must be from 1 to 500"

// - `wrong_color`: the region's twins in both neighbors have another paint.
// - `lost_patch`: both neighbors have a patch, and halfway between them there's a paint that it
//   touched. The point is the first pixel of that paint that the patch would cover.
pub type Kind = wrong_color | lost_patch(Point)

// `here` has the doubtful color in the drawing's stand-in, and `before` has the other color in the
// neighbor before.
pub data FollowHint { kind: Kind, before: Region, here: Region }

// `here` has the shapes of one `drawing` of a hold, and `before` and `after` have its neighbors'.
type Comparison {
  original: read Version,
  drawing: Size,
  neighbors: Neighbors,
  before: Shapes,
  here: Shapes,
  after: Shapes,
  colors: read Palette,
  limit: Limit,
  reach: Reach,
}
  claim @neighbors.before < @drawing < @neighbors.after < @original.drawings.size
  claim @before.are_of(@original.frame(@neighbors.before))
  claim @here.are_of(@original.frame(@drawing))
  claim @after.are_of(@original.frame(@neighbors.after))

spec fn Comparison.scene(self) -> Scene {
  Scene {
    before: @original.frame(@neighbors.before),
    here: @original.frame(@drawing),
    after: @original.frame(@neighbors.after),
    colors: @colors,
    limit: @limit,
    reach: @reach,
  }
}

// Returns the hints of each drawing that's its own stand-in, and none for the others.
pub fn find(
  original: Version,
  slots: [Slot],
  colors: Palette,
  limit: Limit,
  reach: Reach,
) -> List<List<FollowHint>> {
  proved require timing.fit(slots, original.drawings.size)
  claim result.size == slots.size and every i, hints in result {
    if slots[i].stand_in == i {
      are_the_hints(hints, scene(original.frames(), slots[i], colors, limit, reach))
    }
  }

  slots.map(slot => {
    if slot.stand_in != slot.index { return [] }
    neighbors = slot.hold.neighbors(slots.size) else return []
    Comparison {
      original,
      drawing: slot.index,
      neighbors,
      before: shapes_of(original, neighbors.before),
      here: shapes_of(original, slot.index),
      after: shapes_of(original, neighbors.after),
      colors,
      limit,
      reach,
    }.hints()
  })
}

fn shapes_of(original: Version, index: Size) -> Shapes {
  Shapes(original.drawings[index], original.found[index])
}

fn Comparison.hints(self) -> List<FollowHint> {
  claim @scene().is_told_by(result)

  wrong_colors = @wrong_colors()
  wrong_colors + @lost_patches(wrong_colors)
}

fn Comparison.wrong_colors(self) -> List<FollowHint> {
  claim @scene().is_told_by(result)

  var hints = List<FollowHint>()
  for index in 0..@here.all.size {
    invariant every hint in hints { @scene().bears_out(hint) }

    before = @right_twin(index) else continue
    hints.push(FollowHint { kind: :wrong_color, before, here: @here.all[index].region })
  }

  hints
}

fn Comparison.lost_patches(self, wrong_colors: [FollowHint]) -> List<FollowHint> {
  claim every hint in result { @scene().bears_out(hint) }

  Version { drawings, found } = @original
  var hints = List<FollowHint>()
  wrong = Set.of(wrong_colors.map(hint => (hint.here, hint.before.number)))
  var borders = Set<(Size, Number)>()  // These are only found if a patch needs them.
  for index, patch in @before.all {
    step = @halfway_step(index) else continue
    (here, point) = landing(patch, step, drawings[@drawing], found[@drawing]) else continue
    if not @colors.is_paint(here.number) or wrong.has((here, patch.region.number)) { continue }
    if borders.is_empty() {
      borders = regions.borders(drawings[@neighbors.before], found[@neighbors.before])
    }

    if borders.has((index, here.number)) {
      hints.push(FollowHint { kind: :lost_patch(point), before: patch.region, here })
    }
  }

  hints
}

// If the region has a wrong color, returns its nearest twin in the neighbor before that has a right
// one.
fn Comparison.right_twin(self, index: Size) -> Region? {
  proved require index < @here.all.size
  claim if result is some(twin) {
    @scene().is_wrong_color(index, twin.number)
  } else {
    every paint: u16 { not @scene().is_wrong_color(index, paint) }
  }

  proof twins.search_is_right(@here, @scene().here, @before, @scene().before, @reach)
  proof twins.search_is_right(@here, @scene().here, @after, @scene().after, @reach)
  shape = @here.all[index]
  here = shape.region
  if here.pixels < @limit or @colors.is_ink(here.number) { return none }
  if @before.has_twin(shape, here.number, @reach) or @after.has_twin(shape, here.number, @reach) {
    return none
  }

  var nearest: Size? = none
  numbers = @before.numbers_near(shape, @reach)
  for number in numbers {
    invariant if nearest is some(best) {
      best < @before.all.size and @scene().is_wrong_color(index, @before.all[best].region.number)
    } else {
      every paint: u16 {
        _rest.has(paint) or not @scene().is_wrong_color(index, paint)
      }
    }

    if number == here.number or not @colors.is_paint(number) { continue }
    twin = @before.nearest_twin(shape, number, @reach) else continue
    if twins.is_nearer(@before.all, shape, twin, nearest)
        and @after.has_twin(shape, number, @reach) {
      nearest = twin
    }
  }

  @before.all[try nearest].region
}

// If a patch comes back in the neighbor after, and neither has a twin here, returns the step to
// where it should be.
fn Comparison.halfway_step(self, index: Size) -> Point? {
  proved require index < @before.all.size
  claim result is none or @scene().is_missing(index)

  proof twins.search_is_right(@before, @scene().before, @here, @scene().here, @reach)
  proof twins.search_is_right(@before, @scene().before, @after, @scene().after, 2 * @reach)
  patch = @before.all[index]
  number = patch.region.number
  if patch.region.pixels < @limit or not @colors.is_paint(number) { return none }
  if @here.has_twin(patch, number, @reach) { return none }
  later = @after.all[try @after.nearest_twin(patch, number, 2 * @reach)]
  if @here.has_twin(later, number, @reach) { return none }

  step = patch.step_to(later)
  Point { x: step.x / 2, y: step.y / 2 }
}

// The pixels of a moved patch that are in one region.
data Part { first: Point, pixels: Int }

// Returns the region that has more than half of the patch once it's moved by `step`, and the first
// of those pixels. The step may take some of the patch out of the drawing.
fn landing(patch: Shape, step: Point, drawing: Drawing, found: Regions) -> (Region, Point)? {
  var parts = Map<Size, Part>()
  for run in patch.runs {
    (y, left, right) = (run.y + step.y, run.left + step.x, run.right + step.x)
    first = drawing.runs.partition_point(under => (Int(under.y), Int(under.right)) <= (y, left))
    for i in first..drawing.runs.size {
      under = drawing.runs[i]
      if under.y > y or under.left >= right { break }
      x = max(left, under.left)
      edit part = parts.get_or_insert(found.of_run[i], Part { first: Point { x, y }, pixels: 0 })
      part.pixels += min(right, under.right) - x
      if 2 * part.pixels > patch.region.pixels { return (found.all[found.of_run[i]], part.first) }
    }
  }

  none
}
