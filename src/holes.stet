// Finds the holes in a drawing, which are its unpainted regions below the size limit, and fills the
// safe ones. This is the only code that changes a drawing.
import ./palette { Number, Palette, unpainted }
import ./regions { Region, Regions }
import ./shot { Drawing }

// In pixels. A region of exactly this size isn't a hole.
pub type Limit = Int where it >= 1, "must be at least 1"

pub type Verdict = fill(Number) | no_paint | several_paints | at_edge

// `paints` has the paint entries that the hole touches, in the palette's order.
pub data Hole { region: Region, paints: List<Number>, verdict: Verdict }

fn is_hole(region: Region, limit: Limit) -> Bool {
  region.number == unpainted and region.pixels < limit
}

fn verdict(region: Region, paints: Set<Number>) -> Verdict {
  if paints.size == 0 { return :no_paint }
  if paints.size > 1 { return :several_paints }

  // What's seen at the edge may be the tip of a larger area outside the frame.
  if region.is_at_edge { :at_edge } else { :fill(paints.keys()[0]) }
}

// Returns the paint entries that each region touches, for the unpainted regions only.
fn touching_paints(drawing: Drawing, found: Regions, colors: Palette) -> List<Set<Number>> {
  var paints = List.filled(found.all.size, Set<Number>())
  for (i, j) in regions.touching_runs(drawing) {
    first = drawing.runs[i].number
    second = drawing.runs[j].number
    if first == unpainted and colors.is_paint(second) { paints[found.of_run[i]].add(second) }
    if second == unpainted and colors.is_paint(first) { paints[found.of_run[j]].add(first) }
  }

  paints
}

// Returns every hole in reading order, whether it was filled or not.
pub fn fill(edit drawing: Drawing, colors: Palette, limit: Limit) -> List<Hole> {
  found = regions.find(drawing)
  paints = touching_paints(drawing, found, colors)
  for i, index in found.of_run {
    region = found.all[index]
    if is_hole(region, limit) and verdict(region, paints[index]) is :fill(number) {
      drawing.repaint(i, number)
    }
  }

  var holes = List<Hole>()
  for index, region in found.all {
    if not is_hole(region, limit) { continue }
    holes.push(Hole {
      region,
      paints: paints[index].keys().sorted(),
      verdict: verdict(region, paints[index]),
    })
  }

  holes
}
