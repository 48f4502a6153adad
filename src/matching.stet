// Decides which regions of two drawings show the same thing, by their overlap alone.
import ./regions { Regions }
import ./shot { Drawing }

// For each region of one drawing, the region of the other that covers more than half of it.
// `forward` leads from the earlier drawing to the later one, and `backward` the other way.
pub data Covers { forward: List<Size?>, backward: List<Size?> }

pub fn covers(earlier: Drawing, first: Regions, later: Drawing, second: Regions) -> Covers {
  var shared_pixels = Map<(Size, Size), Int>()
  for (i, j) in regions.overlapping_runs(earlier.runs, later.runs, 0) {
    a = earlier.runs[i]
    b = later.runs[j]
    pixels = min(a.right, b.right) - max(a.left, b.left)
    shared_pixels.get_or_insert((first.of_run[i], second.of_run[j]), 0) += pixels
  }

  var found = Covers {
    forward: List.filled(first.all.size, none),
    backward: List.filled(second.all.size, none),
  }

  for (a, b), pixels in shared_pixels {
    if 2 * pixels > first.all[a].pixels { found.forward[a] = b }
    if 2 * pixels > second.all[b].pixels { found.backward[b] = a }
  }

  found
}

// Two regions match if each covers more than half of the other. If only one did, a small thing
// that moves would match whatever large area it moved over.
pub fn Covers.later_match(self, earlier: Size) -> Size? {
  later = try @forward[earlier]
  if @backward[later] == earlier { later } else { none }
}

pub fn Covers.earlier_match(self, later: Size) -> Size? {
  earlier = try @backward[later]
  if @forward[earlier] == later { earlier } else { none }
}
