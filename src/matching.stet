// Decides which regions of two drawings show the same thing, by their overlap alone.
part proofs/matching

import ./pixels {
  Frame, all_pixels, count_below, end, frame, is_mostly_in, run_at, shared_size, start,
}
import ./regions { Regions }
import ./shot { Drawing }

// For each region of one drawing, the region of the other that covers more than half of it.
// `forward` leads from the earlier drawing to the later one, and `backward` the other way.
pub data Covers { forward: List<Size?>, backward: List<Size?> }

pub spec fn Covers.describe(self, earlier: Frame, later: Frame) -> Bool {
  leads_to_the_cover(@forward, earlier, later) and leads_to_the_cover(@backward, later, earlier)
}

pub spec fn leads_to_the_cover(links: [Size?], from: Frame, to: Frame) -> Bool {
  links.size == from.found.all.size and every a, link in links {
    every b: Size { (link == b) == is_mostly_in(from, a, to, b) }
  }
}

pub fn covers(earlier: Drawing, first: Regions, later: Drawing, second: Regions) -> Covers {
  proved require first.describes(earlier), second.describes(later)
  claim result.describe(frame(earlier, first), frame(later, second))

  var found = Covers {
    forward: List.filled(first.all.size, none),
    backward: List.filled(second.all.size, none),
  }

  sizes = shared_sizes(earlier, first, later, second)
  spec one = frame(earlier, first)
  spec other = frame(later, second)
  proof halves_decide(one, other)
  proof halves_decide(other, one)
  prove every a: Size {
    every b: Size {
      shared_size(one, a, other, b) == shared_size(other, b, one, a)
    }
  } by {
    pixels.sharing_is_mutual(one, a, other, b)
  }

  for (a, b), size in sizes {
    invariant found.forward.size == first.all.size and found.backward.size == second.all.size
    invariant every p, link in found.forward {
      every q: Size {
        (link == q) == (is_mostly_in(one, p, other, q) and not _rest.has((p, q)))
      }
    }

    invariant every q, link in found.backward {
      every p: Size {
        (link == p) == (is_mostly_in(other, q, one, p) and not _rest.has((p, q)))
      }
    }

    if 2 * size > first.all[a].pixels { found.forward[a] = b }
    if 2 * size > second.all[b].pixels { found.backward[b] = a }
  }

  found
}

// Returns how many pixels each region of one drawing shares with each of the other.
fn shared_sizes(
  earlier: Drawing,
  first: Regions,
  later: Drawing,
  second: Regions,
) -> Map<(Size, Size), Int> {
  proved require first.describes(earlier), second.describes(later)
  claim every (a, b), _ in result { a < first.all.size and b < second.all.size }
  claim every a: Size {
    every b: Size {
      (result.get((a, b)) else 0) == shared_size(frame(earlier, first), a, frame(later, second), b)
    }
  }

  var sizes = Map<(Size, Size), Int>()
  pairs = regions.overlapping_runs(earlier.runs, later.runs, 0)
  spec one = frame(earlier, first)
  spec other = frame(later, second)
  prove every a: Size {
    every b: Size { shared_in(pairs[..0], one, a, other, b) == 0 }
  } by {
    shared_in_none(pairs[..0], one, a, other, b)
  }

  for done, (i, j) in pairs {
    invariant every (a, b), _ in sizes { a < first.all.size and b < second.all.size }
    invariant every a: Size {
      every b: Size {
        (sizes.get((a, b)) else 0) == shared_in(pairs[..done], one, a, other, b)
      }
    }

    before = earlier.runs[i]
    after = later.runs[j]
    size = min(before.right, after.right) - max(before.left, after.left)
    sizes.get_or_insert((first.of_run[i], second.of_run[j]), 0) += size
    prove every a: Size {
      every b: Size {
        shared_in(pairs[..done + 1], one, a, other, b)
          == shared_in(pairs[..done], one, a, other, b)
            + if a == first.of_run[i] and b == second.of_run[j] { Int(size) } else { 0 }
      }
    } by {
      shared_in_one_more(pairs[..done], pairs[..done + 1], i, j, one, a, other, b)
    }
  }

  prove every a: Size {
    every b: Size {
      shared_in(pairs[..pairs.size], one, a, other, b) == shared_size(one, a, other, b)
    }
  } by {
    shared_in_all(pairs[..pairs.size], one, a, other, b)
  }

  sizes
}

// Two regions match if each covers more than half of the other. If only one did, a small thing
// that moves would match whatever large area it moved over.
pub fn Covers.later_match(self, earlier: Size) -> Size? {
  later = try @forward[earlier]
  if @backward[later] == earlier { later } else { none }
}

pub fn Covers.earlier_match(self, later: Size) -> Size? {
  earlier = try @backward[later]
  if @forward[earlier] == later { earlier } else { none }
}
