// The lemmas behind the claims in matching.stet.
part of matching

// Only one region can have most of another, and the sizes in `Regions` tell which.
proof fn halves_decide(from: Frame, to: Frame) {
  require from.is_true()
  claim every a, region in from.found.all {
    region.pixels > 0 and every b: Size {
      is_mostly_in(from, a, to, b)
        == (b < to.found.all.size and 2 * shared_size(from, a, to, b) > region.pixels)
    }
  }

  claim every a: Size {
    every b: Size {
      every c: Size {
        if is_mostly_in(from, a, to, b) and is_mostly_in(from, a, to, c) { b == c }
      }
    }
  }

  prove every a, region in from.found.all {
    region.pixels == from.size(a) and region.pixels > 0
  } by {
    pixels.size_is_right(from, a)
  }

  prove every a: Size {
    every b: Size {
      every c: Size {
        if is_mostly_in(from, a, to, b) and is_mostly_in(from, a, to, c) { b == c }
      }
    }
  } by {
    pixels.majorities_meet(from, a, to, b, to, c)
  }
}

spec fn is_shared_in(
  pairs: [(Size, Size)],
  one: Frame,
  a: Int,
  other: Frame,
  b: Int,
  pixel: Int,
) -> Bool {
  one.region_at(pixel) == a and other.region_at(pixel) == b and any (i, j) in pairs {
    i == run_at(one.drawing.runs, pixel) and j == run_at(other.drawing.runs, pixel)
  }
}

// Counts the pixels that two regions share in these pairs of runs.
spec fn shared_in(pairs: [(Size, Size)], one: Frame, a: Int, other: Frame, b: Int) -> Int {
  opaque
  count_below(all_pixels, pixel => is_shared_in(pairs, one, a, other, b, pixel))
}

proof fn shared_in_none(pairs: [(Size, Size)], one: Frame, a: Int, other: Frame, b: Int) {
  require pairs.size == 0
  claim shared_in(pairs, one, a, other, b) == 0
}

proof fn shared_in_one_more(
  fewer: [(Size, Size)],
  more: [(Size, Size)],
  i: Size,
  j: Size,
  one: Frame,
  a: Int,
  other: Frame,
  b: Int,
) {
  require one.found.of_run.size == one.drawing.runs.size,
    other.found.of_run.size == other.drawing.runs.size
  require i < one.drawing.runs.size,
    j < other.drawing.runs.size,
    more == fewer + [(i, j)],
    not fewer.has((i, j))
  require one.drawing.runs[i].y == other.drawing.runs[j].y,
    one.drawing.runs[i].shares_columns(other.drawing.runs[j])
  claim shared_in(more, one, a, other, b)
    == shared_in(fewer, one, a, other, b)
      + if a == one.found.of_run[i] and b == other.found.of_run[j] {
        min(end(one.drawing.runs[i]), end(other.drawing.runs[j]))
          - max(start(one.drawing.runs[i]), start(other.drawing.runs[j]))
      } else {
        0
      }

  pixels.runs_are_apart(one.drawing.runs)
  pixels.runs_are_apart(other.drawing.runs)
  from = max(start(one.drawing.runs[i]), start(other.drawing.runs[j]))
  to = min(end(one.drawing.runs[i]), end(other.drawing.runs[j]))
  pixels.count_grows(
    all_pixels,
    pixel => is_shared_in(fewer, one, a, other, b, pixel),
    pixel => is_shared_in(more, one, a, other, b, pixel),
    from,
    if a == one.found.of_run[i] and b == other.found.of_run[j] { to } else { from },
  )
}

proof fn shared_in_all(pairs: [(Size, Size)], one: Frame, a: Int, other: Frame, b: Int) {
  require a >= 0, b >= 0
  require every i, before in one.drawing.runs {
    every j, after in other.drawing.runs {
      if before.y == after.y and before.shares_columns(after) { pairs.has((i, j)) }
    }
  }

  claim shared_in(pairs, one, a, other, b) == shared_size(one, a, other, b)

  pixels.counts_agree(
    all_pixels,
    pixel => is_shared_in(pairs, one, a, other, b, pixel),
    pixel => one.region_at(pixel) == a and other.region_at(pixel) == b,
  )
}
