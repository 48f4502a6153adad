// The lemmas behind the claims in outlines.stet.
part of outlines

spec fn is_touching_part(piece: Run, run: Run, other: Run) -> Bool {
  opaque
  every pixel in 0..all_pixels {
    is_in(pixel, piece) == (is_in(pixel, run) and is_next_to(pixel, other))
  }
}

// The piece is where a run of ink touches one of the region's runs.
spec fn is_piece(
  drawing: Drawing,
  found: Regions,
  colors: Palette,
  index: Int,
  piece: Run,
) -> Bool {
  any ink in drawing.runs {
    any i, other in drawing.runs {
      is_ink(colors, ink.number)
        and found.of_run.get(i) == index
        and is_touching_part(piece, ink, other)
    }
  }
}

// If run `ink` is ink and run `other` isn't, their piece is in the outline of the other's region.
spec fn is_noted(
  drawing: Drawing,
  found: Regions,
  colors: Palette,
  outlines: [Outline],
  ink: Int,
  other: Int,
) -> Bool {
  if is_ink(colors, drawing.runs[ink].number) and not is_ink(colors, drawing.runs[other].number) {
    any piece in outlines[found.of_run[other]].pieces {
      is_touching_part(piece, drawing.runs[ink], drawing.runs[other])
    }
  } else {
    true
  }
}

proof fn pieces_make_the_outline(
  drawing: Drawing,
  found: Regions,
  colors: Palette,
  outlines: [Outline],
  index: Int,
) {
  require found.describes(drawing), outlines.size == found.all.size, 0 <= index < outlines.size
  require not is_ink(colors, found.all[index].number)
  require every piece in outlines[index].pieces { is_piece(drawing, found, colors, index, piece) }
  require every a, ink in drawing.runs {
    every b, other in drawing.runs {
      if ink.touches(other) { is_noted(drawing, found, colors, outlines, a, b) }
    }
  }

  claim outlines[index].is_of(frame(drawing, found), index, colors)

  picture = frame(drawing, found)
  pixels.runs_are_apart(drawing.runs)
  prove every pixel in 0..all_pixels {
    if have_pixel(outlines[index].pieces, pixel) { picture.is_outline(index, colors, pixel) }
  } by {
    pixels.borders_by_runs(picture, index, pixel)
  }

  prove every pixel in 0..all_pixels {
    if picture.is_outline(index, colors, pixel) { have_pixel(outlines[index].pieces, pixel) }
  } by {
    ink = run_at(drawing.runs, pixel)
    prove every b, other in drawing.runs {
      if found.of_run[b] == index and is_next_to(pixel, other) {
        have_pixel(outlines[index].pieces, pixel)
      }
    } by {
      prove is_noted(drawing, found, colors, outlines, ink, b)
    }
  }
}

spec fn is_ink_under(place: Run, drawing: Drawing, colors: Palette, pixel: Int) -> Bool {
  is_in(pixel, place) and is_ink(colors, number_at(drawing, pixel))
}

spec fn ink_under(place: Run, drawing: Drawing, colors: Palette) -> Int {
  opaque
  count_below(all_pixels, pixel => is_ink_under(place, drawing, colors, pixel))
}

// The same, in the drawing's first `done` runs.
spec fn ink_under_runs(place: Run, drawing: Drawing, colors: Palette, done: Int) -> Int {
  opaque
  count_below(
    all_pixels,
    pixel => is_ink_under(place, drawing, colors, pixel) and run_at(drawing.runs, pixel) < done,
  )
}

proof fn no_ink_before(place: Run, drawing: Drawing, colors: Palette, done: Int) {
  require every i, run in drawing.runs {
    if i < done { run.is_before(place) }
  }

  claim ink_under_runs(place, drawing, colors, done) == 0
}

proof fn ink_of_one_run(place: Run, drawing: Drawing, colors: Palette, i: Int) {
  require 0 <= i < drawing.runs.size,
    drawing.runs[i].y == place.y,
    drawing.runs[i].shares_columns(place)
  claim ink_under_runs(place, drawing, colors, i + 1)
    == ink_under_runs(place, drawing, colors, i)
      + if is_ink(colors, drawing.runs[i].number) {
        min(end(drawing.runs[i]), end(place)) - max(start(drawing.runs[i]), start(place))
      } else {
        0
      }

  pixels.runs_are_apart(drawing.runs)
  run = drawing.runs[i]
  from = max(start(run), start(place))
  pixels.count_grows(
    all_pixels,
    pixel => is_ink_under(place, drawing, colors, pixel) and run_at(drawing.runs, pixel) < i,
    pixel => is_ink_under(place, drawing, colors, pixel) and run_at(drawing.runs, pixel) < i + 1,
    from,
    if is_ink(colors, run.number) { min(end(run), end(place)) } else { from },
  )
}

proof fn no_ink_after(place: Run, drawing: Drawing, colors: Palette, done: Int) {
  require every i, run in drawing.runs {
    if i >= done { place.is_before(run) }
  }

  claim ink_under_runs(place, drawing, colors, done) == ink_under(place, drawing, colors)
}

// Runs that don't overlap can be counted one at a time.
proof fn runs_add_up(runs: [Run], drawing: Drawing, colors: Palette) {
  decreases runs.size
  require is_in_reading_order(runs)
  claim runs.sum(run => run.right - run.left)
    == count_below(all_pixels, pixel => have_pixel(runs, pixel))
  claim runs.sum(run => ink_under(run, drawing, colors)) == count_below(
    all_pixels,
    pixel => have_pixel(runs, pixel) and is_ink(colors, number_at(drawing, pixel)),
  )

  if runs.last() is some(last) {
    rest = runs[..runs.size - 1]
    runs_add_up(rest, drawing, colors)

    pixels.count_grows(
      all_pixels,
      pixel => have_pixel(rest, pixel),
      pixel => have_pixel(runs, pixel),
      start(last),
      end(last),
    )
    pixels.counts_add(
      all_pixels,
      pixel => have_pixel(rest, pixel) and is_ink(colors, number_at(drawing, pixel)),
      pixel => is_ink_under(last, drawing, colors, pixel),
      pixel => have_pixel(runs, pixel) and is_ink(colors, number_at(drawing, pixel)),
    )
  }
}

proof fn runs_count_the_outline(
  runs: [Run],
  picture: Frame,
  index: Int,
  drawing: Drawing,
  colors: Palette,
) {
  require is_in_reading_order(runs)
  require every pixel in 0..all_pixels {
    have_pixel(runs, pixel) == picture.is_outline(index, colors, pixel)
  }

  claim picture.keeps_outline(index, drawing, colors)
    == (2 * runs.sum(run => ink_under(run, drawing, colors))
      > runs.sum(run => run.right - run.left))

  runs_add_up(runs, drawing, colors)
  pixels.counts_agree(
    all_pixels,
    pixel => have_pixel(runs, pixel),
    pixel => picture.is_outline(index, colors, pixel),
  )
  pixels.counts_agree(
    all_pixels,
    pixel => have_pixel(runs, pixel) and is_ink(colors, number_at(drawing, pixel)),
    pixel => picture.is_outline(index, colors, pixel) and is_ink(colors, number_at(drawing, pixel)),
  )
}
