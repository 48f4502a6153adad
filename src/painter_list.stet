// Words the findings as a list for the painter.
import ./changes { InPlaceHint }
import ./checker { Findings }
import ./following { FollowHint }
import ./holes { Hole }
import ./palette { Number, Palette, unpainted }
import ./regions { Region }
import ./shot { Shot }

pub fn text(shot: Shot, findings: [Findings]) -> Text {
  var list = ""
  for index, found in findings {
    if found.open_count() + found.filled_count() == 0 { continue }
    list.add("Drawing {index + 1} ({shot.drawings[index].name})\n")

    // What needs the painter's attention comes first.
    for hint in found.in_place { list.add(in_place_line(hint, shot.palette)) }
    for hint in found.followed { list.add(follow_line(hint, shot.palette)) }
    for patch in found.bare {
      list.add(line("bare", patch.region, touches(patch.region, patch.paints, shot.palette)))
    }

    for hole in found.holes {
      if hole.verdict is not :fill(_) { list.add(hole_line(hole, shot.palette)) }
    }

    for hole in found.holes {
      if hole.verdict is :fill(_) { list.add(hole_line(hole, shot.palette)) }
    }

    list.add("\n")
  }

  list + totals(findings)
}

// The list's last line.
pub fn totals(findings: [Findings]) -> Text {
  drawings = findings.size.with_noun("drawing", "drawings")
  filled = findings.sum(found => found.filled_count()).with_noun("hole", "holes")
  open = findings.sum(found => found.open_count()).with_noun("place", "places")
  "{drawings}, {filled} filled, {open} to check.\n"
}

fn line(label: Str, region: Region, remark: Str) -> Text {
  line_at(label, region.first.left, region.first.y, region.pixels, remark)
}

fn line_at(label: Str, x: Int, y: Int, pixels: Int, remark: Str) -> Text {
  "  {label.pad_end(6)}  x {x}, y {y} ({pixels.with_noun("pixel", "pixels")}): {remark}\n"
}

fn in_place_line(hint: InPlaceHint, colors: Palette) -> Text {
  wording: Wording = match hint.kind {
    :color => :wrong_color
    :change => :change
    :lost => :lost_patch
  }

  line(hint.kind.name, hint.region(), contrast(wording, hint.here, hint.before, colors))
}

fn follow_line(hint: FollowHint, colors: Palette) -> Text {
  match hint.kind {
    :wrong_color =>
      line("follow", hint.here, contrast(:wrong_color, hint.here, hint.before, colors))
    :lost_patch(point) => {
      remark = contrast(:lost_patch, hint.here, hint.before, colors)
      line_at("follow", point.x, point.y, hint.before.pixels, remark)
    }
  }
}

// What a hint says, whether it was found in place or by following.
type Wording = wrong_color | change | lost_patch

fn contrast(wording: Wording, here: Region, before: Region, colors: Palette) -> Text {
  other = name(before.number, colors)
  elsewhere = match wording {
    :wrong_color => "{other} on either side"
    :change => "{other} in the drawing before"
    :lost_patch => "a patch of {other} on either side"
  }

  warning = night_warning(here.number, before.number, colors)
  "{name(here.number, colors)} here, but {elsewhere}{warning}"
}

fn hole_line(hole: Hole, colors: Palette) -> Text {
  match hole.verdict {
    :fill(number) => line("filled", hole.region, "now {name(number, colors)}")
    :no_paint => line("hole", hole.region, "touches no paint")
    :at_edge | :several_paints =>
      line("hole", hole.region, touches(hole.region, hole.paints, colors))
  }
}

fn touches(gap: Region, paints: [Number], colors: Palette) -> Text {
  names = paints.map(number => name(number, colors)).join(" and ")
  warning = if paints is [a, b] { night_warning(a, b, colors) } else { "" }
  edge = if gap.is_at_edge and paints.size == 1 { " and the edge of the drawing" } else { "" }
  "touches {names}{edge}{warning}"
}

fn name(number: Number, colors: Palette) -> Text {
  if number == unpainted { return "unpainted" }
  entry = colors.entry(number) else panic("a run's number is checked when it's read")
  "\"{entry.name}\""
}

// A painter who is looking at the day colors would see nothing wrong at such a place.
fn night_warning(a: Number, b: Number, colors: Palette) -> Text {
  first = colors.entry(a) else return ""
  second = colors.entry(b) else return ""
  if not first.day.looks_like(second.day) or first.night == second.night { return "" }
  " (alike by day, but {first.night} and {second.night} at night)"
}
