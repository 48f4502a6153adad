// Finds the holds, where one drawing is shown several times in a row.
import ./pixels { all_pixels, number_at, start }
import ./regions
import ./shot { Drawing }

// The drawings from `first` to `last` are all the same, and those on either side differ from them.
// A drawing that's shown once is its own `first` and `last`.
pub data Hold { first: Size, last: Size }

pub fn Hold.has_repeats(self) -> Bool { @first < @last }

// No pixel has one entry in the first and another in the second. A pixel that's outside a drawing
// has none, and a shot's drawings all have one size.
pub spec fn are_alike(first: Drawing, second: Drawing) -> Bool {
  opaque
  every pixel in 0..all_pixels {
    (one, other) = (number_at(first, pixel), number_at(second, pixel))
    one < 0 or other < 0 or one == other
  }
}

spec fn is_repeat(drawings: [Drawing], index: Int) -> Bool {
  0 < index < drawings.size and are_alike(drawings[index - 1], drawings[index])
}

// Each drawing is inside its hold, and has the same one as that hold's first drawing.
pub spec fn fit(holds: [Hold], count: Int) -> Bool {
  holds.size == count and every i, hold in holds {
    hold.first <= i <= hold.last < count and holds[hold.first] == hold
  }
}

pub spec fn are_of(holds: [Hold], drawings: [Drawing]) -> Bool {
  fit(holds, drawings.size) and every hold in holds {
    not is_repeat(drawings, hold.first)
      and not is_repeat(drawings, hold.last + 1)
      and every i in hold.first + 1..=hold.last { is_repeat(drawings, i) }
  }
}

// Returns the hold that each drawing is in.
pub fn find_holds(drawings: [Drawing]) -> List<Hold> {
  claim are_of(result, drawings)

  var holds = List<Hold>()
  while holds.size < drawings.size {
    first = holds.size
    var last = first
    while last + 1 < drawings.size and have_the_same_entries(drawings[last], drawings[last + 1]) {
      last += 1
    }

    holds.grow_to(last + 1, Hold { first, last })
  }

  holds
}

// The two may have their runs split in different places.
fn have_the_same_entries(first: Drawing, second: Drawing) -> Bool {
  claim result == are_alike(first, second)

  proof pixels.runs_are_apart(first.runs)
  proof pixels.runs_are_apart(second.runs)
  for (i, j) in regions.overlapping_runs(first.runs, second.runs, 0) {
    if first.runs[i].number != second.runs[j].number {
      spec pixel = max(start(first.runs[i]), start(second.runs[j]))
      prove number_at(first, pixel) == first.runs[i].number
        and number_at(second, pixel) == second.runs[j].number
      return false
    }
  }

  true
}
