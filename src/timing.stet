// Finds the holds, where one drawing is shown several times in a row. They're found in the copy, so
// that a speck doesn't end one.
import ./pixels { all_pixels, number_at, start }
import ./regions
import ./shot { Drawing }

// The drawings from `first` to `last` are all the same, and those on either side differ from them.
// A drawing that's shown once is its own `first` and `last`.
pub data Hold { first: Size, last: Size }

pub fn Hold.has_repeats(self) -> Bool { @first < @last }

// No pixel has one entry in the first and another in the second. A pixel that's outside a drawing
// has none, and a shot's drawings all have one size.
pub spec fn are_alike(first: Drawing, second: Drawing) -> Bool {
  opaque
  every pixel in 0..all_pixels {
    (one, other) = (number_at(first, pixel), number_at(second, pixel))
    one < 0 or other < 0 or one == other
  }
}

spec fn is_repeat(drawings: [Drawing], index: Int) -> Bool {
  0 < index < drawings.size and are_alike(drawings[index - 1], drawings[index])
}

// Each drawing is inside its hold, and has the same one as that hold's first drawing.
pub spec fn fit(holds: [Hold], count: Int) -> Bool {
  holds.size == count and every i, hold in holds {
    hold.first <= i <= hold.last < count and holds[hold.first] == hold
  }
}

pub spec fn are_of(holds: [Hold], drawings: [Drawing]) -> Bool {
  fit(holds, drawings.size) and every hold in holds {
    not is_repeat(drawings, hold.first)
      and not is_repeat(drawings, hold.last + 1)
      and every i in hold.first + 1..=hold.last { is_repeat(drawings, i) }
  }
}

// Returns the hold that each drawing is in.
pub fn find_holds(drawings: [Drawing]) -> List<Hold> {
  claim are_of(result, drawings)

  var holds = List<Hold>()
  while holds.size < drawings.size {
    first = holds.size
    var last = first
    while last + 1 < drawings.size and have_the_same_entries(drawings[last], drawings[last + 1]) {
      last += 1
    }

    holds.grow_to(last + 1, Hold { first, last })
  }

  holds
}

// Each drawing's stand-in is in its hold, no later than it, and is its own stand-in.
pub spec fn fit_stand_ins(stand_ins: [Size], holds: [Hold]) -> Bool {
  stand_ins.size == holds.size and every i, each in stand_ins {
    holds[i].first <= each <= i and holds[each] == holds[i] and stand_ins[each] == each
  }
}

// Each drawing is the same as its stand-in, and so are those between them.
pub spec fn are_stand_ins(stand_ins: [Size], holds: [Hold], drawings: [Drawing]) -> Bool {
  fit_stand_ins(stand_ins, holds) and every i, each in stand_ins {
    every k in each + 1..=i { is_repeat(drawings, k) }
  }
}

// A hold's drawings may differ in the original. Those in a row that don't are only compared with
// the hold's neighbors once, or a long hold would cost its length times its neighbors' size.
// Returns each drawing's stand-in, which is the one that's compared for it.
pub fn find_stand_ins(original: [Drawing], holds: [Hold]) -> List<Size> {
  proved require fit(holds, original.size)
  claim are_stand_ins(result, holds, original)

  var stand_ins = List<Size>()
  for i, hold in holds {
    is_same = i > 0 and holds[i - 1] == hold and have_the_same_entries(original[i - 1], original[i])
    stand_ins.push(if is_same { stand_ins[i - 1] } else { i })
  }

  stand_ins
}

// The two may have their runs split in different places.
fn have_the_same_entries(first: Drawing, second: Drawing) -> Bool {
  claim result == are_alike(first, second)

  proof pixels.runs_are_apart(first.runs)
  proof pixels.runs_are_apart(second.runs)
  for (i, j) in regions.overlapping_runs(first.runs, second.runs, 0) {
    if first.runs[i].number != second.runs[j].number {
      spec pixel = max(start(first.runs[i]), start(second.runs[j]))
      prove number_at(first, pixel) == first.runs[i].number
        and number_at(second, pixel) == second.runs[j].number
      return false
    }
  }

  true
}
