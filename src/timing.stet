// Finds the holds, where one drawing is shown several times in a row. They're found in the copy, so
// that a speck doesn't end one.
import ./pixels { all_pixels, number_at, start }
import ./regions
import ./shot { Drawing }

// The drawings from `first` to `last` are all the same, and those on either side differ from them.
// A drawing that's shown once is its own `first` and `last`.
pub data Hold { first: Size, last: Size }

pub fn Hold.has_repeats(self) -> Bool { @first < @last }

// The drawings on either side of a hold.
pub data Neighbors { before: Size, after: Size }

// Returns none if the hold begins or ends a shot of `count` drawings.
pub fn Hold.neighbors(self, count: Size) -> Neighbors? {
  if @first == 0 or @last + 1 >= count { return none }
  Neighbors { before: @first - 1, after: @last + 1 }
}

// Where drawing `index` stands in the shot. A hold's drawings may differ in the original. Those in
// a row that don't are only compared with the hold's neighbors once, or a long hold would cost its
// length times its neighbors' size. `stand_in` is the one that's compared for this drawing.
pub data Slot { index: Size, hold: Hold, stand_in: Size }

// A hold's drawings are all the same in the copy, so there its first stands in for the rest.
pub fn Slot.in_copy(self) -> Slot { Slot { ..self, stand_in: @hold.first } }

// No pixel has one entry in the first and another in the second. A pixel that's outside a drawing
// has none, and a shot's drawings all have one size.
pub spec fn are_the_same(first: Drawing, second: Drawing) -> Bool {
  opaque
  every pixel in 0..all_pixels {
    (one, other) = (number_at(first, pixel), number_at(second, pixel))
    one < 0 or other < 0 or one == other
  }
}

spec fn is_repeat(drawings: [Drawing], index: Int) -> Bool {
  0 < index < drawings.size and are_the_same(drawings[index - 1], drawings[index])
}

// The drawings are all the same, and those on either side differ from them.
spec fn is_hold_of(hold: Hold, drawings: [Drawing]) -> Bool {
  not is_repeat(drawings, hold.first)
    and not is_repeat(drawings, hold.last + 1)
    and every i in hold.first + 1..=hold.last { is_repeat(drawings, i) }
}

// Each drawing is inside its hold, and has the same one as that hold's first drawing. Its stand-in
// is in its hold, no later than it, and is its own stand-in.
pub spec fn fit(slots: [Slot], count: Int) -> Bool {
  slots.size == count and every i, slot in slots {
    slot.index == i
      and slot.hold.first <= slot.stand_in <= i <= slot.hold.last < count
      and slots[slot.hold.first].hold == slot.hold
      and slots[slot.stand_in].hold == slot.hold
      and slots[slot.stand_in].stand_in == slot.stand_in
  }
}

// The holds are the copy's. In the original, each drawing is the same as its stand-in, and so are
// those between them.
pub spec fn are_of(slots: [Slot], original: [Drawing], filled: [Drawing]) -> Bool {
  fit(slots, filled.size) and every slot in slots {
    is_hold_of(slot.hold, filled)
      and every i in slot.stand_in + 1..=slot.index { is_repeat(original, i) }
  }
}

// Returns each drawing's slot. `filled` is the copy.
pub fn find_slots(original: [Drawing], filled: [Drawing]) -> List<Slot> {
  proved require original.size == filled.size
  claim are_of(result, original, filled)

  holds = find_holds(filled)
  var slots = List<Slot>()
  for i, hold in holds {
    invariant slots.size == i and every k, slot in slots {
      slot.index == k
        and slot.hold == holds[k]
        and slot.hold.first <= slot.stand_in <= k
        and holds[slot.stand_in] == slot.hold
        and slots[slot.stand_in].stand_in == slot.stand_in
        and every each in slot.stand_in + 1..=k { is_repeat(original, each) }
    }

    is_same = i > 0 and holds[i - 1] == hold and have_the_same_entries(original[i - 1], original[i])
    slots.push(Slot { index: i, hold, stand_in: if is_same { slots[i - 1].stand_in } else { i } })
  }

  slots
}

// Returns the hold that each drawing is in.
fn find_holds(drawings: [Drawing]) -> List<Hold> {
  claim result.size == drawings.size and every i, hold in result {
    hold.first <= i <= hold.last < drawings.size
      and result[hold.first] == hold
      and is_hold_of(hold, drawings)
  }

  var holds = List<Hold>()
  while holds.size < drawings.size {
    first = holds.size
    var last = first
    while last + 1 < drawings.size and have_the_same_entries(drawings[last], drawings[last + 1]) {
      last += 1
    }

    holds.grow_to(last + 1, Hold { first, last })
  }

  holds
}

// The two may have their runs split in different places.
fn have_the_same_entries(first: Drawing, second: Drawing) -> Bool {
  claim result == are_the_same(first, second)

  proof pixels.runs_are_apart(first.runs)
  proof pixels.runs_are_apart(second.runs)
  for (i, j) in regions.overlapping_runs(first.runs, second.runs, 0) {
    if first.runs[i].number != second.runs[j].number {
      spec pixel = max(start(first.runs[i]), start(second.runs[j]))
      prove number_at(first, pixel) == first.runs[i].number
        and number_at(second, pixel) == second.runs[j].number
      return false
    }
  }

  true
}
