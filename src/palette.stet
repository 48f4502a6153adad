// A shot's named palette entries, each with a color for day and one for night.

// Pixels hold these numbers. Entries are told apart by number, and never by color.
pub type Number = u16

// The number of a pixel that nobody has painted. It has no entry, so entries count from 1.
pub const unpainted: Number = 0

pub const max_entries = 65_535

// Names are printed in the painter's list, so they can't hold line breaks or terminal controls.
pub type Name = Text where 1 <= it.size <= 255 and is_printable(it)

pub fn is_printable(text: Str) -> Bool {
  text.trim() == text and not text.chars.any(char => char.is_unsafe_to_print())
}

pub data Color { red: u8, green: u8, blue: u8 }

pub Color is Shown {
  fn text(self) -> Text { "#{@red.hex(2)}{@green.hex(2)}{@blue.hex(2)}" }
}

// This only chooses the words in the painter's list. No decision about a pixel depends on it.
pub fn Color.looks_like(self, other: Color) -> Bool {
  [(@red, other.red), (@green, other.green), (@blue, other.blue)].all(
    ((a, b)) => (Int(a) - b).abs() <= 8
  )
}

pub type Kind = ink | paint
pub data Entry { name: Name, kind: Kind, day: Color, night: Color }

pub type Palette { pub readonly entries: List<Entry> = [], names: Set<Text> = Set() }
  where entries.size <= max_entries
  claim every name: Text {
    @names.has(name) == any entry in @entries { entry.name == name }
  }
  claim have_different_names(@entries)

pub spec fn have_different_names(entries: [Entry]) -> Bool {
  every j in 0..entries.size {
    every i in 0..j { entries[i].name != entries[j].name }
  }
}

pub table Refusal | message: Str {
  full            | "a palette can't have more than 65,535 entries"
  repeated_name   | "two palette entries have the same name"
}

pub fn Palette.new() -> Palette { Palette {} }

// Gives the entry the next number.
pub fn Palette.add(edit self, take entry: Entry) -> Number fails Refusal {
  if @entries.size == max_entries { fail Refusal.full }
  if @names.has(entry.name) { fail Refusal.repeated_name }
  @names.add(entry.name)
  @entries.push(entry)
  u16(@entries.size)
}

// Returns none if the number is `unpainted`, or is past the last entry.
pub fn Palette.entry(self, number: Number) -> read Entry? { @entries.get(Int(number) - 1) }

pub fn Palette.is_ink(self, number: Number) -> Bool {
  @entry(number) is some(entry) and entry.kind == :ink
}

pub fn Palette.is_paint(self, number: Number) -> Bool {
  @entry(number) is some(entry) and entry.kind == :paint
}
