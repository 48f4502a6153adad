// A shot as text, with one symbol for each pixel, so that people can make and inspect small shots.
// FORMAT.md describes it.
import codec
import ./palette { Color, Entry, Kind, Name, Number, Palette, unpainted }
import ./shot { Canvas, Drawing, Length, Shot }

const unpainted_symbol: Char = '.'

pub data Mistake { line: Int, message: Text }

pub Mistake is Shown {
  fn text(self) -> Text { "line {@line}: {@message}" }
}

// `taken` is also the number of the last line that was returned, counting from 1.
type Lines { all: List<Str>, taken: Size = 0 }

fn Lines.mistake(self, take message: Text) -> Mistake { Mistake { line: max(@taken, 1), message } }

// Skips blank lines.
fn Lines.next(edit self) -> Text? {
  while @all.get(@taken) is some(line) {
    @taken += 1
    if not line.is_blank() { return line.trim() }
  }

  none
}

pub fn parse(text: Str) -> Shot fails Mistake {
  var lines = Lines { all: text.lines() }
  canvas = parse_size(lines.next() else "")
    else fail lines.mistake("expected `size WIDTH HEIGHT`, each from 1 to 65535")

  var shot = Shot { canvas, palette: Palette.new(), drawings: [] }
  var numbers = Map.of_pairs([(unpainted_symbol, unpainted)])
  while lines.next() is some(line) {
    (keyword, rest) = first_word(line)
    if Kind.from_name(keyword) is some(kind) {
      (symbol, entry) = parse_entry(kind, rest)
        else fail lines.mistake("expected `{keyword} SYMBOL #DAY #NIGHT NAME`")
      if numbers.has(symbol) { fail lines.mistake("the symbol {symbol} is already in use") }
      numbers[symbol] = shot.palette.add(entry) catch e { fail lines.mistake(e.message) }
    } else if keyword == "drawing" {
      name = Name.of(rest) else fail lines.mistake("expected `drawing NAME`")
      shot.drawings.push(parse_rows(edit lines, Drawing.new(name, canvas), numbers))
    } else {
      fail lines.mistake("expected `ink`, `paint` or `drawing`")
    }
  }

  shot
}

fn first_word(text: Str) -> (Str, Str) {
  (word, rest) = text.cut(' ')
  (word, (rest else "").trim_start())
}

fn parse_size(line: Str) -> Canvas? {
  ["size", width, height] = line.words().list() else return none
  Canvas { width: try Length.of(try width.to_int()), height: try Length.of(try height.to_int()) }
}

fn parse_entry(kind: Kind, text: Str) -> (Char, Entry)? {
  (word, after_symbol) = first_word(text)
  (day, after_day) = first_word(after_symbol)
  (night, name) = first_word(after_day)
  [symbol] = word.char_list() else return none

  // A row of blank symbols would be skipped as a blank line.
  if symbol.is_unsafe_to_print() or word.is_blank() { return none }
  entry = Entry {
    name: try Name.of(name),
    kind,
    day: try parse_color(day),
    night: try parse_color(night),
  }

  (symbol, entry)
}

fn parse_color(text: Str) -> Color? {
  [red, green, blue] = try codec.from_hex(try text.strip_prefix("#")) else return none
  Color { red, green, blue }
}

fn parse_rows(edit lines: Lines, take drawing: Drawing, numbers: Map<Char, Number>) -> Drawing {
  while not drawing.is_complete() {
    row = lines.next() else fail lines.mistake("the drawing needs {drawing.canvas.height} rows")
    symbols = row.char_list()
    if symbols.size != drawing.canvas.width {
      fail lines.mistake("expected a row of {drawing.canvas.width} symbols")
    }

    for run in symbols.chunks_by(symbol => symbol) {
      number = numbers.get(run[0]) else fail lines.mistake("a symbol isn't in the palette")
      if not drawing.add_run(u16(run.size), number) { panic("the row's width was checked") }
    }
  }

  drawing
}

// Passes the text to `add` a piece at a time, since it can be far larger than the runs.
pub fn write<E>(shot: Shot, add: fn([u8]) fails E) fails E {
  add("size {shot.canvas.width} {shot.canvas.height}\n")
  for index, entry in shot.palette.entries {
    symbol = symbol_for(u16(index + 1))
    add("{entry.kind.name.pad_end(5)} {symbol} {entry.day} {entry.night} {entry.name}\n")
  }

  for drawing in shot.drawings {
    add("\ndrawing {drawing.name}\n")
    for run in drawing.runs {
      add("{symbol_for(run.number)}".repeat(run.pixels()))
      if run.right == shot.canvas.width { add("\n") }
    }
  }
}

const ascii_symbols = ".#abcdefghijklmnopqrstuvwxyzABCDEFGHIJKLMNOPQRSTUVWXYZ0123456789"

// After the letters and digits comes Unicode's plane of rare ideographs, which has room for the
// largest palette.
fn symbol_for(number: Number) -> Char {
  if ascii_symbols.get(number) is some(byte) { return Char(byte) }
  Char.of(0x20000 + u32(number - 64)) else panic("every code in plane 2 is a character")
}
