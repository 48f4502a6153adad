// The binary file that holds a shot. FORMAT.md describes it. A shot has only one encoding, so a
// copy differs from its original only in the runs that were repainted, and in the checksum.
import crc
import cursor { Cursor }
import ./file_rules {
  color_bytes, contents_bytes, drawing_bytes, entry_bytes, is_file_of, name_bytes, palette_bytes,
  run_bytes, two_bytes,
}
import ./palette { Color, Entry, Kind, Name, Palette }
import ./shot { Canvas, Drawing, Length, Shot }

const signature = "PNTSHOT"
const version: u8 = 1
const checksum_size = 4

// `malformed` is for a file whose checksum is right, so the program that wrote it is at fault.
pub type Refusal = not_a_shot | other_version(u8) | damaged | malformed(offset: Size, reason: Text)

pub Refusal is Shown {
  fn text(self) -> Text {
    match self {
      :not_a_shot => "this isn't a shot file"
      :other_version(found) => "the format's version is {found}, and only {version} can be read"
      :damaged => "the file is damaged or cut short, since its checksum is wrong"
      :malformed(offset, reason) => "at byte {offset}, {reason}"
    }
  }
}

pub fn encode(shot: Shot) -> List<u8> {
  claim is_file_of(result, shot)

  var out = copy signature.bytes
  out.push(version)
  out.put_le16(shot.canvas.width)
  out.put_le16(shot.canvas.height)
  put_palette(edit out, shot.palette)
  spec header = out
  for i, drawing in shot.drawings {
    invariant out == header + shot.drawings[..i].flat_map(drawing_bytes)

    put_drawing(edit out, drawing)
  }

  prove out == contents_bytes(shot)
  out.put_le32(crc.crc32(0, out))
  out
}

fn put_name(edit out: List<u8>, name: Name) {
  claim out == old out + name_bytes(name)

  out.push(u8(name.size))
  out.extend(name)
}

fn put_entry(edit out: List<u8>, entry: Entry) {
  claim out == old out + entry_bytes(entry)

  put_name(edit out, entry.name)
  out.push(match entry.kind {
    :ink => 0
    :paint => 1
  })

  for color in [entry.day, entry.night] { out.extend([color.red, color.green, color.blue]) }
}

fn put_palette(edit out: List<u8>, colors: Palette) {
  claim out == old out + palette_bytes(colors.entries)

  out.put_le16(u16(colors.entries.size))
  for i, entry in colors.entries {
    invariant out
      == old out + two_bytes(colors.entries.size) + colors.entries[..i].flat_map(entry_bytes)

    put_entry(edit out, entry)
  }
}

fn put_drawing(edit out: List<u8>, drawing: Drawing) {
  claim out == old out + drawing_bytes(drawing)

  put_name(edit out, drawing.name)
  for i, run in drawing.runs {
    invariant out == old out + name_bytes(drawing.name) + drawing.runs[..i].flat_map(run_bytes)

    out.put_le16(run.pixels())
    out.put_le16(run.number)
  }
}

pub fn decode(file: [u8]) -> Shot fails Refusal {
  claim never panics
  claim if succeeds { is_file_of(file, result) and result.is_whole() }
  claim if succeeds {
    file.size >= 4 and file.le32(file.size - 4) == crc.crc32(0, file[..file.size - 4])
  }

  if not file.starts_with(signature) { fail :not_a_shot }
  if file.size <= signature.size + checksum_size { fail :damaged }
  if file[signature.size] != version { fail :other_version(file[signature.size]) }
  contents = file[..file.size - checksum_size]
  if file.le32(contents.size) != crc.crc32(0, contents) { fail :damaged }

  read_shot(contents) catch cursor.Error(e) { fail malformed(e.offset, "the data ends too soon") }
}

fn malformed(offset: Size, reason: Str) -> Refusal { :malformed(offset, reason) }

fn read_shot(contents: [u8]) -> Shot {
  proved require contents.starts_with("PNTSHOT".bytes + [1])
  claim if succeeds { contents == contents_bytes(result) and result.is_whole() }

  var input = cursor.new(contents)
  _ = input.bytes(signature.size + 1)
  width = read_length(edit input, "the width")
  height = read_length(edit input, "the height")
  canvas = Canvas { width, height }
  colors = read_palette(edit input)
  Shot { canvas, drawings: read_drawings(edit input, canvas, colors), palette: colors }
}

fn read_length(edit input: Cursor, what: Str) -> Length {
  claim if succeeds { old input.rest == two_bytes(result) + input.rest }

  offset = input.position()
  Length.of(input.le16()) else fail malformed(offset, "{what} is 0")
}

fn read_name(edit input: Cursor) -> Name {
  claim if succeeds { old input.rest == name_bytes(result) + input.rest }

  offset = input.position()
  size = input.u8()
  text = input.bytes(size).utf8() else fail malformed(offset, "a name isn't UTF-8")
  Name.of(text)
    else fail malformed(offset, "a name is empty, or has a control character or a space at its end")
}

fn read_entry(edit input: Cursor) -> Entry {
  claim if succeeds { old input.rest == entry_bytes(result) + input.rest }

  name = read_name(edit input)
  offset = input.position()
  kind: Kind = match input.u8() {
    0 => :ink
    1 => :paint
    else => fail malformed(offset, "an entry is neither ink nor paint")
  }

  day = read_color(edit input)
  night = read_color(edit input)
  Entry { name, kind, day, night }
}

fn read_palette(edit input: Cursor) -> Palette {
  claim if succeeds { old input.rest == palette_bytes(result.entries) + input.rest }

  var colors = Palette.new()
  count = input.le16()
  for i in 0..count {
    invariant colors.entries.size == i
    invariant old input.rest == two_bytes(count) + colors.entries.flat_map(entry_bytes) + input.rest

    offset = input.position()
    entry = read_entry(edit input)
    _ = colors.add(entry) catch e { fail malformed(offset, e.message) }
  }

  colors
}

fn read_color(edit input: Cursor) -> Color {
  Color { red: input.u8(), green: input.u8(), blue: input.u8() }
}

fn read_drawings(edit input: Cursor, canvas: Canvas, colors: Palette) -> List<Drawing> {
  claim if succeeds {
    old input.rest == result.flat_map(drawing_bytes)
      and every drawing in result { drawing.is_whole(canvas, colors) }
  }

  var drawings = List<Drawing>()
  while not input.is_at_end() {
    invariant old input.rest == drawings.flat_map(drawing_bytes) + input.rest

    drawings.push(read_drawing(edit input, canvas, colors))
  }

  drawings
}

fn read_drawing(edit input: Cursor, canvas: Canvas, colors: Palette) -> Drawing {
  claim if succeeds {
    old input.rest == drawing_bytes(result) + input.rest and result.is_whole(canvas, colors)
  }

  var drawing = Drawing.new(read_name(edit input), canvas)
  while not drawing.is_complete() {
    invariant old input.rest == drawing_bytes(drawing) + input.rest
    invariant drawing.canvas == canvas
      and every run in drawing.runs { run.number <= colors.entries.size }

    offset = input.position()
    length = read_length(edit input, "a run's length")
    number = input.le16()
    if number > colors.entries.size {
      fail malformed(offset, "a run has the number {number}, which isn't in the palette")
    }

    if not drawing.add_run(length, number) {
      fail malformed(offset, "a run goes past the end of its row")
    }
  }

  drawing
}
