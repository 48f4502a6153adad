// The binary file that holds a shot. FORMAT.md describes it. A shot has only one encoding, so a
// copy differs from its original only in the runs that were repainted, and in the checksum.
import crc
import cursor { Cursor }
import ./palette { Color, Entry, Kind, Name, Palette }
import ./shot { Canvas, Drawing, Length, Shot }

const signature = "PNTSHOT"
const version: u8 = 1
const checksum_size = 4

// `malformed` is for a file whose checksum is right, so the program that wrote it is at fault.
pub type Refusal = not_a_shot | other_version(u8) | damaged | malformed(offset: Size, reason: Text)

pub Refusal is Shown {
  fn text(self) -> Text {
    match self {
      :not_a_shot => "this isn't a shot file"
      :other_version(found) => "the format's version is {found}, and only {version} can be read"
      :damaged => "the file is damaged or cut short, since its checksum is wrong"
      :malformed(offset, reason) => "at byte {offset}, {reason}"
    }
  }
}

pub fn encode(shot: Shot) -> List<u8> {
  var out = copy signature.bytes
  out.push(version)
  out.put_le16(shot.canvas.width)
  out.put_le16(shot.canvas.height)
  out.put_le16(u16(shot.palette.entries.size))
  for entry in shot.palette.entries {
    put_name(edit out, entry.name)
    out.push(match entry.kind {
      :ink => 0
      :paint => 1
    })

    for color in [entry.day, entry.night] { out.extend([color.red, color.green, color.blue]) }
  }

  for drawing in shot.drawings {
    put_name(edit out, drawing.name)
    for run in drawing.runs {
      out.put_le16(run.pixels())
      out.put_le16(run.number)
    }
  }

  out.put_le32(crc.crc32(0, out))
  out
}

fn put_name(edit out: List<u8>, name: Name) {
  out.push(u8(name.size))
  out.extend(name)
}

pub fn decode(file: [u8]) -> Shot fails Refusal {
  claim never panics
  claim if succeeds {
    file.size >= 4 and file.le32(file.size - 4) == crc.crc32(0, file[..file.size - 4])
  }

  if not file.starts_with(signature) { fail :not_a_shot }
  if file.size <= signature.size + checksum_size { fail :damaged }
  if file[signature.size] != version { fail :other_version(file[signature.size]) }
  contents = file[..file.size - checksum_size]
  if file.le32(contents.size) != crc.crc32(0, contents) { fail :damaged }

  read_shot(contents) catch cursor.Error(e) { fail malformed(e.offset, "the data ends too soon") }
}

fn malformed(offset: Size, reason: Str) -> Refusal { :malformed(offset, reason) }

fn read_shot(contents: [u8]) -> Shot {
  var input = cursor.new(contents)
  _ = input.bytes(signature.size + 1)
  width = read_length(edit input, "the width")
  height = read_length(edit input, "the height")
  var shot = Shot { canvas: Canvas { width, height }, palette: Palette.new(), drawings: [] }
  for _ in 0..input.le16() {
    offset = input.position()
    entry = read_entry(edit input)
    _ = shot.palette.add(entry) catch e { fail malformed(offset, e.message) }
  }

  while not input.is_at_end() {
    shot.drawings.push(read_drawing(edit input, shot.canvas, shot.palette))
  }

  shot
}

fn read_length(edit input: Cursor, what: Str) -> Length {
  offset = input.position()
  Length.of(input.le16()) else fail malformed(offset, "{what} is 0")
}

fn read_name(edit input: Cursor) -> Name {
  offset = input.position()
  size = input.u8()
  text = input.bytes(size).utf8() else fail malformed(offset, "a name isn't UTF-8")
  Name.of(text)
    else fail malformed(offset, "a name is empty, or has a control character or a space at its end")
}

fn read_entry(edit input: Cursor) -> Entry {
  name = read_name(edit input)
  offset = input.position()
  kind: Kind = match input.u8() {
    0 => :ink
    1 => :paint
    else => fail malformed(offset, "an entry is neither ink nor paint")
  }

  day = read_color(edit input)
  night = read_color(edit input)
  Entry { name, kind, day, night }
}

fn read_color(edit input: Cursor) -> Color {
  Color { red: input.u8(), green: input.u8(), blue: input.u8() }
}

fn read_drawing(edit input: Cursor, canvas: Canvas, colors: Palette) -> Drawing {
  var drawing = Drawing.new(read_name(edit input), canvas)
  while not drawing.is_complete() {
    offset = input.position()
    length = read_length(edit input, "a run's length")
    number = input.le16()
    if number > colors.entries.size {
      fail malformed(offset, "a run has the number {number}, which isn't in the palette")
    }

    if not drawing.add_run(length, number) {
      fail malformed(offset, "a run goes past the end of its row")
    }
  }

  drawing
}
