// The binary file that holds a shot. FORMAT.md describes it. A shot has only one encoding, so a
// copy differs from its original only in the runs that were repainted, and in the checksum.
import crc
import cursor { Cursor }
import ./file_rules {
  contents_bytes, drawing_bytes, entry_bytes, is_file_of, name_bytes, palette_bytes, run_bytes,
  two_bytes,
}
import ./palette { Color, Entry, Kind, Name, Palette }
import ./shot { Canvas, Drawing, Length, Shot }

const signature = "PNTSHOT"
const version: u8 = 1
const checksum_size = 4

// `malformed` is for a file whose checksum is right, so the program that wrote it is at fault.
pub type Refusal = not_a_shot | other_version(u8) | damaged | malformed(offset: Size, reason: Text)

pub Refusal is Shown {
  fn text(self) -> Text {
    match self {
      :not_a_shot => "this isn't a shot file"
      :other_version(found) => "the format's version is {found}, and only {version} can be read"
      :damaged => "the file is damaged or cut short, since its checksum is wrong"
      :malformed(offset, reason) => "at byte {offset}, {reason}"
    }
  }
}

pub fn encode(shot: Shot) -> List<u8> {
  claim is_file_of(result, shot)

  var out = copy signature.bytes
  out.push(version)
  out.put_le16(shot.canvas.width)
  out.put_le16(shot.canvas.height)
  put_palette(edit out, shot.palette)
  spec header = out
  for i, drawing in shot.drawings {
    invariant out == header + shot.drawings[..i].flat_map(drawing_bytes)

    put_drawing(edit out, drawing)
  }

  out.put_le32(crc.crc32(0, out))
  out
}

fn put_name(edit out: List<u8>, name: Name) {
  claim out == old out + name_bytes(name)

  out.push(u8(name.size))
  out.extend(name)
}

fn put_entry(edit out: List<u8>, entry: Entry) {
  claim out == old out + entry_bytes(entry)

  put_name(edit out, entry.name)
  out.push(match entry.kind {
    :ink => 0
    :paint => 1
  })

  for color in [entry.day, entry.night] { out.extend([color.red, color.green, color.blue]) }
}

fn put_palette(edit out: List<u8>, colors: Palette) {
  claim out == old out + palette_bytes(colors.entries)

  out.put_le16(u16(colors.entries.size))
  for entry in colors.entries { put_entry(edit out, entry) }
}

fn put_drawing(edit out: List<u8>, drawing: Drawing) {
  claim out == old out + drawing_bytes(drawing)

  put_name(edit out, drawing.name)
  for i, run in drawing.runs {
    invariant out == old out + name_bytes(drawing.name) + drawing.runs[..i].flat_map(run_bytes)

    out.put_le16(run.pixels())
    out.put_le16(run.number)
  }
}

pub fn decode(file: [u8]) -> Shot fails Refusal {
  claim never panics
  claim if succeeds { is_file_of(file, result) and result.is_whole() }
  claim every shot: Shot {
    if shot.is_whole() and is_file_of(file, shot) { succeeds and result == shot }
  }

  claim if succeeds {
    file.size >= 4 and file.le32(file.size - 4) == crc.crc32(0, file[..file.size - 4])
  }

  if not file.starts_with(signature) { fail :not_a_shot }
  if file.size <= signature.size + checksum_size { fail :damaged }
  if file[signature.size] != version { fail :other_version(file[signature.size]) }
  contents = file[..file.size - checksum_size]
  if file.le32(contents.size) != crc.crc32(0, contents) { fail :damaged }

  read_shot(contents) catch cursor.Error(e) { fail malformed(e.offset, "the data ends too soon") }
}

// Decoding undoes encoding.
pub proof fn reads_back(shot: Shot) {
  require shot.is_whole()
  claim decode(encode(shot)) == shot
}

fn malformed(offset: Size, reason: Str) -> Refusal { :malformed(offset, reason) }

fn read_shot(contents: [u8]) -> Shot {
  proved require contents.starts_with("PNTSHOT".bytes + [1])
  claim if succeeds { contents == contents_bytes(result) and result.is_whole() }
  claim every shot: Shot {
    if shot.is_whole() and contents == contents_bytes(shot) { succeeds and result == shot }
  }

  var input = cursor.new(contents)
  _ = input.bytes(signature.size + 1)
  width = read_length(edit input, "the width")
  height = read_length(edit input, "the height")
  canvas = Canvas { width, height }
  colors = read_palette(edit input)
  Shot { canvas, drawings: read_drawings(edit input, canvas, colors), palette: colors }
}

fn read_length(edit input: Cursor, what: Str) -> Length {
  claim if succeeds { old input.rest == two_bytes(result) + input.rest }
  claim every length: Length {
    if (old input.rest).starts_with(two_bytes(length)) { succeeds and result == length }
  }

  offset = input.position()
  Length.of(input.le16()) else fail malformed(offset, "{what} is 0")
}

fn read_name(edit input: Cursor) -> Name {
  claim if succeeds { old input.rest == name_bytes(result) + input.rest }
  claim every name: Name {
    if (old input.rest).starts_with(name_bytes(name)) { succeeds and result == name }
  }

  offset = input.position()
  size = input.u8()
  text = input.bytes(size).utf8() else fail malformed(offset, "a name isn't UTF-8")
  Name.of(text)
    else fail malformed(offset, "a name is empty, or has a control character or a space at its end")
}

fn read_entry(edit input: Cursor) -> Entry {
  claim if succeeds { old input.rest == entry_bytes(result) + input.rest }
  claim every entry: Entry {
    if (old input.rest).starts_with(entry_bytes(entry)) { succeeds and result == entry }
  }

  name = read_name(edit input)
  offset = input.position()
  kind: Kind = match input.u8() {
    0 => :ink
    1 => :paint
    else => fail malformed(offset, "an entry is neither ink nor paint")
  }

  day = read_color(edit input)
  night = read_color(edit input)
  Entry { name, kind, day, night }
}

fn read_palette(edit input: Cursor) -> Palette {
  claim if succeeds { old input.rest == palette_bytes(result.entries) + input.rest }
  claim every written: Palette {
    if (old input.rest).starts_with(palette_bytes(written.entries)) {
      succeeds and result.entries == written.entries
    }
  }

  var colors = Palette.new()
  count = input.le16()
  for i in 0..count {
    invariant colors.entries.size == i
    invariant old input.rest == two_bytes(count) + colors.entries.flat_map(entry_bytes) + input.rest
    invariant every written: Palette {
      if (old input.rest).starts_with(palette_bytes(written.entries)) {
        count == written.entries.size
          and colors.entries == written.entries[..i]
          and input.rest.starts_with(written.entries[i..].flat_map(entry_bytes))
      }
    }

    offset = input.position()
    entry = read_entry(edit input)
    _ = colors.add(entry) catch e { fail malformed(offset, e.message) }
  }

  colors
}

fn read_color(edit input: Cursor) -> Color {
  Color { red: input.u8(), green: input.u8(), blue: input.u8() }
}

fn read_drawings(edit input: Cursor, canvas: Canvas, colors: Palette) -> List<Drawing> {
  claim if succeeds {
    old input.rest == result.flat_map(drawing_bytes)
      and every drawing in result { drawing.is_whole(canvas, colors) }
  }

  claim every written: List<Drawing> {
    if old input.rest == written.flat_map(drawing_bytes)
        and every drawing in written { drawing.is_whole(canvas, colors) } {
      succeeds and result == written
    }
  }

  var drawings = List<Drawing>()
  while not input.is_at_end() {
    invariant old input.rest == drawings.flat_map(drawing_bytes) + input.rest
    invariant every written: List<Drawing> {
      if old input.rest == written.flat_map(drawing_bytes)
          and every drawing in written { drawing.is_whole(canvas, colors) } {
        drawings.size <= written.size
          and drawings == written[..drawings.size]
          and input.rest == written[drawings.size..].flat_map(drawing_bytes)
      }
    }

    drawings.push(read_drawing(edit input, canvas, colors))
  }

  drawings
}

fn read_drawing(edit input: Cursor, canvas: Canvas, colors: Palette) -> Drawing {
  claim if succeeds {
    old input.rest == drawing_bytes(result) + input.rest and result.is_whole(canvas, colors)
  }

  claim every written: Drawing {
    if written.is_whole(canvas, colors) and (old input.rest).starts_with(drawing_bytes(written)) {
      succeeds and result == written
    }
  }

  var drawing = Drawing.new(read_name(edit input), canvas)
  while not drawing.is_complete() {
    invariant old input.rest == drawing_bytes(drawing) + input.rest
    invariant drawing.canvas == canvas
      and every run in drawing.runs { run.number <= colors.entries.size }
    invariant every written: Drawing {
      if written.is_whole(canvas, colors) and (old input.rest).starts_with(drawing_bytes(written)) {
        done = drawing.runs.size
        drawing.name == written.name
          and done <= written.runs.size
          and drawing.runs == written.runs[..done]
          and input.rest.starts_with(written.runs[done..].flat_map(run_bytes))
      }
    }

    read_run(edit input, edit drawing, colors)
  }

  drawing
}

fn read_run(edit input: Cursor, edit drawing: Drawing, colors: Palette) {
  claim drawing.name == old drawing.name and drawing.canvas == old drawing.canvas
  claim if succeeds {
    drawing.runs.last() is some(run)
      and drawing.runs == old drawing.runs + [run]
      and old input.rest == run_bytes(run) + input.rest
      and run.number <= colors.entries.size
  }

  claim every written: Drawing {
    if written.is_whole(drawing.canvas, colors)
        and (old drawing.runs).is_prefix_of(written.runs)
        and written.runs.get(old drawing.runs.size) is some(run)
        and (old input.rest).starts_with(run_bytes(run)) {
      succeeds and drawing.runs == old drawing.runs + [run]
    }
  }

  offset = input.position()
  length = read_length(edit input, "a run's length")
  number = input.le16()
  if number > colors.entries.size {
    fail malformed(offset, "a run has the number {number}, which isn't in the palette")
  }

  if not drawing.add_run(length, number) {
    fail malformed(offset, "a run goes past the end of its row")
  }
}
