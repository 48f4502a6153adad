// The bytes of a shot file, as FORMAT.md gives them. The claims in shot_file.stet hold the writer
// and the reader to this, so it mustn't call their helpers.
import crc
import ./palette { Color, Entry }
import ./shot { Drawing, Run, Shot }

pub spec fn two_bytes(number: Int) -> List<u8> { [u8.wrap(number), u8.wrap(number >> 8)] }

pub spec fn name_bytes(name: Str) -> List<u8> { [u8.wrap(name.size)] + name.bytes }

pub spec fn color_bytes(color: Color) -> List<u8> { [color.red, color.green, color.blue] }

pub spec fn entry_bytes(entry: Entry) -> List<u8> {
  kind: u8 = if entry.kind == :ink { 0 } else { 1 }
  name_bytes(entry.name) + [kind] + color_bytes(entry.day) + color_bytes(entry.night)
}

pub spec fn palette_bytes(entries: [Entry]) -> List<u8> {
  two_bytes(entries.size) + entries.flat_map(entry_bytes)
}

pub spec fn run_bytes(run: Run) -> List<u8> {
  two_bytes(run.right - run.left) + two_bytes(run.number)
}

pub spec fn drawing_bytes(drawing: Drawing) -> List<u8> {
  name_bytes(drawing.name) + drawing.runs.flat_map(run_bytes)
}

// All of the file but its checksum.
pub spec fn contents_bytes(shot: Shot) -> List<u8> {
  "PNTSHOT".bytes
    + [1]
    + two_bytes(shot.canvas.width)
    + two_bytes(shot.canvas.height)
    + palette_bytes(shot.palette.entries)
    + shot.drawings.flat_map(drawing_bytes)
}

pub spec fn is_file_of(file: [u8], shot: Shot) -> Bool {
  size = file.size - 4
  size >= 0
    and file[..size] == contents_bytes(shot)
    and file.le32(size) == crc.crc32_of(0, file[..size])
}
