import ./samples { random_shot }
import ./sketch

const sample_sketch = """
  size 3 2
  ink   # #010203 #040506 k
  paint h #0a0b0c #0d0e0f h
  drawing A
  .##
  hhh
  """

// The sample's bytes without their checksum, worked out by hand from FORMAT.md.
const sample: List<u8> = concat([
  "PNTSHOT",
  [1, 3, 0, 2, 0, 2, 0],
  [1, 'k', 0, 1, 2, 3, 4, 5, 6],         // from byte 14
  [1, 'h', 1, 10, 11, 12, 13, 14, 15],   // from byte 23
  [1, 'A'],                              // from byte 32
  [1, 0, 0, 0, 2, 0, 1, 0, 3, 0, 2, 0],  // from byte 34
])

fn sealed(contents: [u8]) -> List<u8> { concat([contents, crc.crc32(0, contents).le_bytes()]) }

test "a shot is written and read as the bytes that were worked out by hand" {
  shot = sketch.parse(sample_sketch)
  expect encode(shot) == sealed(sample)
  expect decode(sealed(sample)) == shot
}

test "decoding undoes encoding" (seed: u64) {
  shot = random_shot(seed)
  expect decode(encode(shot)) == shot
}

test "a file that's cut short anywhere is refused" {
  file = sealed(sample)
  for size in 0..7 { expect decode(file[..size]) fails :not_a_shot }
  for size in 7..file.size { expect decode(file[..size]) fails :damaged }
}

test "a file with any one bit flipped is refused" {
  var file = sealed(sample)
  index = each(0..50)
  file[index] ^= u8(1) << each(0..8)
  if index < 7 {
    expect decode(file) fails :not_a_shot
  } else if index == 7 {
    expect decode(file) fails :other_version(_)
  } else {
    expect decode(file) fails :damaged
  }
}

fn refusal_with(index: Int, byte: u8) -> Text {
  var contents = copy sample
  contents[index] = byte
  _ = decode(sealed(contents)) catch e { return "{e}" }
  "no refusal"
}

test "a file that was written wrongly is refused, with the place and the reason" {
  expect refusal_with(7, 2) == "the format's version is 2, and only 1 can be read"
  expect refusal_with(8, 0) == "at byte 8, the width is 0"
  expect refusal_with(10, 0) == "at byte 10, the height is 0"
  expect refusal_with(10, 3) == "at byte 46, the data ends too soon"
  expect refusal_with(15, 0xff) == "at byte 14, a name isn't UTF-8"
  expect refusal_with(15, '\n')
    == "at byte 14, a name is empty, or has a control character or a space at its end"
  expect refusal_with(16, 2) == "at byte 16, an entry is neither ink nor paint"
  expect refusal_with(24, 'k') == "at byte 23, two palette entries have the same name"
  expect refusal_with(34, 0) == "at byte 34, a run's length is 0"
  expect refusal_with(36, 3) == "at byte 34, a run has the number 3, which isn't in the palette"
  expect refusal_with(38, 3) == "at byte 38, a run goes past the end of its row"
}

// The checksum is made right, so that the changes reach the code behind it.
test "whatever is accepted is written back byte for byte" (seed: u64, changes: List<(u16, u8)>) {
  var contents = encode(random_shot(seed))
  contents.truncate(contents.size - 4)
  for (position, byte) in changes { contents[Int(position) % contents.size] = byte }
  file = sealed(contents)
  shot = decode(file) catch _ { return }
  expect encode(shot) == file
}
