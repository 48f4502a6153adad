const gray = Color { red: 128, green: 128, blue: 128 }

fn gray_entry(take name: Name, kind: Kind) -> Entry { Entry { name, kind, day: gray, night: gray } }

test "entries count from 1, even if their colors are the same" {
  var palette = Palette.new()
  expect palette.add(gray_entry("line", :ink)) == 1
  expect palette.add(gray_entry("hair", :paint)) == 2
  expect [u16(0), 1, 2, 3].map(number => palette.is_ink(number)) == [false, true, false, false]
  expect [u16(0), 1, 2, 3].map(number => palette.is_paint(number)) == [false, false, true, false]
}

test "a name can't be used twice" {
  var palette = Palette.new()
  _ = palette.add(gray_entry("hair", :paint))
  expect palette.add(gray_entry("hair", :ink)) fails :repeated_name
}

test "a palette is full when it runs out of numbers" {
  var palette = Palette.new()
  for number in 1..=65_535 { expect palette.add(gray_entry("{number}", :paint)) == number }
  expect palette.add(gray_entry("one more", :paint)) fails :full
}

expect Name.of("髪の影") is not none
expect Name.of(each("", " hair", "hair\nskin", "hair\tskin", "a\u{1b}[2J")) is none
expect "{Color { red: 255, green: 8, blue: 0 }}" == "#ff0800"
expect gray.looks_like(Color { red: 136, green: 120, blue: 128 })
expect not gray.looks_like(Color { red: 128, green: 128, blue: each(119, 137) })
