import ./samples { pixel_rows, random_shot }

const sample = """
  size 4 2
  ink   # #101010 #080810 line
  paint a #c08040 #403060 hair shadow

  drawing A 1
  .##a
  aaaa

  """

fn text_of(shot: Shot) -> Text {
  var text = List<u8>()
  write(shot, piece => text.extend(piece))
  text.utf8_lossy()
}

test "a sketch is read, and written the same way" {
  shot = parse(sample)
  expect shot.palette.entries[1] == Entry {
    name: "hair shadow",
    kind: :paint,
    day: Color { red: 0xc0, green: 0x80, blue: 0x40 },
    night: Color { red: 0x40, green: 0x30, blue: 0x60 },
  }

  expect shot.drawings[0].name == "A 1"
  expect pixel_rows(shot.drawings[0]) == [[0, 1, 1, 2], [2, 2, 2, 2]]
  expect text_of(shot) == sample
  expect parse(sample.replace("\n", "\r\n")) == shot
}

test "any shot's pixels survive being written as text" (seed: u64) {
  shot = random_shot(seed)
  again = parse(text_of(shot))
  expect again.palette == shot.palette
  expect again.drawings.map(each => pixel_rows(each)) == shot.drawings.map(each => pixel_rows(each))
}

test "every palette number has a symbol of its own" {
  symbols = List.filled_by(65_536, number => symbol_for(u16(number)))
  expect Set.of(symbols).size == 65_536
  expect not symbols.any(symbol => symbol.is_unsafe_to_print())
}

fn mistake_with(from: Str, to: Str) -> Text {
  _ = parse(sample.replace(from, to)) catch e { return "{e}" }
  "no mistake"
}

test "a mistake is reported with its line" {
  expect mistake_with("size 4", each("size 0", "size 65536", "width 4"))
    == "line 1: expected `size WIDTH HEIGHT`, each from 1 to 65535"
  expect mistake_with("#080810", "#0808") == "line 2: expected `ink SYMBOL #DAY #NIGHT NAME`"
  expect mistake_with("paint a", "paint .") == "line 3: the symbol . is already in use"
  expect mistake_with("hair shadow", "line") == "line 3: two palette entries have the same name"
  expect mistake_with("drawing A 1", "drawing") == "line 5: expected `drawing NAME`"
  expect mistake_with(".##a", ".##") == "line 6: expected a row of 4 symbols"
  expect mistake_with(".##a", ".##b") == "line 6: a symbol isn't in the palette"
  expect mistake_with("aaaa\n", "") == "line 6: the drawing needs 2 rows"
  expect mistake_with("aaaa\n", "aaaa\naaaa") == "line 8: expected `ink`, `paint` or `drawing`"
}

test "a full-width space isn't a symbol, since a row of them would be skipped as blank" {
  text = "size 2 2\npaint \u{3000} #000000 #000000 sky\ndrawing A\n\u{3000}\u{3000}\n..\n"
  expect parse(text) fails Mistake { line: 2, .. }
}

test "any character that's taken as a symbol can make up a row" {
  for code in 0..=0xffff {
    symbol = Char.of(u32(code)) else continue
    header = "size 2 1\npaint {symbol} #000000 #000000 sky\n"
    _ = parse(header) catch _ { continue }
    expect pixel_rows(parse("{header}drawing A\n{symbol}{symbol}\n").drawings[0]) == [[1, 1]]
  }
}

test "letters, punctuation and ideographs are symbols" {
  symbol = each("a", "#", "-", "é", "髪", "\u{20000}")
  shot = parse("size 1 1\npaint {symbol} #000000 #000000 sky\ndrawing A\n{symbol}")
  expect pixel_rows(shot.drawings[0]) == [[1]]
}
