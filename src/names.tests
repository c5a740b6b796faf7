// Every character that a name may have but that doesn't show: those that Unicode says to ignore,
// and the upper control codes, apart from the one that's a space.
pub fn invisible_chars() -> List<Char> {
  List.filled_by(0xe1000, code => code).filter_map(code => {
    c = try Char.of(u32(code))
    if unicode.is_default_ignorable(c) or (0x80 <= code <= 0x9f and code != 0x85) {
      c
    } else {
      none
    }
  })
}

const invisibles = invisible_chars()

fn with_char(name: Str, at: Size, c: Char) -> Text {
  var chars = name.char_list()
  chars.insert(at % (chars.size + 1), c)
  chars.map(each => "{each}").join("")
}

test "no invisible character makes another name, wherever it's put" {
  name = "Zoe\u{308} B"
  for c in invisibles {
    for at in 0..=name.char_count() { expect key(with_char(name, at, c)) == key(name) }
    expect key("{c} Zoë {c} B {c}") == key(name)
    expect Name.of(" {c}") is none
  }
}

test "in any name, a letter counts and an invisible character doesn't" (
  name: Text,
  at: Size,
  nth: Size,
) {
  expect key(with_char(name, at, invisibles[nth % invisibles.size])) == key(name)
  expect key(with_char(name, at, 'x')) != key(name)
}

const apostrophes: List<Char> = ['\u{27}', '\u{2018}', '\u{2019}', '\u{2bc}']

test "in any name, an apostrophe counts and its kind doesn't" (name: Text, at: Size, again: Size) {
  straight = key(with_char(with_char(name, at, '\''), again, '\''))
  for one in apostrophes {
    expect key(with_char(name, at, one)) != key(name)
    for other in apostrophes {
      expect key(with_char(with_char(name, at, one), again, other)) == straight
    }
  }
}

test "just those four characters count as an apostrophe, and no key has any but the straight one" {
  for code in 0..0x20000 {
    c = Char.of(u32(code)) else continue
    found = key("O{c}Brien")
    expect (found == key("O'Brien")) == apostrophes.has(c)
    expect apostrophes[1..].all(curly => not found.contains("{curly}"))
  }
}
