// Every character that a name may have but that doesn't show: those that Unicode says to ignore,
// and the upper control codes, apart from the one that's a space.
pub fn invisible_chars() -> List<Char> {
  List.filled_by(0xe1000, code => code).filter_map(code => {
    c = try Char.of(u32(code))
    if unicode.is_default_ignorable(c) or (0x80 <= code <= 0x9f and code != 0x85) {
      c
    } else {
      none
    }
  })
}

const invisibles = invisible_chars()

fn with_char(name: Str, at: Size, c: Char) -> Text {
  var chars = name.char_list()
  chars.insert(at % (chars.size + 1), c)
  chars.map(each => "{each}").join("")
}

test "no invisible character makes another name, wherever it's put" {
  name = "Zoe\u{308} B"
  for c in invisibles {
    for at in 0..=name.char_count() { expect key(with_char(name, at, c)) == key(name) }
    expect key("{c} Zoë {c} B {c}") == key(name)
    expect Name.of(" {c}") is none
  }
}

test "in any name, a letter counts and an invisible character doesn't" (
  name: Text,
  at: Size,
  nth: Size,
) {
  expect key(with_char(name, at, invisibles[nth % invisibles.size])) == key(name)
  expect key(with_char(name, at, 'x')) != key(name)
}

const apostrophes: List<Char> = ['\u{27}', '\u{2018}', '\u{2019}', '\u{2bc}']
const double_quotes: List<Char> = ['\u{22}', '\u{201c}', '\u{201d}', '\u{201e}']
const hyphens: List<Char> = ['\u{2d}', '\u{2010}', '\u{2011}', '\u{2012}', '\u{2013}', '\u{2014}']

// The ways to type each mark, with the plain one first.
const marks: List<List<Char>> = [apostrophes, double_quotes, hyphens]

test "in any name, an apostrophe, a double quote or a hyphen counts, and its kind doesn't" (
  name: Text,
  at: Size,
  again: Size,
) {
  for kinds in marks {
    plain = key(with_char(with_char(name, at, kinds[0]), again, kinds[0]))
    for one in kinds {
      expect key(with_char(name, at, one)) != key(name)
      for other in kinds {
        expect key(with_char(with_char(name, at, one), again, other)) == plain
      }
    }
  }
}

test "just those characters count as each mark, and no key has any but the plain one" {
  kinds = marks[each(0..marks.size)]
  plain = key("O{kinds[0]}Brien")
  for code in 0..0x20000 {
    c = Char.of(u32(code)) else continue
    found = key("O{c}Brien")
    expect (found == plain) == kinds.has(c)
    expect kinds[1..].all(other => not found.contains("{other}"))
  }
}

const spaces: List<Char> = List
  .filled_by(0x3001, code => code)
  .filter_map(code => Char.of(u32(code)))
  .filter(c => c.is_space())

test "in any name, no spaces count after a full stop, even among invisible characters" (
  before: Text,
  after: Text,
  gap: List<(Size, Size?)>,
) {
  var typed = "{before}."
  for (space, invisible) in gap {
    if invisible is some(nth) { typed.push_char(invisibles[nth % invisibles.size]) }
    typed.push_char(spaces[space % spaces.size])
  }

  expect key(typed + after) == key("{before}.{after}")
}

test "a space counts before any character that shows, and after any but a full stop" {
  for code in 0..0x20000 {
    c = Char.of(u32(code)) else continue
    if c.is_space() { continue }
    expect (key("a{c} b") == key("a{c}b")) == (c == '.')
    expect key("a {c}b") != key("a{c}b")
  }
}
