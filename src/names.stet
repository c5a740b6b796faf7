// Names as people type them, and when two of them are the same name.
import unicode

pub type Name = Text where is_name(it), "must be 1 to 100 characters on one line, and not blank"

fn is_name(text: Str) -> Bool {
  text.char_count() <= 100
    and text.chars.all(c => Int(c) >= 0x20 and Int(c) != 0x7f)
    and text.chars.any(c => not c.is_space() and not is_invisible(c))
}

// Pasted text often has these, such as a zero-width space or a mark of its direction.
fn is_invisible(c: Char) -> Bool {
  unicode.is_default_ignorable(c) or (c is '\u{80}'..='\u{9f}' and not c.is_space())
}

// The name as it's stored and shown, with single spaces between its words. It keeps its invisible
// characters, which shape the letters of some scripts.
pub fn tidy(name: Str) -> Text {
  unicode.split_where(name, c => c.is_space()).filter(word => not word.is_empty()).join(" ")
}

// Names have the same key if they differ only in case, extra spaces, spaces after a full stop,
// invisible characters, or how an accent or a mark was typed. Keys are saved, so a change here
// needs a migration.
pub fn key(name: Str) -> Text {
  folded = unicode.name_key(tidy(unicode.split_where(name, c => is_invisible(c)).join("")))

  // Marks come after folding, since folding the case of ŉ makes a curly apostrophe.
  var plain = ""
  for c in folded.chars { plain.push_char(plain_mark(c)) }
  plain.replace(". ", ".")
}

// The keyboard's own apostrophe, double quote or hyphen, for one that a phone or a paste gave.
fn plain_mark(c: Char) -> Char {
  match c {
    '\u{2018}' | '\u{2019}' | '\u{2bc}' => '\''
    '\u{201c}'..='\u{201e}' => '"'
    '\u{2010}'..='\u{2014}' => '-'
    else => c
  }
}

expect tidy("  Aunt \u{a0} Rose ") == "Aunt Rose"
expect key("aunt  ROSE") == key("Aunt Rose")
expect key("Zoe\u{308}") == key("Zoë") and key("Zoe") != key("Zoë")
expect Name.of(each("", "  ", "\u{200b}", "a\nb", "a\u{0}")) is none
expect Name.of("é".repeat(100)) is not none and Name.of("e".repeat(101)) is none
