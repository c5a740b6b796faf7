// Names as people type them, and when two of them are the same name.
import unicode

pub type Name = Text where is_name(it), "must be 1 to 100 characters on one line, and not blank"

fn is_name(text: Str) -> Bool {
  text.char_count() <= 100
    and text.chars.all(c => Int(c) >= 0x20 and Int(c) != 0x7f)
    and text.chars.any(c => not c.is_space() and not unicode.is_default_ignorable(c))
}

// The name as it's stored and shown, with single spaces between its words.
pub fn tidy(name: Str) -> Text {
  unicode.split_where(name, c => c.is_space()).filter(word => not word.is_empty()).join(" ")
}

// Names that differ only in case, spacing or how an accent was typed have the same key.
pub fn key(name: Str) -> Text { unicode.name_key(tidy(name)) }

expect tidy("  Aunt \u{a0} Rose ") == "Aunt Rose"
expect key("aunt  ROSE") == key("Aunt Rose")
expect key("Zoe\u{308}") == key("Zoë") and key("Zoe") != key("Zoë")
expect Name.of(each("", "  ", "\u{200b}", "a\nb", "a\u{0}")) is none
expect Name.of("é".repeat(100)) is not none and Name.of("e".repeat(101)) is none
