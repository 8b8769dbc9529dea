// Prints the names that a form gives to its screens and actions. An action often holds a sample
// answer, so a name can be any text at all.

import unicode

// Returns a name as it is, or in quotes if it could be misread in a report.
pub fn shown(name: Str) -> Text {
  if is_plain(name) { copy name } else { quoted(name) }
}

// Returns a name as a Rust string, with an escape for each character that can't be seen.
pub fn quoted(name: Str) -> Text { "\"{name.char_list().map(escaped).join("")}\"" }

// All of the name can be seen, and no part of it looks like the report's own punctuation.
fn is_plain(name: Str) -> Bool {
  not name.is_empty()
    and name.char_list().all(is_visible)
    and name == name.trim()
    and not name.starts_with("\"")
    and not ["  ", "->", ", "].any(separator => name.contains(separator))
}

// Unicode counts some invisible letters and marks as printable, such as the variation selectors.
fn is_visible(char: Char) -> Bool {
  unicode.is_printable(char) and not unicode.is_default_ignorable(char)
}

fn escaped(char: Char) -> Text {
  match char {
    '\n' => `\n`
    '\r' => `\r`
    '\t' => `\t`
    '"' | '\\' => "\\{char}"
    else => if is_visible(char) { "{char}" } else { "\\u\{{Int(char).hex(1)}}" }
  }
}
