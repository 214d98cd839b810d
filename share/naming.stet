// How the names of people, products, vans and shops are compared.
import unicode

// The name as someone would read it, with nothing invisible and one space between its words.
pub fn as_read(name: Str) -> Text {
  var visible = ""
  for c in name.chars {
    if is_space(c) { visible.push(' ') } else if not is_invisible(c) { visible.push_char(c) }
  }

  unicode.words(visible).join(" ")
}

// Unicode files the blank of Braille under symbols.
fn is_space(c: Char) -> Bool { c.is_space() or c == '\u{2800}' }

// The last few mark an annotation or an embedded object, and a browser draws nothing for them.
fn is_invisible(c: Char) -> Bool {
  unicode.is_default_ignorable(c) or unicode.category(c) is :control or c is '\u{fff9}'..='\u{fffc}'
}

// Two names clash if they have the same key.
pub fn key(name: Str) -> Text { unicode.name_key(as_read(name)) }

// Whether this is the name that something had already, apart from its case and the spaces around
// it. Earlier releases saved names that clash, and those may be kept.
pub fn is_kept(was: Text?, name: Str) -> Bool {
  was is some(earlier) and unicode.name_key(earlier) == unicode.name_key(name)
}
