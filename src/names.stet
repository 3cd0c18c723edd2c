// Which names a person or a truck may be given, and which count as the same.
import unicode

// What's left of a truck's or a person's name to tell it by. Case, spacing and characters that
// don't show make no difference.
pub fn as_read(name: Str) -> Text {
  var shown = ""
  for char in unicode.nfkc(name).chars {
    if not draws_nothing(char) { shown.push_char(char) }
  }

  unicode.name_key(shown)
}

fn draws_nothing(char: Char) -> Bool {
  char.is_space()
    or unicode.is_default_ignorable(char)
    or unicode.category(char) is :control | :format
    or other_blanks.has(char)
}

// Unicode has no property for these. README.md lists them.
const other_blanks = [
  '\u{2800}',   // the blank Braille cell
  '\u{2D7F}',   // Tifinagh's consonant joiner
  '\u{303F}',   // the ideographic half fill space
  '\u{FFFC}',   // what stands in for an embedded object
  '\u{1107F}',  // Brahmi's number joiner
  '\u{13441}',  // the Egyptian full blank
  '\u{13442}',  // the Egyptian half blank
  '\u{16FE4}',  // Khitan's filler
  '\u{1BC9D}',  // Duployan's thick letter selector
  '\u{1D159}',  // music's null notehead
]

// Says why no person or truck may be given this name, or returns none if they may. It isn't part of
// a name's type, since those that an earlier release saved stay as they are.
pub fn flaw_in(name: Str) -> Literal? {
  for char in name.chars {
    if unicode.category(char) is :control {
      return "A name can't have a control character. Type it again, without pasting."
    }

    if turns_text(char) {
      return "A name can't have a character that changes the direction of text. Type it again, without pasting."
    }
  }

  if as_read(name).is_empty() { "Enter a name with something in it that shows." } else { none }
}

// Unicode's Bidi_Control. Even the three marks can make the words or digits after them change
// places.
fn turns_text(char: Char) -> Bool {
  char is '\u{61C}' | '\u{200E}' | '\u{200F}' | '\u{202A}'..='\u{202E}' | '\u{2066}'..='\u{2069}'
}
