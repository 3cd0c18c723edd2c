// A rodeo is one knockout, held on one day with two trucks.
import time
import unicode
import ../share/bracket { Place, max_drivers }
import ../share/heat { Truck }

// A form shows the message that follows each `where`.
pub type RodeoName = Text
  where not it.is_blank() and it.char_count() <= 80, "Enter a name of up to 80 characters."

pub type TruckName = Text
  where not it.is_blank() and it.char_count() <= 40, "Name the truck, in up to 40 characters."

// What's left of a truck's or a person's name to tell it by. Case, spacing and characters that
// don't show make no difference.
pub fn as_read(name: Str) -> Text {
  var shown = ""
  for char in unicode.nfkc(name).chars {
    if not draws_nothing(char) { shown.push_char(char) }
  }

  unicode.name_key(shown)
}

fn draws_nothing(char: Char) -> Bool {
  char.is_space()
    or unicode.is_default_ignorable(char)
    or unicode.category(char) is :control | :format
    or other_blanks.has(char)
}

// Unicode has no property for these. README.md lists them.
const other_blanks = [
  '\u{2800}',   // the blank Braille cell
  '\u{2D7F}',   // Tifinagh's consonant joiner
  '\u{303F}',   // the ideographic half fill space
  '\u{FFFC}',   // what stands in for an embedded object
  '\u{1107F}',  // Brahmi's number joiner
  '\u{13441}',  // the Egyptian full blank
  '\u{13442}',  // the Egyptian half blank
  '\u{16FE4}',  // Khitan's filler
  '\u{1BC9D}',  // Duployan's thick letter selector
  '\u{1D159}',  // music's null notehead
]

// Says why no person or truck may be given this name, or returns none if they may. It isn't part of
// a name's type, since those that an earlier release saved stay as they are.
pub fn flaw_in(name: Str) -> Literal? {
  for char in name.chars {
    if unicode.category(char) is :control {
      return "A name can't have a control character. Type it again, without pasting."
    }

    if turns_text(char) {
      return "A name can't have a character that changes the direction of text. Type it again, without pasting."
    }
  }

  if as_read(name).is_empty() { "Enter a name with something in it that shows." } else { none }
}

// Unicode's Bidi_Control. Even the three marks can make the words or digits after them change
// places.
fn turns_text(char: Char) -> Bool {
  char is '\u{61C}' | '\u{200E}' | '\u{200F}' | '\u{202A}'..='\u{202E}' | '\u{2066}'..='\u{2069}'
}

pub data Details { name: RodeoName, day: time.Date, truck_a: TruckName, truck_b: TruckName }

pub fn Details.truck_name(self, truck: Truck) -> TruckName {
  if truck is :a { @truck_a } else { @truck_b }
}

// An edit that renamed one truck or both, once a run had been entered.
pub data Renaming { at: Moment, by_id: Text, from: Details, to: Details }

// The drivers' ids, with the top seed first. Nobody is in a rodeo twice.
pub type Lineup = List<Text>
  where it.size <= max_drivers and it.all(id => it.count(other => other == id) == 1)

pub data Rodeo {
  details: Details,
  lineup: Lineup = [],
  is_drawn: Bool = false,
  renamings: List<Renaming> = [],
} where not is_drawn or lineup.size >= 2

// The driver whom the draw puts in this place of the bracket.
pub fn Rodeo.starter(self, place: Place) -> Text? {
  claim result
    == if bracket.starter(@lineup.size, place) is some(seed) { @lineup.get(seed - 1) } else { none }

  seed = try bracket.starter(@lineup.size, place)
  @lineup[seed - 1]
}
