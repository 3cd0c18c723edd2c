// Each of these goes through every character of a kind, as Unicode lists them.

fn chars_with(properties: [Str]) -> List<Char> {
  var found = List<Char>()
  for property in properties {
    ranges = unicode.property_ranges(property) else panic("there's no such property")
    for range in ranges.chunks(2) {
      for code in range[0]..=range[1] { found.push(Char.of(code) else never) }
    }
  }

  found
}

// Unicode files these as symbols, letters or marks, though there's nothing in them to draw.
const blanks =
  "\u{2800}\u{2D7F}\u{303F}\u{FFFC}\u{1107F}\u{13441}\u{13442}\u{16FE4}\u{1BC9D}\u{1D159}"

fn unseen_chars() -> List<Char> {
  chars_with(["White_Space", "Default_Ignorable_Code_Point", "Control", "Format"])
    + blanks.chars.list()
}

test "no character that draws nothing tells two names apart, or makes a name" {
  for char in unseen_chars() {
    for name in ["{char}José", "Jose{char}\u{301}", "José{char}{char}"] {
      expect as_read(name) == as_read("José")
    }

    expect flaw_in("{char}") is not none
  }
}

test "no name has a control character, or one that changes the direction of text" {
  for char in chars_with(["Control", "Bidi_Control"]) {
    expect flaw_in("{char}Ed") is not none and flaw_in("Ed{char}") is not none
  }
}

test "every other letter or digit, of any script, makes a name and tells two apart" {
  set_time_limit(2m)
  unseen = Set.of(unseen_chars())
  for char in chars_with(["Letter", "Number"]) {
    if unseen.has(char) { continue }
    expect flaw_in("{char}") is none and as_read("bo{char}") != "bo"
  }
}
