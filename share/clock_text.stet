// Times as people read and type them.
import ./scoring { RunTime }

// Writes hundredths of a second as "1:05.30".
pub fn write(time: Int) -> Text {
  claim if time >= 0 { as_understood(result.bytes) == some(time) }

  "{time / 6_000}:{(time / 100 % 60).zero_pad(2)}.{(time % 100).zero_pad(2)}"
}

// The time that a person takes "M:SS.HH" to mean.
pub spec fn as_understood(words: [u8]) -> Int? {
  (colon, point) = (words.size - 6, words.size - 3)
  if colon < 1 or words[colon] != ':' or words[point] != '.' { return none }
  minutes = try parsed_int(words[..colon])
  seconds = try parsed_int(words[colon + 1..point])
  hundredths = try parsed_int(words[point + 1..])
  if seconds < 60 { (minutes * 60 + seconds) * 100 + hundredths } else { none }
}

// Reads "1:05.30", or just seconds, as in "65.3". A phone's keypad may have a comma for the point.
pub fn read(typed: Str) -> RunTime? {
  text = typed.trim().replace(",", ".")
  (whole, fraction) = text.cut('.')
  seconds = try read_seconds(whole)
  hundredths = try read_hundredths(fraction else "0")
  RunTime.of(seconds * 100 + hundredths)
}

fn read_seconds(text: Str) -> u32? {
  (minutes, some(seconds)) = text.cut(':') else return try read_number(text)

  // "1:5" might have been meant as 1:05 or as 1:50.
  within_minute = try read_number(seconds)
  if seconds.size != 2 or within_minute >= 60 { return none }
  u32(try read_number(minutes)) * 60 + within_minute
}

fn read_hundredths(text: Str) -> u32? {
  digits = u32(try read_number(text))
  match text.size {
    1 => digits * 10
    2 => digits
    else => none
  }
}

fn read_number(text: Str) -> u16? { u16.of(try text.parse_digits(10)) }
