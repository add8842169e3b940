// What the detectors share: positions in a text, and ways to find where a value ends. Every span
// begins and ends beside an ASCII character or a quote, so it never splits a character.

pub data Span { start: Size, end: Size } where start <= end

pub const blanks = ascii_set(" \t")
pub const spaces = ascii_set(" \t\r\n")
pub const punctuation = ascii_set(",;\"'`.)}")
pub const ends_of_url = ascii_set(" \t\r\n\"'`<>")
const line_breaks = ascii_set("\r\n")

pub const name_bytes =
  ascii_set_where(byte => byte.is_letter() or byte.is_digit() or byte is '_' | '-' | '.')

pub fn Span.of(self, text: [u8]) -> [u8] { text[@start..@end] }

pub fn Span.overlaps_any(self, others: [Span]) -> Bool {
  others.any(other => other.start < @end and @start < other.end)
}

pub fn Span.trim_end(self, text: [u8], unwanted: AsciiSet) -> Span {
  Span { start: @start, end: @start + @of(text).trim_end_chars(unwanted).size }
}

// From `start` up to the first of `stops`, or the end of the text.
pub fn until(text: [u8], start: Size, stops: AsciiSet) -> Span {
  Span { start, end: start + text[start..].find_in_or_end(stops) }
}

pub fn word_at(text: [u8], start: Size) -> Span { until(text, start, spaces) }

// A value that's in quotes or is one word, without what ends the sentence or the command around it.
pub fn argument_at(text: [u8], start: Size) -> Span {
  quoted_at(text, start) else word_at(text, start).trim_end(text, punctuation)
}

pub fn rest_of_line(text: [u8], start: Size) -> Span {
  until(text, start, line_breaks).trim_end(text, blanks)
}

// The first run of `members` at or after `from`.
pub fn next_run(text: [u8], from: Size, members: AsciiSet) -> Span? {
  start = from + (try text[from..].find_in(members))
  Span { start, end: text.skip(start, members) }
}

// The first pair is how JSON looks inside a JSON string.
const quotes: List<(Text, Text)> = [
  (`\"`, `\"`),
  (`"`, `"`),
  ("'", "'"),
  ("`", "`"),
  ("“", "”"),
  ("‘", "’"),
]

// What's inside the quotes that open at `at`. If they aren't closed, that's the rest of the line.
pub fn quoted_at(text: [u8], at: Size) -> Span? {
  (opener, closer) = try quotes.first_where(((opener, _)) => text[at..].starts_with(opener))
  start = at + opener.size
  var end = start
  while end < text.size and not line_breaks.has(text[end]) {
    if text[end..].starts_with(closer) {
      // SQL and YAML escape a quote by doubling it.
      if not text[end + closer.size..].starts_with(closer) { break }
      end += 2 * closer.size
    } else if text[end..].starts_with(opener) {
      break
    } else if text[end] == '\\' and text.get(end + 1) is some('\\' | '"' | '\'') {
      end += 2
    } else {
      end += 1
    }
  }

  Span { start, end }
}
