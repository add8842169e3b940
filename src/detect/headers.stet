// Reads the value of an `Authorization` header, once commands.stet has found its name.
import ./sentences
import ./spans { ends_of_url, Span }

const schemes: List<Text> = ["Basic", "Bearer"]
const quote_marks = ascii_set("\"'")
const after_header = ascii_set(" \t\"':=>")

fn scheme_named(word: [u8]) -> read Text? {
  schemes.first_where(known => word.trim_chars(quote_marks).equals_no_case_ascii(known))
}

pub fn is_scheme(word: [u8]) -> Bool { scheme_named(word) is not none }

// The credential that starts at `word`, if the word before it is a scheme.
pub fn credential(text: [u8], word: Span, previous: [u8]) -> Span? {
  scheme = previous.trim_chars(quote_marks)
  spelling = try scheme_named(scheme)
  value = spans.until(text, word.start, ends_of_url).trim_end(text, spans.punctuation)
  if scheme == spelling.bytes { return value }

  // Spelled another way it's also an everyday word, so it has to come straight after the header's
  // name, and not as in "the authorization bearer token expired".
  scheme_end = text[..word.start].trim_end_chars(ascii_set(" \t\r\n\"'")).size
  before = text[..scheme_end - scheme.size]
  if not before.trim_end_chars(after_header).ends_with_no_case_ascii("authorization") {
    return none
  }

  has_sign = before.trim_end_chars(spans.blanks).last() is some(byte) and after_header.has(byte)
  if has_sign or sentences.looks_like_password(value.of(text)) { value } else { none }
}
