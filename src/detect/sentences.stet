// Tells "the password is hunter2" from "the password is wrong".
import ./spans { blanks, punctuation, Span }
import ./words

// How far past its label a password is looked for, as in "password for the old FTP user is …".
const max_words_between = 6

const links: List<Text> = ["is", "was", "to", "now", "-"]

// The secret that a sentence gives for the label that ends at `from`.
pub fn value_after(text: [u8], from: Size) -> Span? {
  var at = from
  for between in 0..=max_words_between {
    word = spans.word_at(text, text.skip(at, blanks))
    link = word.trim_end(text, ":").of(text)
    if link.is_empty() or link.last() is some('.' | '!' | '?' | ',') or link.size > 64 {
      return none
    }

    at = word.end
    if not word.of(text).ends_with(":") and not links.any(known => link == known.bytes) { continue }
    is_adjacent = between == 0 and (link == "is".bytes or link == "was".bytes)
    if value_at(text, text.skip(at, blanks), is_adjacent) is some(value) { return value }
  }

  none
}

// A short word or one of plain letters only counts straight after "password is", and the second
// only where the clause ends.
fn value_at(text: [u8], start: Size, is_adjacent: Bool) -> Span? {
  if spans.quoted_at(text, start) is some(quoted) { return quoted }
  word = spans.word_at(text, start).trim_end(text, punctuation)
  if looks_like_password(word.of(text)) and (is_adjacent or word.of(text).size >= 5) { return word }

  ends_clause = text.get(word.end) is none | some('\r' | '\n' | '.' | ',' | ')')
  is_plain = word.of(text).all(byte => byte.is_letter())
  if is_adjacent and ends_clause and is_plain and not words.is_ordinary(word.of(text)) {
    word
  } else {
    none
  }
}

// It has a digit or a symbol, and isn't an address.
pub fn looks_like_password(word: [u8]) -> Bool {
  is_address = word.contains("://") or (word.cut('@').1 is some(host) and host.has('.'))
  not is_address and word.any(byte => byte.is_digit() or "#$%&*+=@^".has(byte))
}
