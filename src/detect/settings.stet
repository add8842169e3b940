// Reads `name=value` and `name: value` settings. All that decides where one ends is in this file.
import ./sentences
import ./spans { blanks, name_bytes, Span }
import ./words

// Indentation, comment marks, quoted mail and the like.
const before_name = ascii_set(" \t>#$-*\"'")

const ends_of_setting = ascii_set(",;\"'`")

// The value after an `=` or a `:` that ends at `sign_end`. It ends at its closing quote, or else as
// `line_value` or `inline_value` says. A connection string's password also stops at the next of
// `breaks`, which come from `find_breaks`.
pub fn value_after(whole: [u8], name: Span, sign_end: Size, breaks: [Size]) -> Span? {
  text = if is_password(whole, name) { up_to_break(whole, sign_end, breaks) } else { whole }
  ends_bold = text[sign_end..].starts_with("**") and text.get(sign_end + 2)?.is_space() == true
  start = text.skip(if ends_bold { sign_end + 2 } else { sign_end }, blanks)

  // A reference is no value, so the search goes on inside it, where there may be a default.
  quoted = spans.quoted_at(text, start)
  if words.starts_reference(text[(quoted?.start else start)..]) { return none }
  if quoted is not none { return quoted }

  has_colon = text[sign_end - 1] == ':'
  line_end = text.skip(start, ascii_set("|>-"))  // These begin a block in YAML.
  if has_colon and text.get(line_end) is some('\r' | '\n') {
    return value_on_next_line(text, line_end)
  }

  value = if starts_line(text, name) {
    line_value(text, sign_end, start, has_colon)
  } else {
    inline_value(text, name, start)
  }

  is_parser_error = text[..name.end].ends_with_no_case_ascii("unexpected token")
  if has_colon and (is_parser_error or words.is_ordinary(value.of(text))) { none } else { value }
}

// The text without the settings that follow this one, unless its value is in quotes.
fn up_to_break(text: [u8], sign_end: Size, breaks: [Size]) -> [u8] {
  if spans.quoted_at(text, text.skip(sign_end, blanks)) is not none { return text }
  text.first_items(breaks.get(breaks.partition_point(at => at < sign_end)) else text.size)
}

// A line with a `:` or an `=` is the next setting, and not this one's value.
fn value_on_next_line(text: [u8], line_end: Size) -> Span? {
  line = spans.rest_of_line(text, text.skip(line_end, spans.spaces))
  is_one_word = line.of(text).find_in(ascii_set(" \t:=")) is none
  if not is_one_word or not sentences.looks_like_password(line.of(text)) { return none }
  spans.quoted_at(text, line.start) else line
}

fn line_value(text: [u8], sign_end: Size, start: Size, has_colon: Bool) -> Span {
  // A setting that has a line to itself may have spaces in its value. After a colon, though, what
  // follows a likely password is more often a remark.
  word = spans.word_at(text, start).trim_end(text, ends_of_setting)
  is_remarked_on = has_colon and sentences.looks_like_password(word.of(text))
  if start == sign_end or is_remarked_on { word } else { up_to_comment(text, start) }
}

// The rest of the line, without its comment.
pub fn up_to_comment(text: [u8], start: Size) -> Span {
  var line = spans.rest_of_line(text, start)
  for comment in [" #", "\t#", " ;", " //"] {
    if line.of(text).find_bytes(comment) is some(size) { line = Span { start, end: start + size } }
  }

  line.trim_end(text, blanks).trim_end(text, ends_of_setting)
}

// A value in the middle of a line. In a list of pairs, it ends as the pair before it did.
fn inline_value(text: [u8], name: Span, start: Size) -> Span {
  stops = match text[..name.start].last() {
    some(';') => ascii_set(";\"\r\n")
    some('?' | '&') => ascii_set("&\" \t\r\n")
    else => ascii_set("\" \t\r\n")
  }

  spans.until(text, start, stops).trim_end(text, spans.punctuation)
}

pub fn starts_line(text: [u8], name: Span) -> Bool {
  trimmed = text[..name.start].trim_end_chars(before_name)
  before = trimmed.strip_suffix("export") else trimmed
  before.is_empty() or before.ends_with("\n")
}

const separators: List<u8> = [';', ',', '&']

// These tell `Password=tiger;Server=db` from a password such as `k3;Zq=9vX`. Each is the last word
// of a setting's name, as in `User Id` and `Data Source`.
const known_names = words.word_set(
  "accountname address applicationname catalog charset database databasename datasource db dbname "
    + "driver dsn encrypt endpoint host hostname id info mode multipleactiveresultsets name "
    + "pooling port provider security server size source ssl sslmode timeout trusted_connection "
    + "trustservercertificate uid user userid username"
)

const password_names: List<Text> = ["password", "passwd", "pwd", "accountkey", "sharedaccesskey"]

// Whether the name is set with a plain `=`, and is one that connection strings give their password.
pub fn is_password(text: [u8], name: Span) -> Bool {
  sign = text.skip(name.end, blanks)
  text.get(sign) == some('=')
    and text.get(sign + 1) is not some('>' | '=')
    and password_names.any(known => name.of(text).equals_no_case_ascii(known))
}

// Whether `rest` starts with a name, which may have several words, and an `=`.
pub fn starts_setting(rest: [u8]) -> Bool {
  var at = rest.skip(0, blanks)
  if rest.get(at)?.is_letter() != true { return false }
  while rest.get(at) is some(byte) and (name_bytes.has(byte) or blanks.has(byte)) { at += 1 }

  rest.get(at) == some('=')
}

// Each place where one of a connection string's settings gives way to the next, or where the string
// is closed, in order.
pub fn find_breaks(text: [u8]) -> List<Size> {
  var breaks = List<Size>(), start: Size = 0
  for line in text.split('\n') {
    used = separators.filter(separator => is_connection_string(line, separator))
    if not used.is_empty() {
      for at, byte in line {
        if used.has(byte) and starts_setting(line[at + 1..]) or closes_string(line[at..]) {
          breaks.push(start + at)
        }
      }
    }

    start += line.size + 1
  }

  breaks
}

fn is_connection_string(line: [u8], separator: u8) -> Bool {
  (first, some(rest)) = line.cut(separator) else return false
  is_known(first.cut_last('=')) or rest.split(separator).any(part => is_known(part.cut('=')))
}

fn is_known(setting: ([u8], [u8]?)) -> Bool {
  name = setting.0.trim_end()
  last_word = name[name.trim_end_chars(name_bytes).size..]
  setting.1 is not none and known_names.has(last_word.utf8_lossy().lower_ascii())
}

// As in `connect('…', 5)` or `<url>…</url>`.
fn closes_string(rest: [u8]) -> Bool { rest is ['<', '/', ..] | ['\'' | '`', ' ' | ',' | ')', ..] }
