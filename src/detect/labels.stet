// Finds the values that a configuration file, a command or a sentence labels as secret.
import ./pairs
import ./sentences
import ./spans { blanks, name_bytes, Span }
import ./words

const after_name = ascii_set("\"'`]\\*")

// Indentation, comment marks, quoted mail and the like.
const before_name = ascii_set(" \t>#$-*\"'")

const ends_of_setting = ascii_set(",;\"'`")

// `inner` has the passwords of the connection strings that are among `values`.
pub data Labeled { values: List<Span>, inner: List<Span> }

pub fn find(text: [u8]) -> Labeled {
  ends = pairs.value_ends(text)
  values = find_from(text, 0, ends, is_inner: false)
  inner = values.flat_map(value => find_from(text[..value.end], value.start, ends, is_inner: true))
  Labeled { values, inner }
}

fn find_from(text: [u8], from: Size, ends: [Size], is_inner: Bool) -> List<Span> {
  var found = List<Span>(), at = from
  while spans.next_run(text, at, name_bytes) is some(name) {
    at = name.end
    sign = text.skip(name.end, blanks)
    has_sign = text.get(sign) == some('=') and text.get(sign + 1) is not some('>' | '=')
    is_setting = has_sign and pairs.is_password_name(name.of(text))
    if (is_inner and not is_setting) or not words.is_secret_label(name.of(text)) { continue }
    within = if is_setting { up_to_value_end(text, sign, ends) } else { text }
    value = value_of(within, name) else continue
    found.push(value)
    at = value.end
  }

  found
}

// The text without what follows the setting whose `=` is at `sign`, unless quotes say where it
// ends.
fn up_to_value_end(text: [u8], sign: Size, ends: [Size]) -> [u8] {
  if spans.quoted_at(text, text.skip(sign + 1, blanks)) is not none { return text }
  text.first_items(ends.get(ends.partition_point(end => end < sign)) else text.size)
}

fn value_of(text: [u8], name: Span) -> Span? {
  sign = text.skip(text.skip(name.end, after_name), blanks)
  rest = text[sign..]
  is_in_url = rest.starts_with("://") or text[..name.start].ends_with("://")
  if is_in_url or rest.starts_with("::") { return none }
  if text[..name.start].ends_with("$\{") {
    // A shell variable may have a default, or a message for when it isn't set.
    if rest.starts_with(":-") { return spans.until(text, sign + 2, ascii_set("}\r\n")) }
    if rest.starts_with(":?") { return none }
  }

  if paired_value(text, sign) is some(value) { return value }
  if ["=>", ":=", "=="].any(long_sign => rest.starts_with(long_sign)) {
    return assigned_value(text, name, sign + 2)
  }

  match try rest.first() {
    '=' | ':' => assigned_value(text, name, sign + 1)
    '>' if text[..name.start].ends_with("<") => element_value(text, sign + 1)
    ',' if is_first_argument(text, name) => spans.quoted_at(text, text.skip(sign + 1, blanks))
    else => if is_gap(text, name.end, sign) { value_after_space(text, name, sign) } else { none }
  }
}

const cdata_start = "<![CDATA["

// The text of the XML element whose opening tag ends at `from`, as far as one line has it.
fn element_value(text: [u8], from: Size) -> Span {
  opening = text.skip(from, spans.spaces)
  if not text[opening..].starts_with(cdata_start) {
    return spans.until(text, from, ascii_set("<\r\n"))
  }

  start = text.skip(opening + cdata_start.size, spans.spaces)
  var end = start
  while text.get(end) is not (none | some('\r' | '\n')) and not text[end..].starts_with("]]>") {
    end += 1
  }

  Span { start, end }.trim_end(text, blanks)
}

// Whether `start..end` sets a name apart from the next word. A quote or a bracket alone does so
// only before a short word, or each label in a long one would have all the rest of it read.
fn is_gap(text: [u8], start: Size, end: Size) -> Bool {
  if start == end { return false }
  blanks.has(text[end - 1]) or text[end..].first_items(256).find_in_or_end(spans.spaces) < 256
}

// As in `key="DbPassword" value="…"`, or `name: DB_PASSWORD` above `value: …`.
fn paired_value(text: [u8], from: Size) -> Span? {
  field = text.skip(from, spans.spaces)
  if not text[field..].starts_with("value") or text.get(field + 5) is not some('=' | ':') {
    return none
  }

  start = text.skip(field + 6, blanks)
  spans.quoted_at(text, start) else spans.word_at(text, start)
}

fn starts_line(text: [u8], name: Span) -> Bool {
  trimmed = text[..name.start].trim_end_chars(before_name)
  before = trimmed.strip_suffix("export") else trimmed
  before.is_empty() or before.ends_with("\n")
}

// As in `define('DB_PASSWORD', '…')`.
fn is_first_argument(text: [u8], name: Span) -> Bool {
  text[..name.start].trim_end_chars(ascii_set(" \"'")).ends_with("(")
}

// The value after an `=` or a `:` that ends at `sign_end`.
fn assigned_value(text: [u8], name: Span, sign_end: Size) -> Span? {
  ends_bold = text[sign_end..].starts_with("**") and text.get(sign_end + 2)?.is_space() == true
  start = text.skip(if ends_bold { sign_end + 2 } else { sign_end }, blanks)

  // A reference is no value, so the search goes on inside it, where there may be a default.
  quoted = spans.quoted_at(text, start)
  if words.starts_reference(text[(quoted?.start else start)..]) { return none }
  if quoted is not none { return quoted }

  has_colon = text[sign_end - 1] == ':'
  line_end = text.skip(start, ascii_set("|>-"))  // These begin a block in YAML.
  if has_colon and text.get(line_end) is some('\r' | '\n') {
    return value_on_next_line(text, line_end)
  }

  value = if starts_line(text, name) {
    line_value(text, sign_end, start, has_colon)
  } else {
    inline_value(text, name, start)
  }

  is_parser_error = text[..name.end].ends_with_no_case_ascii("unexpected token")
  if has_colon and (is_parser_error or words.is_ordinary(value.of(text))) { none } else { value }
}

// A line with a `:` or an `=` is the next setting, and not this one's value.
fn value_on_next_line(text: [u8], line_end: Size) -> Span? {
  line = spans.rest_of_line(text, text.skip(line_end, spans.spaces))
  is_one_word = line.of(text).find_in(ascii_set(" \t:=")) is none
  if not is_one_word or not sentences.looks_like_password(line.of(text)) { return none }
  spans.quoted_at(text, line.start) else line
}

fn line_value(text: [u8], sign_end: Size, start: Size, has_colon: Bool) -> Span {
  // A setting that has a line to itself may have spaces in its value. After a colon, though, what
  // follows a likely password is more often a remark.
  word = spans.word_at(text, start).trim_end(text, ends_of_setting)
  is_remarked_on = has_colon and sentences.looks_like_password(word.of(text))
  if start == sign_end or is_remarked_on { word } else { setting_at(text, start) }
}

// The rest of the line, without its comment.
fn setting_at(text: [u8], start: Size) -> Span {
  var line = spans.rest_of_line(text, start)
  for comment in [" #", "\t#", " ;", " //"] {
    if line.of(text).find_bytes(comment) is some(size) { line = Span { start, end: start + size } }
  }

  line.trim_end(text, blanks).trim_end(text, ends_of_setting)
}

// A value in the middle of a line. In a list of pairs, it ends as the pair before it did.
fn inline_value(text: [u8], name: Span, start: Size) -> Span {
  stops = match text[..name.start].last() {
    some(';') => ascii_set(";\"\r\n")
    some('?' | '&') => ascii_set("&\" \t\r\n")
    else => ascii_set("\" \t\r\n")
  }

  spans.until(text, start, stops).trim_end(text, spans.punctuation)
}

// As in `PASSWORD 'x'`, `--password x`, `requirepass x` on a line of its own, or a sentence.
fn value_after_space(text: [u8], name: Span, start: Size) -> Span? {
  if spans.quoted_at(text, start) is some(quoted) and text[name.end] == ' ' { return quoted }
  word = spans.word_at(text, start)
  if name.of(text).starts_with("--") {
    return if text[start] == '-' { none } else { spans.argument_at(text, start) }
  }

  if variable_value(text, name, start) is some(value) { return value }

  // In nginx, a `_pass` is an address and the line ends with a semicolon.
  is_directive = starts_line(text, name)
    and name.of(text).all(byte => byte is 'a'..='z' | '_')
    and not word.of(text).ends_with(";")
    and setting_at(text, start) == word
  if is_directive and not words.is_ordinary(word.of(text)) { return word }
  if sentences.value_after(text, start) is some(value) { return value }

  // As in "I log in with password hunter2".
  value = word.trim_end(text, spans.punctuation)
  if words.is_password_word(name.of(text)) and sentences.looks_like_password(value.of(text)) {
    value
  } else {
    none
  }
}

// What sets a variable in a Dockerfile, in Apache and in nginx.
const setters: List<Text> = ["ENV", "SetEnv", "fastcgi_param", "scgi_param", "uwsgi_param"]

// As in `ENV DB_PASSWORD x`.
fn variable_value(text: [u8], name: Span, start: Size) -> Span? {
  before = text[..name.start].trim_end_chars(blanks)
  setter = Span { start: before.trim_end_chars(name_bytes).size, end: before.size }
  spelling = try setters.first_where(known => setter.of(text).equals_no_case_ascii(known))
  value = spans.argument_at(text, start)
  if words.starts_reference(value.of(text)) { return none }
  if value.start > start or sentences.looks_like_password(value.of(text)) { return value }

  // A plain word may be part of a sentence, as in "I changed the env password yesterday".
  is_usual_spelling = setter.of(text) == spelling.bytes
  next = text.get(text.skip(value.end, blanks))
  if next is none | some('\r' | '\n' | '#') or next is some(byte) and spans.punctuation.has(byte) {
    is_setting = is_usual_spelling or starts_line(text, setter)
    return if is_setting and not words.is_ordinary(value.of(text)) { value } else { none }
  }

  // In a Dockerfile, the value is all the rest of the line.
  if setter.of(text) != "ENV".bytes or not starts_line(text, setter) { return none }
  line = setting_at(text, start)
  if words.is_ordinary(line.of(text)) { none } else { sentences.value_after(text, start) else line }
}
