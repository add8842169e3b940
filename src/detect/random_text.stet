// Finds text that looks as if a machine chose it.
import ./keys
import ./spans { Span }
import ./urls

const token_bytes =
  ascii_set_where(byte => byte.is_letter() or byte.is_digit() or byte is '+' | '/' | '_' | '-')

const jwt_bytes =
  ascii_set_where(byte => byte.is_letter() or byte.is_digit() or byte is '.' | '_' | '-')

const symbols = ascii_set("!#$%&*?@^~")

const min_token_size = 20
const min_hex_size = 32

// Keys from well-known issuers, some of which don't look random enough by themselves.
const issuers: List<Text> = [
  "AKIA", "ASIA", "AIza", "ghp_", "github_pat_", "glpat-", "sk_live_", "xoxb-", "xoxp-",
]

// `inner` has the tokens that are a URL's name, where that's in a text which is explained already.
pub data RandomText { values: List<Span>, inner: List<Span> }

// Leaves out what overlaps `explained`, but for the name in a URL. That's judged without the rest
// of the URL, wherever it is.
pub fn find(text: [u8], explained: [Span]) -> RandomText {
  names = urls.find_names(text)
  var values = find_within(text, Span { start: 0, end: text.size })
    .filter(span => not span.overlaps_any(explained) and not span.overlaps_any(names))
  var inner = List<Span>()
  for name in names {
    tokens = find_within(text, name)
    if tokens.is_empty() { continue }
    if name.overlaps_any(explained) { inner.append(tokens) } else { values.append(tokens) }
  }

  RandomText { values, inner }
}

// In the text of `part`, as if that stood alone.
fn find_within(text: [u8], part: Span) -> List<Span> {
  (find_tokens(part.of(text)) + find_passwords(part.of(text))).map(span => Span {
    start: part.start + span.start,
    end: part.start + span.end,
  })
}

// API keys, hashes and the like, in hex or base64.
fn find_tokens(text: [u8]) -> List<Span> {
  var found = List<Span>(), at: Size = 0
  while spans.next_run(text, at, token_bytes) is some(run) {
    at = run.end
    if run.of(text).size < min_token_size or keys.is_public_ssh_key(text, run.start) { continue }

    if run.of(text).starts_with("eyJ") and text.get(run.end) == some('.') {
      at = text.skip(run.end, jwt_bytes)
      found.push(Span { start: run.start, end: at }.trim_end(text, "."))
    } else if is_path(run.of(text)) {
      found.append(segments(text, run).filter(segment => is_token(segment.of(text))))
    } else if is_token(run.of(text)) {
      at = text.skip(run.end, "=")
      found.push(Span { start: run.start, end: at })
    }
  }

  found
}

// Base64 has slashes too, but seldom a lower-case word before the first.
fn is_path(run: [u8]) -> Bool {
  (first, rest) = run.trim_start_chars("/").cut('/')
  rest is not none and first.size >= 3 and first.all(byte => byte is 'a'..='z')
}

fn segments(text: [u8], path: Span) -> List<Span> {
  var found = List<Span>(), start = path.start
  while start < path.end {
    segment = spans.until(text[..path.end], start, "/")
    found.push(segment)
    start = segment.end + 1
  }

  found
}

fn is_token(run: [u8]) -> Bool {
  if run.size < min_token_size { return false }
  if issuers.any(issuer => run.starts_with(issuer)) { return true }

  // Hex with dashes is usually a UUID, which logs are full of.
  if run.all(byte => byte == '-' or byte.to_digit(16) is not none) {
    return run.split('-').any(part => part.size >= min_hex_size and changes_in(part) > 0)
  }

  // Names seldom have a digit without being split into words, so such a run needs fewer changes.
  is_unbroken = has_digit(run) and run.count(byte => byte is '_' | '-') < 2
  100 * changes_in(run) >= run.size * (if is_unbroken { 17 } else { 30 })
}

fn has_digit(run: [u8]) -> Bool { run.any(byte => byte.is_digit()) }

// What a password manager makes: letters of both cases and symbols, well mixed.
fn find_passwords(text: [u8]) -> List<Span> {
  var found = List<Span>(), at: Size = 0
  while spans.next_run(text, at, password_bytes) is some(run) {
    at = run.end
    is_in_url = text[..run.start].last() is some('/' | '.') or text.get(run.end) is some('/' | '=')
    if not is_in_url and is_generated_password(run.of(text)) { found.push(run) }
  }

  found
}

// A `%` alone is more likely a URL's escape.
fn is_generated_password(word: [u8]) -> Bool {
  word.size >= (if has_digit(word) { 8 } else { 12 })
    and word.any(byte => byte is 'a'..='z')
    and word.any(byte => byte is 'A'..='Z')
    and word.any(byte => symbols.has(byte) and byte != '%')
    and 5 * changes_in(word) >= 2 * word.size
}

const password_bytes = ascii_set_where(byte => class_of(byte) != :other or byte is '+' | '_' | '-')

type Class = lower | upper | digit | symbol | other

fn class_of(byte: u8) -> Class {
  match byte {
    'a'..='z' => :lower
    'A'..='Z' => :upper
    '0'..='9' => :digit
    else => if symbols.has(byte) { :symbol } else { :other }
  }
}

// How often one class of character follows another. That's over half the time in random base64,
// and a quarter at most in names such as `getElementsByTagName`. The step from a word's capital to
// the rest of it isn't counted, and nor is a separator.
fn changes_in(run: [u8]) -> Int {
  var changes = 0
  for i in 1..run.size {
    match (class_of(run[i - 1]), class_of(run[i])) {
      (:other, _) | (_, :other) => {}
      (:upper, :lower) => if not begins_word(run, i - 1) { changes += 1 }
      (before, after) => if before != after { changes += 1 }
    }
  }

  changes
}

fn begins_word(run: [u8], capital: Size) -> Bool {
  run.get(capital + 2) is not some('A'..='Z' | '0'..='9')
}
