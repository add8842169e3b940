// Finds the credentials that a connection is made with: in a URL, an HTTP header or a command.
import ./pairs
import ./sentences
import ./spans { argument_at, Span }

const ends_of_url = ascii_set(" \t\r\n\"'`<>")

// The password in `scheme://user:password@host`.
pub fn find_in_urls(text: [u8]) -> List<Span> { in_each_url(text, url_password) }

// The name in `scheme://name@host`, which may or may not be a token.
pub fn find_names_in_urls(text: [u8]) -> List<Span> { in_each_url(text, url_name) }

fn in_each_url(text: [u8], part_of: fn([u8], Size) -> Span?) -> List<Span> {
  var found = List<Span>()
  marks = text.find_all_bytes("://")
  for i, mark in marks {
    next_url = marks.get(i + 1) else text.size
    if part_of(text[..next_url], mark + 3) is some(part) { found.push(part) }
  }

  found
}

fn url_name(text: [u8], authority: Size) -> Span? {
  rest = spans.until(text, authority, ascii_set(" \t\r\n\"'`<>:,;()"))
  has_empty_password = text[rest.end..].starts_with(":@")
  end = if has_empty_password {
    rest.end
  } else {
    authority + (try sign_before_host(rest.of(text)))
  }

  // Base64 has slashes and ends with `=`, but a dot before a slash is a host's, and an earlier `=`
  // is a setting's.
  name = text[authority..end]
  has_host = name.cut('/') is (host, some(_)) and host.has('.')
  if has_host or name.trim_end_chars("=").has('=') { none } else { Span { start: authority, end } }
}

// People paste passwords without escaping them, so one may have a `/` or an `@`.
fn url_password(text: [u8], authority: Size) -> Span? {
  user = spans.until(text, authority, ascii_set(":/? \t\r\n"))
  if text.get(user.end) != some(':') { return none }

  start = user.end + 1
  rest = spans.until(text, start, ends_of_url).of(text)
  port = rest[..rest.find_in_or_end(ascii_set("/?;"))]
  is_port = rest.get(port.size) == some('/') or is_setting_at(rest, port.size)
  if is_port and port.to_u64() is not none { return none }
  Span { start, end: start + (try sign_before_host(rest)) }
}

// Which `@` comes before the host, in the rest of a URL.
fn sign_before_host(rest: [u8]) -> Size? {
  first = try rest.find('@')
  var end = first
  while end < rest.size and not is_setting_at(rest, end) { end += 1 }

  // A later `@` is in the path only if what comes before that path is plainly a host.
  host = spans.until(rest[..end], first, ascii_set("/?"))
  is_host = host.of(rest).find_in(ascii_set(".:")) is not none
  rest[..if is_host { host.end } else { end }].find_last('@')
}

fn is_setting_at(url: [u8], at: Size) -> Bool {
  url.get(at) is some('?' | ';') and pairs.starts_setting(url[at + 1..])
}

// What follows `Authorization: Basic`, `IDENTIFIED BY`, `mysql -p` and the like.
pub fn find_in_commands(text: [u8]) -> List<Span> {
  var found = List<Span>(), at: Size = 0, previous = text[..0]
  var commands = List<Command>()  // Those on this line whose credential is yet to come.
  while at < text.size {
    start = text.skip(at, spans.spaces)
    if text[at..start].has('\n') and previous != "\\".bytes { commands.clear() }
    word = without_scheme(text, spans.word_at(text, start))
    at = word.end
    for i in reverse 0..commands.size {
      value = credential(text, word, previous, commands[i]) else continue
      found.push(value)
      at = max(at, value.end)
      _ = commands.remove(i)  // A later `-p` is more likely a port.
      break
    }

    previous = word.of(text)
    if command_named(previous) is some(command) {
      commands.retain(other => other != command)
      commands.push(command)
    }
  }

  found
}

type Command = mysql | sshpass | curl | grant | authorization

// Only a path through `bin/` counts, since /var/lib/mysql is no command.
fn command_named(word: [u8]) -> Command? {
  path = word.cut_last('(').1 else word
  name = (path.cut_bytes("bin/").1 else path).trim_chars(ascii_set("\"'`:"))
  if name.starts_with("mysql") or name.starts_with("mariadb") { return :mysql }
  if name == "sshpass".bytes { return :sshpass }
  if name == "curl".bytes { return :curl }
  if name.equals_no_case_ascii("identified") { return :grant }
  if name.ends_with_no_case_ascii("authorization") { :authorization } else { none }
}

fn credential(text: [u8], word: Span, previous: [u8], command: Command) -> Span? {
  match command {
    :mysql => attached(text, word, "-p")
    :sshpass if previous == "-p".bytes => argument_at(text, word.start)
    :sshpass if command_named(previous) is some(:sshpass) and word.of(text) != "-p".bytes => {
      attached(text, word, "-p")
    }
    :curl => {
      login = if previous == "-u".bytes or previous == "--user".bytes {
        argument_at(text, word.start)
      } else {
        try (attached(text, word, "-u") else attached(text, word, "--user="))
      }

      Span { start: login.start + (try login.of(text).find(':')) + 1, end: login.end }
    }
    :grant if previous.equals_no_case_ascii("by") => spans.quoted_at(text, word.start)
    :authorization => header_value(text, word, previous)
    else => none
  }
}

// The value that's in one word with its option, as in `-ptiger`.
fn attached(text: [u8], word: Span, option: Str) -> Span? {
  if word.of(text).starts_with(option) { argument_at(text, word.start + option.size) } else { none }
}

const schemes: List<Text> = ["Basic", "Bearer"]
const quote_marks = ascii_set("\"'")
const after_header = ascii_set(" \t\"':=>")

fn scheme_named(word: [u8]) -> read Text? {
  schemes.first_where(known => word.trim_chars(quote_marks).equals_no_case_ascii(known))
}

// A header's scheme is a word of its own, even with no space after the colon.
fn without_scheme(text: [u8], word: Span) -> Span {
  (name, some(rest)) = word.of(text).cut_last(':') else return word
  if scheme_named(rest) is none { return word }
  is_header = name.is_empty() or command_named(name) is some(:authorization)
  if is_header { Span { start: word.start, end: word.end - rest.size } } else { word }
}

// The credential that starts at `word`, if the word before it is a scheme.
fn header_value(text: [u8], word: Span, previous: [u8]) -> Span? {
  scheme = previous.trim_chars(quote_marks)
  spelling = try scheme_named(scheme)
  value = spans.until(text, word.start, ends_of_url).trim_end(text, spans.punctuation)
  if scheme == spelling.bytes { return value }

  // Spelled another way it's also an everyday word, so it has to come straight after the header's
  // name, and not as in "the authorization bearer token expired".
  scheme_end = text[..word.start].trim_end_chars(ascii_set(" \t\r\n\"'")).size
  before = text[..scheme_end - scheme.size]
  if not before.trim_end_chars(after_header).ends_with_no_case_ascii("authorization") {
    return none
  }

  has_sign = before.trim_end_chars(spans.blanks).last() is some(byte) and after_header.has(byte)
  if has_sign or sentences.looks_like_password(value.of(text)) { value } else { none }
}
