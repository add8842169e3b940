// Finds the name and the password in a URL.
import ./settings
import ./spans { ends_of_url, Span }

// The password in `scheme://user:password@host`.
pub fn find_passwords(text: [u8]) -> List<Span> { in_each_url(text, url_password) }

// The name in `scheme://name@host`, which may or may not be a token.
pub fn find_names(text: [u8]) -> List<Span> { in_each_url(text, url_name) }

fn in_each_url(text: [u8], part_of: fn([u8], Size) -> Span?) -> List<Span> {
  var found = List<Span>()
  marks = text.find_all_bytes("://")
  for i, mark in marks {
    next_url = marks.get(i + 1) else text.size
    if part_of(text[..next_url], mark + 3) is some(part) { found.push(part) }
  }

  found
}

fn url_name(text: [u8], authority: Size) -> Span? {
  rest = spans.until(text, authority, ascii_set(" \t\r\n\"'`<>:,;()"))
  has_empty_password = text[rest.end..].starts_with(":@")
  end = if has_empty_password {
    rest.end
  } else {
    authority + (try sign_before_host(rest.of(text)))
  }

  // Base64 has slashes and ends with `=`, but a dot before a slash is a host's, and an earlier `=`
  // is a setting's.
  name = text[authority..end]
  has_host = name.cut('/') is (host, some(_)) and host.has('.')
  if has_host or name.trim_end_chars("=").has('=') { none } else { Span { start: authority, end } }
}

// People paste passwords without escaping them, so one may have a `/` or an `@`.
fn url_password(text: [u8], authority: Size) -> Span? {
  user = spans.until(text, authority, ascii_set(":/? \t\r\n"))
  if text.get(user.end) != some(':') { return none }

  start = user.end + 1
  rest = spans.until(text, start, ends_of_url).of(text)
  port = rest[..rest.find_in_or_end(ascii_set("/?;"))]
  is_port = rest.get(port.size) == some('/') or is_setting_at(rest, port.size)
  if is_port and port.to_u64() is not none { return none }
  Span { start, end: start + (try sign_before_host(rest)) }
}

// Which `@` comes before the host, in the rest of a URL.
fn sign_before_host(rest: [u8]) -> Size? {
  first = try rest.find('@')
  var end = first
  while end < rest.size and not is_setting_at(rest, end) { end += 1 }

  // A later `@` is in the path only if what comes before that path is plainly a host.
  host = spans.until(rest[..end], first, ascii_set("/?"))
  is_host = host.of(rest).find_in(ascii_set(".:")) is not none
  rest[..if is_host { host.end } else { end }].find_last('@')
}

fn is_setting_at(url: [u8], at: Size) -> Bool {
  url.get(at) is some('?' | ';') and settings.starts_setting(url[at + 1..])
}
