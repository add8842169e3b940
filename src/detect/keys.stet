// Finds the keys in PEM and SSH form. They look random, but a private one is a single secret
// however many lines it has, and a public one is none.
import ./spans { Span }

const line_size = 40  // Encoders wrap at 64 to 76, so a shorter line is a block's last.

const base64 =
  ascii_set_where(byte => byte.is_letter() or byte.is_digit() or byte is '+' | '/' | '=')

pub data Key { body: Span, is_private: Bool }

pub fn find_blocks(text: [u8]) -> List<Key> {
  var keys = List<Key>()
  begins = text.find_all_bytes("-----BEGIN ")
  for i, begin in begins {
    block = text[..begins.get(i + 1) else text.size]
    title = spans.until(block, begin + "-----BEGIN ".size, "-")
    if not block[title.end..].starts_with("-----") { continue }

    is_private = title.of(block).contains("PRIVATE")
    is_public = title.of(block).contains("PUBLIC") or title.of(block).contains("CERTIFICATE")
    if is_private or is_public {
      keys.push(Key { body: body_at(block, title.end + 5), is_private })
    }
  }

  keys
}

pub fn starts_block(text: [u8]) -> Bool { text.starts_with("-----BEGIN") }

fn body_at(block: [u8], title_end: Size) -> Span {
  start = block.skip(title_end, spans.spaces)
  if block[start..].find_bytes("-----END ") is some(size) {
    return Span { start, end: start + size }.trim_end(block, spans.spaces)
  }

  // The paste was cut short, so the body is as many lines as look like one.
  var end = start
  loop {
    line = spans.word_at(block, block.skip(end, spans.spaces))
    if line.start == line.end or block.skip(line.start, base64) < line.end { break }
    if line.of(block).size < line_size and spans.rest_of_line(block, line.start) != line { break }
    end = line.end
    if line.of(block).size < line_size { break }
  }

  Span { start, end }
}

// Whether a run of base64 that starts at `at` is the key in a line of `authorized_keys`.
pub fn is_public_ssh_key(text: [u8], at: Size) -> Bool {
  ["ssh-rsa ", "ssh-ed25519 ", "-nistp256 ", "-nistp384 ", "-nistp521 "].any(
    kind => text[..at].ends_with(kind)
  )
}
