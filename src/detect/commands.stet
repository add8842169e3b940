// Finds the credential in a command, as after `mysql -p` or `IDENTIFIED BY`. A header's name is
// read as one more command, since the two share a line in `curl -H 'Authorization: …' -u …`.
import ./headers
import ./spans { argument_at, Span }

pub fn find(text: [u8]) -> List<Span> {
  var found = List<Span>(), at: Size = 0, previous = text[..0]
  var commands = List<Command>()  // Those on this line whose credential is yet to come.
  while at < text.size {
    start = text.skip(at, spans.spaces)
    if text[at..start].has('\n') and previous != "\\".bytes { commands.clear() }
    word = word_at(text, start)
    at = word.end
    for i in reverse 0..commands.size {
      value = credential(text, word, previous, commands[i]) else continue
      found.push(value)
      at = max(at, value.end)
      _ = commands.remove(i)  // A later `-p` is more likely a port.
      break
    }

    previous = word.of(text)
    if command_named(previous) is some(command) {
      commands.retain(other => other != command)
      commands.push(command)
    }
  }

  found
}

// A header's scheme is a word of its own, even with no space after the colon.
fn word_at(text: [u8], start: Size) -> Span {
  word = spans.word_at(text, start)
  (name, some(rest)) = word.of(text).cut_last(':') else return word
  if not headers.is_scheme(rest) { return word }
  is_header = name.is_empty() or command_named(name) is some(:authorization)
  if is_header { Span { start, end: word.end - rest.size } } else { word }
}

type Command = mysql | sshpass | curl | grant | authorization

// Only a path through `bin/` counts, since /var/lib/mysql is no command.
fn command_named(word: [u8]) -> Command? {
  path = word.cut_last('(').1 else word
  name = (path.cut_bytes("bin/").1 else path).trim_chars(ascii_set("\"'`:"))
  if name.starts_with("mysql") or name.starts_with("mariadb") { return :mysql }
  if name == "sshpass".bytes { return :sshpass }
  if name == "curl".bytes { return :curl }
  if name.equals_no_case_ascii("identified") { return :grant }
  if name.ends_with_no_case_ascii("authorization") { :authorization } else { none }
}

fn credential(text: [u8], word: Span, previous: [u8], command: Command) -> Span? {
  match command {
    :mysql => attached(text, word, "-p")
    :sshpass if previous == "-p".bytes => argument_at(text, word.start)
    :sshpass if command_named(previous) is some(:sshpass) and word.of(text) != "-p".bytes => {
      attached(text, word, "-p")
    }
    :curl => {
      login = if previous == "-u".bytes or previous == "--user".bytes {
        argument_at(text, word.start)
      } else {
        try (attached(text, word, "-u") else attached(text, word, "--user="))
      }

      Span { start: login.start + (try login.of(text).find(':')) + 1, end: login.end }
    }
    :grant if previous.equals_no_case_ascii("by") => spans.quoted_at(text, word.start)
    :authorization => headers.credential(text, word, previous)
    else => none
  }
}

// The value that's in one word with its option, as in `-ptiger`.
fn attached(text: [u8], word: Span, option: Str) -> Span? {
  if word.of(text).starts_with(option) { argument_at(text, word.start + option.size) } else { none }
}
