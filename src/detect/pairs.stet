// Reads the `name=value` settings of a connection string, far enough to tell where a value ends.
import ./spans { blanks, name_bytes }
import ./words

const separators: List<u8> = [';', ',', '&']

// These tell `Password=tiger;Server=db` from a password such as `k3;Zq=9vX`. Each is the last word
// of a setting's name, as in `User Id` and `Data Source`.
const known_names = words.word_set(
  "accountname address applicationname catalog charset database databasename datasource db dbname "
    + "driver dsn encrypt endpoint host hostname id info mode multipleactiveresultsets name "
    + "pooling port provider security server size source ssl sslmode timeout trusted_connection "
    + "trustservercertificate uid user userid username"
)

const password_names: List<Text> = ["password", "passwd", "pwd", "accountkey", "sharedaccesskey"]

pub fn is_password_name(name: [u8]) -> Bool {
  password_names.any(known => name.equals_no_case_ascii(known))
}

// Whether `rest` starts with a name, which may have several words, and an `=`.
pub fn starts_setting(rest: [u8]) -> Bool {
  var at = rest.skip(0, blanks)
  if rest.get(at)?.is_letter() != true { return false }
  while rest.get(at) is some(byte) and (name_bytes.has(byte) or blanks.has(byte)) { at += 1 }

  rest.get(at) == some('=')
}

// Each place in a connection string that a value without quotes can't go past, in order.
pub fn value_ends(text: [u8]) -> List<Size> {
  var ends = List<Size>(), start: Size = 0
  for line in text.split('\n') {
    used = separators.filter(separator => is_connection_string(line, separator))
    if not used.is_empty() {
      for at, byte in line {
        if used.has(byte) and starts_setting(line[at + 1..]) or closes_string(line[at..]) {
          ends.push(start + at)
        }
      }
    }

    start += line.size + 1
  }

  ends
}

fn is_connection_string(line: [u8], separator: u8) -> Bool {
  (first, some(rest)) = line.cut(separator) else return false
  is_known(first.cut_last('=')) or rest.split(separator).any(part => is_known(part.cut('=')))
}

fn is_known(setting: ([u8], [u8]?)) -> Bool {
  name = setting.0.trim_end()
  last_word = name[name.trim_end_chars(name_bytes).size..]
  setting.1 is not none and known_names.has(last_word.utf8_lossy().lower_ascii())
}

// As in `connect('…', 5)` or `<url>…</url>`.
fn closes_string(rest: [u8]) -> Bool { rest is ['<', '/', ..] | ['\'' | '`', ' ' | ',' | ')', ..] }
