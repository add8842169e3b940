import ./letters { Letter, spell }

fn mask(text: Str, secrets: List<SecretText>) -> Text { Masked(text, secrets, Set()).shown() }

test "each secret gets its own placeholder, wherever it is" {
  expect mask("a=tiger b=zebra c=tiger", ["tiger", "zebra"])
    == "a=[hidden-1] b=[hidden-2] c=[hidden-1]"
  expect mask("tigertiger, Tiger", ["tiger"]) == "[hidden-1][hidden-1], Tiger"
  expect mask("é\r\n\tpäß€ ✓", ["päß€"]) == "é\r\n\t[hidden-1] ✓"
  expect mask("", ["tiger"]) == ""
}

test "a secret inside a longer one gives nothing of it away" {
  expect mask("tiger2000 tiger", ["tiger", "tiger2000"]) == "[hidden-2] [hidden-1]"
  expect mask("my-tiger-2", ["my-tiger-2", "tiger"]) == "[hidden-1]"
}

test "secrets that overlap are both hidden whole" {
  expect mask("<abcdef>", ["cdef", "abcd"]) == "<[hidden-2][hidden-1]>"
  expect mask("ababa", ["aba"]) == "[hidden-1][hidden-1]"
}

test "a secret isn't looked for in a placeholder" {
  expect mask("tiger hidden", ["tiger", "hidden"]) == "[hidden-1] [hidden-2]"
}

test "a placeholder's size is known without writing it out" {
  for number in 1..=10_000 { expect placeholder_size(number) == placeholder(number).size }
}

type Word = List<Letter> where 3 <= it.size <= 5

// The bytes that are in no occurrence of any secret, found the slow way.
fn ordinary_bytes(text: [u8], secrets: [SecretText]) -> List<u8> {
  var is_secret = List.filled(text.size, false), ordinary = List<u8>()
  for at in 0..text.size {
    for secret in secrets {
      if text[at..].starts_with(secret) { is_secret[at..at + secret.size].fill(true) }
    }

    if not is_secret[at] { ordinary.push(text[at]) }
  }

  ordinary
}

test "exactly the secrets' bytes are hidden, whenever they were added" (
  letters: List<Letter>,
  words: List<Word>,
) {
  text = spell(letters)
  var secrets = List<SecretText>(), masked = Masked(text, [], Set())
  for known, word in words {
    secrets.push(spell(word))
    if masked.masked_again(secrets, Set(), [known]) is some(again) { masked = again.masked }
  }

  expect masked.shown() == mask(text, secrets)
  for placed in masked.placeholders() {
    expect masked.shown()[placed.start..placed.end] == placeholder(placed.number)
  }

  expect masked.shown().bytes.filter(byte => not "[hidden-0123456789]".has(byte))
    == ordinary_bytes(text.bytes, secrets)
}

// Each choice clears a secret, or hides it again if it's cleared.
test "a cleared secret leaves the text as if it had never been one" (
  letters: List<Letter>,
  words: List<Word>,
  choices: List<u8>,
) {
  text = spell(letters)
  var secrets: List<SecretText> = ["xxx"], cleared = Set<Int>()
  for word in words { secrets.push_unique(spell(word)) }

  var masked = Masked(text, secrets, cleared)
  for choice in choices {
    index = choice % secrets.size
    var sought: List<Size> = [index]
    if cleared.add(index + 1) {
      sought = secrets_under(index + 1, secrets, cleared)
    } else {
      cleared.retain(number => number != index + 1)
    }

    if masked.masked_again(secrets, cleared, sought) is some(again) { masked = again.masked }

    // A stand-in that's in no text keeps the others' numbers.
    others = List<SecretText>.filled_by(secrets.size, i => if cleared.has(i + 1) {
      "zzz"
    } else {
      secrets[i]
    })

    expect masked.shown() == mask(text, others) and masked == Masked(text, secrets, cleared)
    expect masked.shown().bytes.filter(byte => not "[hidden-0123456789]".has(byte))
      == ordinary_bytes(text.bytes, others)
  }
}
