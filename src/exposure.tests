import random

fn text_with(id: TextId, texts: [Text]) -> Str {
  :message(number) = id else panic("these tests have only messages")
  texts[number]
}

fn exposed(trails: [Trail], secrets: [Text], texts: [Text]) -> List<List<Size>> {
  ids = List<TextId>.filled_by(texts.size, i => :message(i))
  of_each(trails, secrets, ids, (finder, id) => finder.matches(text_with(id, texts)))
    .map(known => known.list())
}

test "a guess counts if it crosses either end of a secret, and not if it only touches one" {
  (guess, counts) = each(
    ("<<t", true),
    ("r>>", true),
    ("<tiger>", true),
    ("tiger>", true),
    ("<<<", false),
    (">>>", false),
    ("tig", false),
    ("ger", false),
    ("<<r", false),
  )
  known = exposed([Trail { added: BitSet.of([1]) }], ["tiger", guess], ["<<<tiger>>>"])
  expect known[0].has(0) == counts
}

fn noise(edit rng: random.Rng, size: Size) -> Text {
  List.filled_by(size, _ => if rng.below(2) == 0 { "a" } else { "b" }).join("")
}

fn few_of(edit rng: random.Rng, count: Size) -> List<Size> {
  List.filled_by(count, i => Size(i)).filter(_ => rng.below(6) == 0)
}

fn overlaps_in(text: Str, other: Str, secret: Str) -> Bool {
  for start in 0..text.size {
    for at in 0..text.size {
      if not text[start..].starts_with(secret) or not text[at..].starts_with(other) { continue }
      (end, other_end) = (start + secret.size, at + other.size)
      is_inside = start <= at and other_end <= end
      if at < end and start < other_end and not is_inside { return true }
    }
  }

  false
}

fn may_know(trail: Trail, index: Size, secrets: [Text], texts: [Text]) -> Bool {
  for i, other in secrets {
    is_guessed = trail.added.has(i)
      or trail.marked_again.has(i)
      or trail.wrote.any(id => text_with(id, texts).contains(other))
    is_read = trail.revealed.has(i) or trail.marked_again.has(i)
    if is_read and other.contains(secrets[index]) { return true }
    if is_guessed and (i == index or texts.any(text => overlaps_in(text, other, secrets[index]))) {
      return true
    }
  }

  false
}

// guessing.tests does this through the server, but can afford far fewer cases.
test "what each trail exposes agrees with trying every pair of secrets" (seed: u64) {
  var rng = random.new(seed)
  for _ in 0..20 {
    secrets = Set.of(List.filled_by(7, _ => noise(edit rng, 3 + rng.below(4)))).keys()
    texts = List.filled_by(3, _ => noise(edit rng, rng.below(14)))
    trails = List.filled_by(3, _ => Trail {
      wrote: few_of(edit rng, texts.size).map(number => TextId.message(number)),
      added: BitSet.of(few_of(edit rng, secrets.size)),
      marked_again: BitSet.of(few_of(edit rng, secrets.size)),
      revealed: BitSet.of(few_of(edit rng, secrets.size)),
    })

    for person, known in exposed(trails, secrets, texts) {
      for index in 0..secrets.size {
        expect known.has(index) == may_know(trails[person], index, secrets, texts)
      }
    }
  }
}
