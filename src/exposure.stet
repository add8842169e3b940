// Works out which of a case's secrets someone may know, from what they have done in it.
import bitset { BitSet }
import ./finder { Direction, Finder, Match }
import ./threads { TextId }

// What one person has done. Secrets are by index.
pub data Trail {
  wrote: List<TextId> = [],
  added: BitSet = BitSet(),
  marked_again: BitSet = BitSet(),
  revealed: BitSet = BitSet(),
}

// The secrets that each trail may have given away. `search` runs a finder over the original of one
// of `texts`.
pub fn of_each(
  trails: [Trail],
  secrets: [Text],
  texts: [TextId],
  search: fn(Finder, TextId) -> List<Match>,
) -> List<BitSet> {
  if trails.is_empty() { return [] }

  // A secret that overlaps another, and isn't wholly inside it, crosses its end or its start. So
  // the thread is read in both directions, with one finder at a time, since each may be large.
  var guessed = List<BitSet>(), known = List<BitSet>()
  for direction in [Direction.forward, :backward] {
    finder = Finder(secrets, direction)
    if direction is :forward {
      guessed = trails.map(trail => guessed_by(trail, finder, search))
      known = trails.map(trail => read_by(trail, finder, secrets))
    }

    add_crossed(edit known, guessed, finder, secrets, texts, search)
  }

  for person, own in guessed { known[person].add_all(own) }

  known
}

// The secrets that they have written or marked.
fn guessed_by(trail: Trail, finder: Finder, search: fn(Finder, TextId) -> List<Match>) -> BitSet {
  var longest = BitSet()
  for id in trail.wrote {
    for found in search(finder, id) { longest.add(found.word) }
  }

  var guessed = finder.with_endings(longest)
  guessed.add_all(trail.added)
  guessed.add_all(trail.marked_again)
  guessed
}

// The secrets in the texts that they have been shown, or been told are secret already.
fn read_by(trail: Trail, finder: Finder, secrets: [Text]) -> BitSet {
  var longest = BitSet()
  for index, secret in secrets {
    if not trail.revealed.has(index) and not trail.marked_again.has(index) { continue }
    for found in finder.matches(secret) { longest.add(found.word) }
  }

  finder.with_endings(longest)
}

// Gives each person the secrets whose end, somewhere in the thread, one of their guesses crosses.
fn add_crossed(
  edit known: [BitSet],
  guessed: [BitSet],
  finder: Finder,
  secrets: [Text],
  texts: [TextId],
  search: fn(Finder, TextId) -> List<Match>,
) {
  // For each person and secret, the size of their longest guess that it ends with.
  reaches = guessed.map(own => List.filled_by(secrets.size, index => {
    if finder.longest_ending(index, own) is some(guess) { secrets[guess].size } else { 0 }
  }))

  var crossed = List.filled(guessed.size, BitSet())
  for id in texts {
    matches = search(finder, id)
    for person, reach in reaches {
      var earliest = Int.max_value()  // the start of any guess that ends after this match
      for Match { end, word } in reverse matches {
        if earliest < end { crossed[person].add(word) }
        earliest = min(earliest, end - reach[word])
      }
    }
  }

  for person, longest in crossed { known[person].add_all(finder.with_endings(longest)) }
}
