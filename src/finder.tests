import ./letters { Letter, spell }

type Word = List<Letter> where 1 <= it.size <= 5

test "the longest word is found wherever one ends" {
  words: List<Text> = ["he", "she", "hers", "his"]
  expect Finder(words, :forward).matches("ushers")
    == [Match { end: 4, word: 1 }, Match { end: 6, word: 2 }]
  expect Finder(words, :backward).matches("ushers")
    == [Match { end: 4, word: 2 }, Match { end: 5, word: 1 }]
  expect Finder([], :forward).matches("ushers") == []
}

test "a finder agrees with trying each word at each position" (
  drawn: List<Word>,
  letters: List<Letter>,
  chosen: List<u8>,
  direction: Direction,
) {
  (words, text) = (Set.of(drawn.map(word => spell(word))).keys(), spell(letters).into_bytes())
  finder = Finder(words, direction)
  among = BitSet.of(chosen.map(choice => Size(choice % 16)))
  matches = finder.matches(text)
  expect matches.map(found => found.end).is_sorted()
  for end in 0..=text.size {
    here = List.filled_by(words.size, i => Size(i)).filter(i => match direction {
      :forward => text[..end].ends_with(words[i])
      :backward => text[text.size - end..].starts_with(words[i])
    })

    longest = here.max_by(i => words[i].size)
    expect matches.first_where(found => found.end == end)?.word == longest
    word = longest else continue
    expect finder.with_endings(BitSet.of([word])).list() == here
    expect finder.longest_ending(word, among)
      == here.filter(i => among.has(i)).max_by(i => words[i].size)
  }
}
