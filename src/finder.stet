// Finds many words in one pass over a text, by the Aho-Corasick method. The time is linear in the
// words and the text, however the words nest and overlap. extra/multi_search's isn't, since it
// reports every match, and it can take a kilobyte for each byte of the words.
import bitset { BitSet }

// A finder that goes backward reads its words and each text from their last byte. A word's "end"
// is then its first byte, and positions count from the end of the text.
pub type Direction = forward | backward

// The longest word that ends at a position, by its index.
pub data Match { end: Size, word: Size }

// There's a node for each different beginning of a word, and the last four lists are by node.
// Shorter beginnings come first, so a node's children are together.
pub type Finder {
  direction: Direction,
  shorter: List<u16?>,  // for each word, the longest other that it ends with
  last_byte: List<u8> = [0],
  first_child: List<u32> = [],   // The next node's is where these children stop.
  fallback: List<u32> = [0],     // the longest other node that it ends with
  longest: List<u16?> = [none],  // the longest word that it ends with
}

const root: u32 = 0

// The sorted words from `start` to `end`, which are those that begin with one node.
data Group { start: Size, end: Size }

// The words have to be distinct, and none may be empty.
pub fn Finder.new(words: [Text], direction: Direction) -> Finder {
  require words.size <= 65_536

  var sorted = List.filled_by(words.size, i => (as_read(words[i].bytes, direction), u16(i)))
  sorted.sort()

  var finder = Finder { direction, shorter: List.filled(words.size, none) }
  finder.reserve(words.sum(word => word.size) + 1)
  var level: List<Group> = [Group { start: 0, end: words.size }], depth: Size = 0
  while not level.is_empty() {
    var next_level = List<Group>()
    for group in level {
      parent = u32(finder.first_child.size)
      finder.first_child.push(u32(finder.last_byte.size))
      var start = group.start
      while start < group.end {
        (word, index) = sorted[start]
        byte = word[depth]
        end = start + sorted[start..group.end].partition_point(other => other.0[depth] == byte)

        // A word that ends here is the first of its group, and goes no further.
        ends_here = word.size == depth + 1
        finder.add_child(parent, byte, if ends_here { index } else { none })
        next_level.push(Group { start: if ends_here { start + 1 } else { start }, end })
        start = end
      }
    }

    level = next_level
    depth += 1
  }

  finder.first_child.push(u32(finder.last_byte.size))
  finder
}

fn as_read(text: [u8], direction: Direction) -> List<u8> {
  if direction is :forward { copy text } else { text.reversed() }
}

// Lists that doubled as they grew could take all the memory that a request may have.
fn Finder.reserve(edit self, node_count: Size) {
  @last_byte.reserve(node_count)
  @first_child.reserve(node_count + 1)
  @fallback.reserve(node_count)
  @longest.reserve(node_count)
}

fn Finder.add_child(edit self, parent: u32, byte: u8, word: u16?) {
  fallback = if parent == root { root } else { @after(@fallback[parent], byte) }
  if word is some(index) { @shorter[index] = @longest[fallback] }
  @last_byte.push(byte)
  @fallback.push(fallback)
  @longest.push(word else @longest[fallback])
}

// The longest node that `node` followed by `byte` ends with.
fn Finder.after(self, node: u32, byte: u8) -> u32 {
  var parent = node
  loop {
    first = @first_child[parent]
    if @last_byte[first..@first_child[parent + 1]].find(byte) is some(at) { return first + u32(at) }
    if parent == root { return root }
    parent = @fallback[parent]
  }
}

// One for each position at which a word ends, in order.
pub fn Finder.matches(self, text: [u8]) -> List<Match> {
  var found = List<Match>(), node = root
  for at, byte in as_read(text, @direction) {
    node = @after(node, byte)
    if @longest[node] is some(word) { found.push(Match { end: at + 1, word }) }
  }

  found
}

// These words, and all that they end with.
pub fn Finder.with_endings(self, words: BitSet) -> BitSet {
  var all = BitSet()
  for word in words.iter() {
    var next: u16? = u16(word)
    while next is some(ending) and all.add(ending) { next = @shorter[ending] }
  }

  all
}

// The longest of `among` that this word is, or ends with.
pub fn Finder.longest_ending(self, word: Size, among: BitSet) -> Size? {
  var ending = word
  while not among.has(ending) { ending = try @shorter[ending] }

  ending
}
