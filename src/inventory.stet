// The list of a case's secrets, which says where each one is but never what it is.
import json { Json }
import server/http { Request, SignedIn }
import server/verbs { Verbs }
import ./access { Access }
import ./excerpts
import ./knowers
import ./masking
import ./oldest_data
import ./state { database, State }
import ./threads { Kind }

pub fn add_routes(edit router: http.Router<Text>) { router.read("GET /cases/:id/secrets", list) }

// Message 0 is the subject. The line's label tells the customer which password this is. It's cut
// from the thread each time, since a stored copy could hold a secret that's marked later.
pub data Place { message: Int, line: Int, excerpt: Text }

// `first_place` is none for a secret that's cleared, only inside a longer one, or not in the
// thread. `was_visible` says that the thread, with its old subjects, was showing it or part of it
// until it was recognized, or that it has ever been cleared.
// Those in `marked_again_by` marked it when it was hidden already, so they knew it or guessed it.
// `known_to` names all who may know it, and is none for any reader but the customer.
pub data Entry {
  number: Int,
  placeholder: Text,
  kind: Kind,
  added_by: Text,
  added_at: Moment,
  first_place: Place?,
  was_visible: Bool,
  shared: Bool,
  cleared: Bool,
  times_revealed: Int,
  marked_again_by: List<Text>,
  known_to: List<Text>?,
}

pub Entry is Json { writes_null = true }

// The entry is true of the secret with this index. Nothing is claimed of its `first_place`, or of
// the names in its `known_to`.
pub spec fn Entry.describes(self, state: State, case_id: Str, index: Int) -> Bool {
  state.threads.all_origins(case_id).get(index) is some(origin)
    and @number == index + 1
    and @placeholder.bytes == "[hidden-".bytes + signed_decimal(index + 1) + "]".bytes
    and @kind == origin.kind
    and @added_by == origin.added_by
    and @added_at == origin.added_at
    and (if state.threads.clears_of(case_id).ever.has(@number) {
      @was_visible
    } else if origin.was_visible is some(recorded) {
      @was_visible == recorded
    })
    and @cleared == state.threads.is_cleared(case_id, @number)
    and @shared == (state.shares.row((case_id, @number)) is not none)
    and (@times_revealed > 0) == was_revealed(state, case_id, index + 1)
    and @marked_again_by == (state.repeat_markers.row((case_id, @number)) else [])
}

spec fn was_revealed(state: State, case_id: Str, secret: Int) -> Bool {
  any number: Int {
    state.reveals.row((case_id, number)) is some(row) and row.secret == secret
  }
}

pub fn entries(state: State, reader: Access) -> List<Entry> {
  proved require reader.may(:list_secrets)
  claim result.size == state.threads.all_secrets(reader.id).size
  claim every index, entry in result { entry.describes(state, reader.id, index) }
  claim every entry in result { (entry.known_to is not none) == (reader.part is :customer) }

  known_to = if reader.part is :customer {
    some(knowers.of_each_secret(state, reader))
  } else {
    none
  }

  origins = state.threads.origins(reader.id)
  places = first_places(state, reader)
  visible_in_oldest_data = oldest_data.visible_secrets(state, reader.id, origins)
  times_revealed = tally(revealed_numbers(state, reader))
  clears = state.threads.clears_of(reader.id)
  var listed = List<Entry>()
  for index, origin in origins {
    invariant listed.size == index

    number = index + 1
    listed.push(Entry {
      number,
      placeholder: masking.placeholder(number),
      kind: origin.kind,
      added_by: origin.added_by,
      added_at: origin.added_at,
      first_place: places.get(number),
      was_visible: clears.ever.has(number)
        or (origin.was_visible else visible_in_oldest_data.has(number)),
      shared: state.shares.has((reader.id, number)),
      cleared: clears.now.has(number),
      times_revealed: times_revealed.get(number) else 0,
      marked_again_by: state.repeat_markers.get((reader.id, number)) else [],
      known_to: known_to.map(names => copy names[index]),
    })
  }

  listed
}

// The secret's number in each of the case's reveals.
fn revealed_numbers(state: State, reader: Access) -> List<Int> {
  claim every secret in result { was_revealed(state, reader.id, secret) }
  claim every number: Int {
    if state.reveals.row((reader.id, number)) is some(row) { result.has(row.secret) }
  }

  state.reveals.keys_in(:under(reader.id)).map(((_, number)) => {
    (state.reveals.get((reader.id, number)) else panic("the key is in use")).secret
  })
}

fn tally(numbers: [Int]) -> Map<Int, Int> {
  claim every number: Int { (result.get(number) else 0) == numbers.count_of(number) }

  var counts = Map<Int, Int>()
  for number in numbers { counts.increment(number) }

  counts
}

// By the secret's number.
fn first_places(state: State, reader: Access) -> Map<Int, Place> {
  claim terminates

  var places = Map<Int, Place>()
  for message in 0..state.threads.text_count(reader.id) {
    placeholders = state.threads.placeholders(reader.id, message)
    first_new = placeholders.find_where(span => not places.has(span.number)) else continue
    shown = state.threads.shown(reader.id, message)
    for masking.Span { start, end, number } in placeholders[first_new..] {
      if places.has(number) { continue }
      line = shown[..start].count("\n") + 1
      places[number] = Place { message, line, excerpt: excerpts.around(shown, start, end) }
    }
  }

  places
}

data Listed is Json { items: List<Entry> }

fn list(caller: SignedIn<Text>, request: Request, id: Str) -> Listed {
  database.read(request, state => {
    Listed { items: entries(state, access.to_read(state, caller, id, :list_secrets)) }
  })
}
