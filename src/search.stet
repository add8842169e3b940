// Searching threads. Only the masked text is searched, so neither the results nor the time that
// they take can tell anyone whether a guess is part of a secret.
import error
import json { Json }
import text_search
import server/http { Request, SignedIn }
import server/verbs { Verbs }
import ./access
import ./excerpts
import ./paging { Page, Wanted }
import ./state { database, State }
import ./threads { subject_number }

// A page ends early once it has read this much, so that a search of every case is many short
// requests.
const max_bytes_per_page = 8 << 20

pub fn add_routes(edit router: http.Router<Text>) { router.read("GET /search", search) }

type Phrase = Text where not it.is_blank() and it.size <= 500, "must have 1 to 500 bytes"
data Query is http.Query { q: Phrase, mine: Bool = false }

// Message 0 is the subject.
data Hit is Json { case_id: Text, subject: Text, message: Int, excerpt: Text }

// The next text to read. Cases are read from the newest, and each from its start.
data Cursor { case_id: Text, message: Size }

fn parse_cursor(text: Str) -> Cursor? {
  (case_id, message) = text.cut('.')
  Cursor { case_id, message: try Size.of(try message?.to_int()) }
}

fn search(caller: SignedIn<Text>, request: Request, query: Query, wanted: Wanted) -> Page<Hit> {
  start = parse_cursor(wanted.from)
  error.check(start is not none or wanted.from.is_empty(), "`from` has to be a page's `next`.")
  database.read(request, state => find(state, caller, query, start, wanted.limit))
}

fn find(
  state: State,
  caller: SignedIn<Text>,
  query: Query,
  start: Cursor?,
  limit: Int,
) -> Page<Hit> {
  claim terminates

  var rows = state.cases.all_with_key(it => it.reader, access.reader_key(caller, query.mine))
  if start is some(cursor) { rows = rows.through(cursor.case_id) }

  var hits = List<Hit>(), bytes_read = 0
  for row in rows.reversed() {
    reader = access.to_list(state, caller, row.key()) else continue
    first = if start is some(cursor) and cursor.case_id == reader.id { cursor.message } else { 0 }
    for message in first..state.threads.text_count(reader.id) {
      if hits.size == limit or bytes_read >= max_bytes_per_page {
        return Page { items: hits, next: "{reader.id}.{message}" }
      }

      shown = state.threads.shown(reader.id, message)
      bytes_read += shown.size
      matches = text_search.find_all(shown, query.q)
      found = matches.first() else continue
      hits.push(Hit {
        case_id: reader.id,
        subject: state.threads.shown(reader.id, subject_number),
        message,
        excerpt: excerpts.around(shown, found.start, found.end),
      })
    }
  }

  Page { items: hits, next: none }
}
