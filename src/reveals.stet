// Revealing a secret takes two requests. The first puts a reveal on the customer's list, and the
// second reads the secret through that saved row, so nothing can be seen that isn't listed.
import json { Json }
import server/http { Created, Reply, Request, Response, SignedIn }
import server/verbs { Verbs }
import ./access { Access, reveal_duration }
import ./accounts
import ./masking
import ./paging { Page, Wanted }
import ./state { database, Reveal, State }

pub fn add_routes(edit router: http.Router<Text>) {
  router.write("POST /cases/:id/reveals", start)
  router.read("GET /cases/:id/reveals/:number", show_secret)
  router.read("GET /cases/:id/reveals", list)
}

data NewReveal is Json { secret: Int }
data Started is Json { number: Int, path: Text, ends_at: Moment }

fn start(caller: SignedIn<Text>, request: Request, id: Str, new: NewReveal) -> Response {
  database.write(request, caller, (state, tx) => {
    viewer = access.to_use_secret(state, tx, id, new.secret, :unmask)
    number = state.reveals.count_under(viewer.id) + 1
    state.reveals.insert((viewer.id, number), Reveal {
      secret: new.secret,
      by: accounts.acting_person(tx),
      revealed_at: tx.now,
      shift: viewer.case.shift,
    })

    state.update_case(viewer.id, case => case.revealed_at = tx.now)
    path = "/cases/{viewer.id}/reveals/{number}"
    Created(Started { number, path, ends_at: tx.now + reveal_duration }).respond()
  })
}

data Unmasked is Json { text: Text }

fn show_secret(caller: SignedIn<Text>, request: Request, id: Str, number: Int) -> Response {
  now = Clock.now()
  text = database.read(request, state => access.revealed_secret(state, caller, id, number, now))
  http.json_of(200, Unmasked { text }).header("cache-control", "no-store")
}

// `engineer` is none in the customer's.
data RevealView {
  number: Int,
  placeholder: Text,
  by: Text,
  engineer: Text?,
  revealed_at: Moment,
  ends_at: Moment,
}

RevealView is Json { writes_null = true }

fn list(caller: SignedIn<Text>, request: Request, id: Str, wanted: Wanted) -> Page<RevealView> {
  database.read(
    request,
    state => page_of(state, access.to_read(state, caller, id, :list_secrets), wanted),
  )
}

fn page_of(state: State, reader: Access, wanted: Wanted) -> Page<RevealView> {
  proved require reader.may(:list_secrets)

  rows = state.reveals.all().under(reader.id)
  Page.of(rows.page(wanted.from, wanted.limit, ((_, number), row) => RevealView {
    number,
    placeholder: masking.placeholder(row.secret),
    by: row.by.name,
    engineer: if row.by.id == reader.case.customer.id { none } else { row.by.name },
    revealed_at: row.revealed_at,
    ends_at: row.revealed_at + reveal_duration,
  }))
}
