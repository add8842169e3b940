// Views of several cases at once: the list with its previews, and the digest.
import json { Json }
import server/http { Request, SignedIn }
import server/verbs { Verbs }
import ./access { Access }
import ./cases { CaseView }
import ./messages { Preview }
import ./paging { Page, Wanted }
import ./state { database, State }

const digest_period = 24h
const previews_per_case = 3

pub fn add_routes(edit router: http.Router<Text>) {
  router.read("GET /cases", list)
  router.read("GET /digest", digest)
}

// With `mine`, staff get only the cases that they have a part of their own in.
data Scope is http.Query { mine: Bool = false, since: Moment? }

// A page of the caller's cases that were active from `since` on, the most recent first.
fn recent_cases<T: Owned>(
  state: State,
  caller: SignedIn<Text>,
  wanted: Wanted,
  mine: Bool,
  since: Moment?,
  to_item: fn(Access) -> T?,
) -> Page<T> {
  key = access.activity_key(caller, mine)
  var rows = state.cases.all_by(it => it.activity).under(key)
  if since is some(start) { rows = rows.from((key, start)) }
  Page.of(
    rows.reversed()
      .page(wanted.from, wanted.limit, (id, _) => to_item(try access.to_list(state, caller, id)))
  )
}

data Summary { case: CaseView, last_message: Preview }
Summary is Json { writes_null = true }

fn list(caller: SignedIn<Text>, request: Request, wanted: Wanted, scope: Scope) -> Page<Summary> {
  database.read(
    request,
    state => recent_cases<Summary>(state, caller, wanted, scope.mine, scope.since, reader => {
      case = cases.view(state, reader)
      Summary { last_message: messages.preview(state, reader, case.message_count), case }
    }),
  )
}

// The last two are none for those who may not list the case's secrets. `secrets_to_change` is none
// until the case is closed.
data News {
  case: CaseView,
  new_message_count: Int,
  latest_messages: List<Preview>,
  new_reveal_count: Int?,
  secrets_to_change: Int?,
}

News is Json { writes_null = true }

fn digest(caller: SignedIn<Text>, request: Request, wanted: Wanted, scope: Scope) -> Page<News> {
  since = scope.since else (Clock.now() - digest_period)
  database.read(request, state => {
    recent_cases<News>(
      state,
      caller,
      wanted,
      scope.mine,
      since,
      reader => news(state, reader, since),
    )
  })
}

// Returns none if nothing has happened that this reader may know of.
fn news(state: State, reader: Access, since: Moment) -> News? {
  claim terminates

  new_messages = state.messages.all()
    .under(reader.id)
    .to_list()
    .filter(((_, message)) => message.sent_at >= since)
    .map(((key, _)) => key.1)
  knows_secrets = reader.may(:list_secrets)
  new_reveal_count = if knows_secrets {
    some(state.reveals.all().under(reader.id).values().count(row => row.revealed_at >= since))
  } else {
    none
  }

  was_just_closed = reader.case.closed_at is some(closed_at) and closed_at >= since
  if new_messages.is_empty() and new_reveal_count is none | some(0) and not was_just_closed {
    return none
  }

  has_changes = knows_secrets and reader.case.closed_at is not none
  News {
    case: cases.view(state, reader),
    new_message_count: new_messages.size,
    latest_messages: new_messages.last_items(previews_per_case)
      .map(number => messages.preview(state, reader, number)),
    new_reveal_count,
    secrets_to_change: if has_changes { change_count(state, reader) } else { none },
  }
}

fn change_count(state: State, reader: Access) -> Int {
  state.threads.origins(reader.id).size - state.threads.clears_of(reader.id).now.size
}
