// Closing a case, and the list of what to change that it leaves the customer with.
import error
import json { Json }
import server/http { Request, Response, SignedIn }
import server/verbs { Verbs }
import ./access { Access }
import ./inventory { Entry }
import ./state { database, State }
import ./threads { Kind }

pub fn add_routes(edit router: http.Router<Text>) {
  router.write("POST /cases/:id/close", close)
  router.read("GET /cases/:id/changes", show)
}

table advice_for(kind: Kind) -> Str {
  :labeled     => "Change this password or key, and update every file that has it."
  :connection  => "Change this account's password, and update what connects with it."
  :private_key => "Make a new key pair, and revoke this one wherever it's trusted."
  :random      => "If this is a key, token or password, revoke it and make a new one."
  :marked      => "This was marked secret by hand. Change it wherever it's used."
}

data Change { secret: Entry, advice: Text }
data Changes is Json { closed_at: Moment, changes: List<Change>, cleared: List<Entry> }

// Every secret but a cleared one is to be changed, revealed or not, since each has left the
// customer's hands.
fn changes_for(state: State, reader: Access, closed_at: Moment) -> Changes {
  proved require reader.may(:list_secrets)

  // Each secret is in the list that's right for it, once and in order.
  claim every index in 0..state.threads.all_secrets(reader.id).size {
    if state.threads.is_cleared(reader.id, index + 1) {
      any entry in result.cleared { entry.number == index + 1 }
    } else {
      any change in result.changes { change.secret.number == index + 1 }
    }
  }

  claim every i in 1..result.changes.size {
    result.changes[i - 1].secret.number < result.changes[i].secret.number
  }

  claim every i in 1..result.cleared.size {
    result.cleared[i - 1].number < result.cleared[i].number
  }

  claim every change in result.changes {
    is_right(change.secret, state, reader)
      and not change.secret.cleared
      and change.advice == advice_for(change.secret.kind)
  }

  claim every entry in result.cleared { is_right(entry, state, reader) and entry.cleared }

  var changes = List<Change>(), cleared = List<Entry>()
  for secret in inventory.entries(state, reader) {
    if secret.cleared {
      cleared.push(secret)
    } else {
      changes.push(Change { secret, advice: advice_for(secret.kind) })
    }
  }

  Changes { closed_at, changes, cleared }
}

spec fn is_right(entry: Entry, state: State, reader: Access) -> Bool {
  entry.describes(state, reader.id, entry.number - 1)
    and (entry.known_to is not none) == (reader.part is :customer)
}

fn close(caller: SignedIn<Text>, request: Request, id: Str) -> Response {
  saved = database.write(request, caller, (state, tx) => {
    tx.allow_when_full()
    closer = access.to_change(state, tx, id, :close)
    state.update_case(closer.id, case => {
      case.closed_at = tx.now
      case.active_at = tx.now
    })

    tx.mark_response_secret()  // A repeat gets 409, and not the list.
    http.empty(204)
  })

  // The list is read afterward, since contrived secrets make `known_to` too slow for a write.
  if saved.status == 204 { http.json_of(200, show(caller, request, id)) } else { saved }
}

fn show(caller: SignedIn<Text>, request: Request, id: Str) -> Changes {
  database.read(request, state => {
    reader = access.to_read(state, caller, id, :list_secrets)
    closed_at =
      reader.case.closed_at else fail error.conflict("The case is still open.", code: "case_open")
    changes_for(state, reader, closed_at)
  })
}
