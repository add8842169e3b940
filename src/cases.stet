// Opening a case, and reading its details.
import error
import json { Json }
import server/http { Created, Reply, Request, Response, SignedIn }
import server/verbs { Verbs }
import ./access { Access, Part }
import ./accounts
import ./messages { MessageText }
import ./secrets
import ./state { Case, database, State }
import ./texts
import ./threads { subject_number }

const max_cases_per_customer = 1_000

pub type Subject = Text where not it.is_blank() and it.size <= 500, "must have 1 to 500 bytes"

pub fn add_routes(edit router: http.Router<Text>) {
  router.write("POST /cases", open)
  router.read("GET /cases/:id", show)
}

data NewCase is Json { subject: Subject, text: MessageText }
data Opened is Json { id: Text }

fn open(caller: SignedIn<Text>, request: Request, new: NewCase) -> Response {
  database.write(request, caller, (state, tx) => {
    if state.cases.count_by(it => it.customer, tx.user_id) >= max_cases_per_customer {
      fail error.conflict("You have too many cases.", code: "too_many_cases")
    }

    id = tx.new_id()
    state.cases.insert(id, Case {
      customer: accounts.acting_person(tx),
      opened_at: tx.now,
      active_at: tx.now,
    })

    writer = access.to_change(state, tx, id, :write)
    secrets.learn_from(edit state, tx, writer, new.subject)
    secrets.learn_from(edit state, tx, writer, new.text)
    texts.add(edit state, id, subject_number, new.subject)
    _ = messages.append(edit state, tx, writer, new.text, quote: none)
    Created(Opened { id }).respond()
  })
}

pub data CaseView {
  id: Text,
  subject: Text,
  your_part: Part,
  customer: Text,
  engineer: Text?,
  guests: List<Text>,
  opened_at: Moment,
  closed_at: Moment?,
  message_count: Int,
}

pub CaseView is Json { writes_null = true }

pub fn view(state: State, reader: Access) -> CaseView {
  CaseView {
    id: reader.id,
    subject: state.threads.shown(reader.id, subject_number),
    your_part: reader.part,
    customer: reader.case.customer.name,
    engineer: reader.case.engineer?.name,
    guests: reader.case.guests.map(guest => guest.name),
    opened_at: reader.case.opened_at,
    closed_at: reader.case.closed_at,
    message_count: state.messages.count_under(reader.id),
  }
}

fn show(caller: SignedIn<Text>, request: Request, id: Str) -> CaseView {
  database.read(request, state => view(state, access.to_read(state, caller, id, :read)))
}
