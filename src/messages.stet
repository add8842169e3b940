// Writing in a thread, and reading it.
import error
import json { Json }
import server/http { Created, Reply, Request, Response, SignedIn }
import server/saved_state { Tx }
import server/verbs { Verbs }
import ./access { Access }
import ./accounts
import ./detect/detect
import ./paging { Page, Wanted }
import ./secrets
import ./state { database, Message, State }
import ./texts
import ./threads { Threads }
import ./excerpts

pub type MessageText = Text
  where not it.is_blank() and it.size <= 65_536, "must have 1 to 65,536 bytes"

// A new secret is masked in the whole thread in one change, so this bounds how long that takes.
const max_messages = 1_000

pub fn add_routes(edit router: http.Router<Text>) {
  router.write("POST /cases/:id/messages", post)
  router.read("GET /cases/:id/messages", list)
}

// Adds a message to the end of the thread, and returns its number.
pub fn append(edit state: State, tx: Tx, to: Access, text: MessageText, quote: Int?) -> Int {
  proved require state.threads.has_secrets_of(to.id, text)

  number = state.messages.count_under(to.id) + 1
  texts.add(edit state, to.id, number, text)
  state.messages.insert((to.id, number), Message {
    author: accounts.acting_person(tx),
    sent_at: tx.now,
    quote,
  })

  state.update_case(to.id, case => case.active_at = tx.now)
  number
}

pub data NewMessage is Json { text: MessageText, quote: Int? }

fn check_message(state: State, to: Access, new: NewMessage) {
  count = state.messages.count_under(to.id)
  if count >= max_messages { fail texts.case_full() }
  texts.check_size(to, new.text)
  if new.quote is some(quoted) and not 1 <= quoted <= count {
    fail error.bad_request("The case has no such message to quote.", code: "no_such_message")
  }
}

// A write's reply is stored for repeats, and a secret that's marked later wouldn't be masked there.
// So this has none of the thread's text.
data Posted is Json { number: Int }

fn post(caller: SignedIn<Text>, request: Request, id: Str, new: NewMessage) -> Response {
  database.write(request, caller, (state, tx) => add_message(edit state, tx, id, new))
}

// All of the write belongs here, since this is what privacy.stet's proof covers.
pub fn add_message(edit state: State, tx: Tx, id: Str, new: NewMessage) -> Response {
  // A refusal comes before any comparison with the secrets, so it doesn't take longer for a guess.
  claim if fails {
    Threads.add_secrets never called and Threads.add_text never called
  }

  // An accepted message is the thread's next, exactly as it was sent.
  spec number = (old state).messages.count_under(id) + 1
  claim if succeeds {
    state.threads.written(id, number) == some(new.text.bytes)
      and state.messages.row((id, number)) is some(saved)
      and saved.quote == new.quote
      and saved.sent_at == tx.now
  }

  // A message that's allowed is accepted, if it fits.
  claim if access.to_change(old state, tx, id, :write) returns writer
      and detect.find_secrets(new.text) returns findings
      and (old state).messages.count_under(id) < 1_000
      and writer.case.size + new.text.size <= 2 << 20
      and (new.quote is none or 1 <= (new.quote else 0) <= (old state).messages.count_under(id))
      and (old state).threads.origins(id).count(origin => origin.kind is not :marked)
          + findings.size
        <= 1_000 {
    succeeds and result.status == 201
  }

  writer = access.to_change(state, tx, id, :write)
  check_message(state, writer, new)
  secrets.learn_from(edit state, tx, writer, new.text)
  Created(Posted { number: append(edit state, tx, writer, new.text, new.quote) }).respond()
}

// The start of a message, as a quote or a list shows it.
pub data Preview { number: Int, author: Text, sent_at: Moment, text: Text }

pub fn preview(state: State, reader: Access, number: Int) -> Preview {
  message = state.messages.get((reader.id, number)) else panic("messages are never removed")
  text = excerpts.preview(state.threads.shown(reader.id, number))
  Preview { number, author: message.author.name, sent_at: message.sent_at, text }
}

data MessageView { number: Int, author: Text, sent_at: Moment, quote: Preview?, text: Text }
MessageView is Json { writes_null = true }

fn view(state: State, reader: Access, number: Int, message: Message) -> MessageView {
  claim terminates

  MessageView {
    number,
    author: message.author.name,
    sent_at: message.sent_at,
    quote: message.quote.map(quoted => preview(state, reader, quoted)),
    text: state.threads.shown(reader.id, number),
  }
}

fn list(caller: SignedIn<Text>, request: Request, id: Str, wanted: Wanted) -> Page<MessageView> {
  database.read(request, state => {
    reader = access.to_read(state, caller, id, :read)
    rows = state.messages.all().under(reader.id)
    page =
      rows.page(wanted.from, wanted.limit, ((_, number), row) => view(state, reader, number, row))
    Page.of(page)
  })
}
