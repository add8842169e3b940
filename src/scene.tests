// Helpers for the tests that run the real server on a simulated network, disk and clock.
import json
import server/scenarios { Reply, TestClient, anonymous, as_user }
import ./main

pub fn with_server(scene: fn()) {
  scenarios.run(main.main, settings: ["ADMIN_NAME=boss", "ADMIN_PASSWORD=boss password"], scene)
}

pub fn sign_up(name: Str) -> TestClient {
  as_user(name).with_login(anonymous().post("/join", "name={name}&password={name}+password", :form))
}

pub fn log_in(name: Str) -> TestClient {
  as_user(name)
    .with_login(anonymous().post("/login", "name={name}&password={name}+password", :form))
}

pub fn hire(name: Str) -> TestClient {
  member = sign_up(name)
  expect log_in("boss").put("/staff/{name}", "").status() == 204
  member
}

pub fn assign(assigner: TestClient, case: Str, name: Str) -> Reply {
  assigner.put("{case}/engineer", json.object().put("name", name).finish())
}

pub fn invite(customer: TestClient, case: Str, name: Str) -> Reply {
  customer.post("{case}/guests", json.object().put("name", name).finish())
}

// Returns the new case's path.
pub fn open_case(customer: TestClient, subject: Str, text: Str) -> Text {
  body = json.object().put("subject", subject).put("text", text).finish()
  "/cases/{customer.post("/cases", body).text_at("id")}"
}

// The people in most tests. In their cases Ann is the customer, Eve the engineer, Sam other staff
// and Gil a guest.
pub data Cast { ann: TestClient, eve: TestClient, sam: TestClient, gil: TestClient }

pub fn Cast.new() -> Cast {
  Cast { ann: sign_up("ann"), eve: hire("eve"), sam: hire("sam"), gil: sign_up("gil") }
}

// Opens a case in which each has their part, and returns its path.
pub fn Cast.open(self, text: Str, subject: Str = "Help") -> Text {
  case = open_case(@ann, subject, text)
  _ = (assign(@eve, case, "eve"), invite(@ann, case, "gil"))
  case
}

// Runs the scene on a server that has just one case, whose first message is `text`.
pub fn with_case(text: Str, subject: Str = "Help", scene: fn(Text, Cast)) {
  with_server(() => {
    cast = Cast()
    scene(cast.open(text, subject), cast)
  })
}

pub fn say(writer: TestClient, case: Str, text: Str) -> Reply {
  writer.post("{case}/messages", json.object().put("text", text).finish())
}

pub fn rename(writer: TestClient, case: Str, subject: Str) -> Reply {
  writer.put("{case}/subject", json.object().put("subject", subject).finish())
}

pub fn mark(marker: TestClient, case: Str, text: Str) -> Reply {
  marker.post("{case}/secrets", json.object().put("text", text).finish())
}

pub fn start_reveal(engineer: TestClient, case: Str, secret: Int) -> Reply {
  engineer.post("{case}/reveals", json.object().put("secret", secret).finish())
}

pub fn share(engineer: TestClient, case: Str, secret: Int) -> Reply {
  engineer.post("{case}/secrets/{secret}/share", "")
}

pub fn clear(customer: TestClient, case: Str, secret: Int) -> Reply {
  customer.post("{case}/secrets/{secret}/clear", "")
}

// A refusal's status and code.
pub fn refusal(reply: Reply) -> Text { "{reply.status()} {reply.text_at("error")}" }

// The texts of a case's messages, as this reader sees them.
pub fn thread(reader: TestClient, case: Str) -> List<Text> {
  page = reader.get("{case}/messages")
  List.filled_by(page.int_at("items.size"), i => page.text_at("items.{i}.text"))
}

// One field of each entry in a reply's list, as JSON with spaces between.
pub fn column(reply: Reply, field: Str, list: Str = "items") -> Text {
  List.filled_by(reply.int_at("{list}.size"), i => reply.json_at("{list}.{i}.{field}")).join(" ")
}

// That column of the case's list of secrets.
pub fn of_secrets(reader: TestClient, case: Str, field: Str) -> Text {
  column(reader.get("{case}/secrets"), field)
}
