# Support threads that hide secrets

Hosting customers paste configuration files into support conversations, passwords and all. This HTTP
service stores those conversations, finds the likely secrets in them, and shows a placeholder such as
`[hidden-1]` in place of each.

A *customer* opens a *case*, and one of the staff becomes its *engineer*. Those two write in it, while
other *staff* and the customer's invited *guests* can only read it. Everyone reads the masked text. If a
secret was missed, either writer can *mark* it, which hides it in earlier messages too. The engineer can
*reveal* a secret for a minute, and the customer sees a list of every reveal. Closing the case gives the
customer a list of what to change.

## Try it

Build the server, and start it with its first admin:

    stet build
    ADMIN_NAME=boss ADMIN_PASSWORD='a long password' tmp/main

It listens on 127.0.0.1:8080 and saves its data in data/. Set `HOST`, `PORT` or `DATA` to change those.
Run the rest in bash in another terminal, with curl 7.82 or later and Python 3.

    api() { curl -s "127.0.0.1:8080$2" -H "Authorization: Bearer $1" "${@:3}"; echo; }
    field() { python3 -c "import json, sys; print(json.load(sys.stdin)['$1'])"; }
    ann=$(curl -s 127.0.0.1:8080/join --json '{"name": "ann", "password": "a long password"}' | field token)
    boss=$(curl -s 127.0.0.1:8080/login --json '{"name": "boss", "password": "a long password"}' | field token)

Ann opens a case. The service finds `hunter2`, and she marks `zebra`, which it missed. The last reply
has the text `DB_PASSWORD=[hidden-1]\nI also tried [hidden-2]`.

    id=$(api $ann /cases --json '{"subject": "Site down", "text": "DB_PASSWORD=hunter2\nI also tried zebra"}' | field id)
    api $ann /cases/$id/secrets --json '{"text": "zebra"}'
    api $boss /cases/$id/messages

The admin takes the case and reveals the first secret. For 60 seconds, the last request answers
`{"text":"hunter2"}`.

    api $boss /cases/$id/engineer -X PUT --json '{"name": "boss"}'
    api $boss /cases/$id/reveals --json '{"secret": 1}'
    api $boss /cases/$id/reveals/1

Ann sees that reveal. She closes the case, and is told to change both secrets.

    api $ann /cases/$id/reveals
    api $ann /cases/$id/close -X POST

## Warnings

- **Detection is guesswork.** Read the masked thread, and mark what it [gets wrong](#what-it-detects).
- **The data folder holds the original messages unencrypted.** Protect it and its backups, and put the
  server behind TLS.
- **Anyone may sign up, so a stranger can fill the store,** and nothing frees it. Some 14 MB of
  contrived text fills a server of 512 MB. The service belongs behind the host's own customer sign-in.
- **A customer can work out any secret in their case,** by guessing at it and seeing what's masked. Their
  guesses aren't tracked, so staff should paste nothing that the customer mustn't know. An engineer can
  guess too, without a reveal, but is then [named to the customer](#who-may-know-a-secret).
- **A text that the customer has [cleared](#sharing-and-clearing) is readable by guests and all staff,**
  even if it's later pasted as a real password, until someone marks it.
- **A data file that's cut short after a crash still opens,** and the marks and reveals in the lost part
  are gone.
- **The earliest versions didn't record a mark of a text that was secret already,** so such a mark
  doesn't stop a clear.

## What's proved

`stet prove --thorough` checks these for every input. They assume that the store and sign-in work as
their library says, and describe what a request saves and answers if it finishes.

**Masking**
- Every occurrence of a case's secrets in its current subject and messages is wholly under a
  placeholder, even in text that was written earlier. A cleared secret is the only exception, and has no
  placeholder anywhere.
- A secret has one number for good, and its placeholder stands for exactly that secret. The rest of the
  text is shown unchanged, and the bytes under a placeholder make no difference to what's shown.
- All that's detected in a text becomes secret before the text is saved. A mark leaves its text secret
  and not cleared, and answers with its number. A repeated mark records the marker's name for good.
- A clear affects no other secret, and a secret with a recorded mark is never left cleared.
- Every message and subject after a case's first is saved exactly as it was sent. No message's original
  is ever changed or removed. Only a rename replaces a subject, and it keeps the old one.

**Who may do what**
- The access checks allow exactly the people in the [table of routes](#routes). No route can save a
  message, a rename, a secret, a close, a reveal, a share, a clear, a new guest or a change of engineer
  or role for anyone else.
- The lists of secrets, changes and reveals are built only for the customer and the engineer, and
  `known_to` only for the customer.
- The customer can reveal or clear only a secret that they added or an engineer shared.
- A hidden secret's text can be looked up only through a saved reveal, by whoever made it, for 60
  seconds. An engineer's reveal also needs an open case, and the assignment that's saved with it, which
  any handover ends. Nothing ends the customer's early.
- Reveals, shares and renames are saved in the name of whoever made them, and never changed or removed.

**Writes**
- A valid message, rename or mark is accepted if it's within the limits, unless the store refuses it.
  If a text repeats a secret, the proof needs room for every repeat.
- Whether one is refused, and what the refusal says, doesn't depend on any secret's text. This leaves
  out how long it takes, and the store's own refusals, such as 422 for a slow write and 507 when it's full.
- The customer's mark is refused for lack of room exactly if they have marked 200 of the case's secrets,
  and an engineer's exactly if its engineers have.
- A rename counts toward the case's 100 renames and 2 MiB, and can't pass either. It doesn't change the
  messages or when the case was last active, and a refused one changes nothing.

**The closing list**
- It has each secret once and in order, under `cleared` if it's cleared, and otherwise under `changes`
  with the advice for its kind. An entry has its placeholder, its saved kind, author and time, and
  whether it's shared and cleared. `times_revealed` is above 0 exactly if it has been revealed.
- `was_visible` is true exactly if the secret has ever been cleared, or if, when it was detected or
  marked, a message or any past or present subject had a copy that wasn't wholly under one placeholder.
  The proof leaves out secrets that were saved before that rule. They keep their answer, so **for those,
  false doesn't mean that nobody has read it.**

**Finishing**
- No text can cause an endless loop in showing a message and its quote, a case's digest entry or a page
  of search results, or in finding where each secret first appears.
- Cutting a preview or an excerpt always ends, and never crashes if the place to show is in the text. A
  preview has at most 220 bytes, and an excerpt at most 200 besides what it's about.
- **Nothing else is proved to finish without hanging or crashing,** and nothing is proved to be quick.

The compiler also checks that quotes, previews, digests and searches can read the saved thread only
masked, and that only opening a case, posting, renaming, marking and `known_to` can compare text with a
secret. The rules about who may change what are checked again at every write.

## What's only tested

`stet test --thorough --scripts` tries these on examples, on generated requests and against plain models.

- Detection is only tested, including where a secret starts and ends. So are the kind and author that
  are saved with a secret, which the proofs above go by.
- Tests check that each route sends what the proved code returns, and that a route which only reads, or
  which removes a guest, makes the right access check.
- They check that a case's first subject and message are saved as they were sent, that a share is saved
  for the right secret, and that the name on a message, a reveal or a mark is its maker's.
- They check the contents of previews, digests, searches and the list of reveals, and an entry's
  `first_place` and exact `times_revealed`. They also check that every view has only the latest subject,
  and that a rename, a share or a clear isn't news.
- They check which names are in `known_to`, and that an engineer who can tell two passwords apart is
  named on one.
- They check that guests, other staff and strangers get the same replies whatever the secrets are, and
  that guests and other staff can't tell whether there has been a reveal. Nothing else would catch a
  route that kept a copy of a message as it arrived.
- They check that a reveal goes by the server's clock and by the assignment that it was made under, and
  stays ended if its engineer leaves the staff and is hired again.
- They check the order and codes of refusals, that writes past the limits are refused, that a name with
  an `@` is refused, and that whoever signs up can be invited and hired.
- They try simultaneous requests, crashes, retries and data from earlier versions.
- They check that every list is answered in time, even for the largest cases and contrived secrets, that
  a write which takes too long changes nothing, and that a mark works when memory is full.

## Routes

Send a token as `Authorization: Bearer …`. Anyone who has no part in a case gets 404 for it.

| Route | Body or query | Who | What it does |
|-|-|-|-|
| `POST /join`, `/login` | `name`, `password` | anyone | Returns a `token`, which `POST /logout` ends |
| `GET /healthz` | | anyone | Answers 200 |
| `PUT`, `DELETE /staff/:name` | | admin | Adds a member to the staff, or removes them |
| `POST /cases` | `subject`, `text` | any member | Opens a case, as its customer |
| `GET /cases` | `mine`, `since` | any member | Lists your cases with previews. Staff get all, unless `mine=true` |
| `GET /digest` | `mine`, `since` | any member | Says what's new in them, by default in the last day |
| `GET /search` | `q`, `mine` | any member | Finds a phrase in their masked text, ignoring case and accents |
| `GET /cases/:id` | | any part | Gives the case's details, and your part in it |
| `PUT /cases/:id/subject` | `subject` | customer, engineer | Renames an open case |
| `GET /cases/:id/messages` | | any part | Gives the thread |
| `POST /cases/:id/messages` | `text`, `quote` | customer, engineer | Adds a message to an open case. It may quote another by its number |
| `POST /cases/:id/secrets` | `text` | customer, engineer | Marks a missed secret, or hides a cleared one again |
| `GET /cases/:id/secrets` | | customer, engineer | Lists the placeholders, with the masked line where each first appears |
| `POST /cases/:id/secrets/:number/share` | | engineer | Opens that secret to the customer, for good |
| `POST /cases/:id/secrets/:number/clear` | | customer | Stops masking a false alarm |
| `PUT /cases/:id/engineer` | `name` | staff | Assigns an open case. Once it's assigned, only its engineer or an admin may |
| `POST /cases/:id/guests` | `name` | customer | Invites a member |
| `DELETE /cases/:id/guests/:name` | | customer, that guest | Removes a guest |
| `POST /cases/:id/reveals` | `secret` | customer, engineer | Lists a reveal of the secret with that number, and returns its `path` |
| `GET /cases/:id/reveals/:number` | | whoever made it | Gives the secret's text, for 60 seconds |
| `GET /cases/:id/reveals` | | customer, engineer | Lists every reveal, and who it's `by`. Its `engineer` is null in the customer's |
| `POST /cases/:id/close` | | customer, engineer | Closes the case. Returns `changes`, each a `secret` and its `advice`, and `cleared` |
| `GET /cases/:id/changes` | | customer, engineer | Gives that list again |

Cases, digests, searches, messages and reveals come in pages, as `{"items": […], "next": …}`. Pass
`next` as `from` until it's null, even after a short page. A page has 50 items, or up to 200 with `limit`.
Times are RFC 3339, and message 0 is the subject. A write may have an `Idempotency-Key` header.
[NOTES.md](NOTES.md) has the limits on sizes, the order of refusals, and the other rules that aren't
given here.

## Fine points

### What it detects

- **Labels:** `DB_PASSWORD=…`, `"apiKey": "…"`, `define('AUTH_KEY', '…')`, `--token …`, "my password is …",
  `ENV DB_PASSWORD …` (or `SetEnv` or `fastcgi_param`), and `<password>…</password>`, also with CDATA.
- **Connections:** `mysql://app:…@db`, `mysql -p…`, `curl -uann:…`, `IDENTIFIED BY '…'`, and
  `Authorization: Basic …` or `Bearer …` in any letter case, with or without the space after the colon.
- **Private keys** in PEM form. Certificates and public keys are left alone.
- **Random-looking text:** long hex and base64, JWTs and generated passwords, but not UUIDs.
  In `https://NAME@host`, NAME is a secret exactly if it would be one standing alone.

It makes these kinds of mistake. When it does, mark the password.

- **A secret may be missed.** An `Authorization` header in escaped JSON is. The token in
  `https://TOKEN:x-oauth-basic@host` may be missed, or hidden with the slashes, and a mark mends a miss.
- **The wrong text after a label may be hidden.** `const password: string = "Otter55";` hides `string`.
- **Too much may be hidden, so that the password alone stays readable elsewhere.** That happens with
  `SET PASSWORD = PASSWORD('Otter55')`, `<password> Otter55 </password>` and `PWD={Otter55}`. In "my
  password is Daisy2019!", the "!" counts as part of the password.
- **A password may be only partly hidden,** as in `DB_PASSWORD=correct horse battery staple`.

In a connection string, a password ends before the next setting, so it's `Otter55` in
`Password=Otter55;User Id=sa`. It's cut short if it has what looks like a setting, as in
`Password=k3;Zq=9vX;Server=db` or `mysql://app:[REDACTED]@db`, or if it has a `;` and its label comes
straight after one. Quotes around a setting's value prevent that.

It takes in too much if a sentence goes on after it, as in `Server=db;Password=Otter55 fails`, or if no
other setting has a well-known name. The same happens if a URL's host has no dot or port and a later `@`
isn't in a setting, as in `redis://:[REDACTED]@home`.

### Sharing and clearing

A secret is *open to the customer* if they added it, or if an engineer has *shared* it. The customer can
reveal such a secret. They can also *clear* it as a false alarm, if nobody has marked it, so **sharing a
secret lets the customer make it readable.** Other secrets stay wholly hidden. A mark of a cleared text
hides it again, for good, under its old placeholder.

Sharing, clearing and the customer's reveals work on a closed case too, and a second share or clear
changes nothing. Each entry in the list of secrets says whether it's `shared` and `cleared`.

### Who may know a secret

For the customer, each secret's entry has `known_to`, which is null for the engineer. It names, sorted
and once each, everyone but the customer who has:

- revealed this secret, or one whose text contains it;
- written a message or a subject whose original text contains it;
- marked it, first or again, or marked again a secret whose text contains it; or
- marked or written another secret that overlaps it somewhere in the thread, and isn't wholly inside
  it there.

That may have been before or after the text became secret, and a name never goes. Old subjects count as
part of the thread, and a clear makes no difference, so reading a cleared text names nobody.
`times_revealed` and the list of reveals count only the secret that was asked for.

The names are worked out at each request. For the largest case that takes about 40 ms, or some seconds
and 200 MB if it's filled with 16 MB of contrived secrets.

### Renaming

A case can be renamed 100 times, and each new subject is checked and masked like the first. The old one
is never shown or searched again, but it stays in the data folder and counts toward the case's 2 MiB of
text, and its secrets stay on the case's list. A rename answers 204. It isn't a message, and doesn't move
the case up the list or bring it into a digest.

### Names

A sign-up whose name has an `@` gets 400 `bad_name`, since addresses aren't confirmed and anyone could
take one. `ADMIN_NAME` may have one. An older account still works, but **if its name looks like an email
address, it can't be invited or put on the staff,** so its owner needs a new account for that.
