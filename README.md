# Support threads that hide secrets

An HTTP support service that finds the passwords which customers paste into their messages, and
replaces each with a placeholder such as `[hidden-1]`. The assigned engineer can reveal one for a
minute, and so can the customer, if it's theirs or the engineer has shared it. The customer sees every
reveal and who may know each secret, and can clear a false alarm. Closing the case lists what to change.

## Running it

    stet build
    ADMIN_NAME=boss ADMIN_PASSWORD='a long password' tmp/main

It listens on 127.0.0.1:8080 and saves its data in data/. `HOST`, `PORT` and `DATA` change those.
**The data folder holds the original messages unencrypted,** so protect it and its backups, and put
the server behind TLS. In another terminal:

    api() { curl -s "127.0.0.1:8080$2" -H "Authorization: Bearer $1" "${@:3}"; echo; }
    field() { python3 -c "import json, sys; print(json.load(sys.stdin)['$1'])"; }
    ann=$(curl -s 127.0.0.1:8080/join --json '{"name": "ann", "password": "a long password"}' | field token)
    boss=$(curl -s 127.0.0.1:8080/login --json '{"name": "boss", "password": "a long password"}' | field token)

    id=$(api $ann /cases --json '{"subject": "Site down", "text": "DB_PASSWORD=hunter2\nI also tried zebra"}' | field id)
    api $ann /cases/$id/secrets --json '{"text": "zebra"}'
    api $boss /cases/$id/messages    # DB_PASSWORD=[hidden-1]\nI also tried [hidden-2]

    api $boss /cases/$id/engineer -X PUT --json '{"name": "boss"}'
    api $boss /cases/$id/reveals --json '{"secret": 1}'
    api $boss /cases/$id/reveals/1   # {"text":"hunter2"}, for the next 60 seconds
    api $ann /cases/$id/reveals
    api $ann /cases/$id/close -X POST

## Warnings

- **Anyone may sign up, so a stranger can fill the store,** and nothing frees it. Some 14 MB of
  contrived text fills a server of 512 MB. The service belongs behind the host's own customer sign-in.
- **Staff: a customer can work out any secret that's pasted into their case,** by guessing at it and
  seeing what's masked. Their guesses aren't tracked, so paste nothing that they mustn't know.
- **A cleared text is readable by guests and all staff, even if it's later pasted as a real password,**
  until someone marks it. Sharing a secret lets the customer clear it, unless it has been marked.

## Routes

In a case, you are its *customer*, its *engineer*, one of the other *staff*, or a *guest*. Anyone
else gets 404. All four can read the masked thread.

| Route | Body or query | Who | What it does |
|-|-|-|-|
| `POST /join`, `/login` | `name`, `password` | anyone | Returns a bearer `token`, which `POST /logout` ends |
| `PUT`, `DELETE /staff/:name` | | admin | Adds a member to the staff, or removes them |
| `POST /cases` | `subject`, `text` | any member | Opens a case, as its customer |
| `GET /cases` | `mine`, `since` | any member | Lists your cases, each with a preview. Staff get all, unless `mine=true` |
| `GET /digest` | `mine`, `since` | any member | What's new in them, by default in the last day |
| `GET /search` | `q`, `mine` | any member | Finds a phrase in their masked text, ignoring case and accents |
| `GET /cases/:id` | | all four | The case's details, and your part in it |
| `PUT /cases/:id/subject` | `subject` | customer, engineer | Renames an open case |
| `GET /cases/:id/messages` | | all four | The thread |
| `POST /cases/:id/messages` | `text`, `quote` | customer, engineer | Adds a message, which may quote an earlier one by its number |
| `POST /cases/:id/secrets` | `text` | customer, engineer | Marks a missed secret, or hides a cleared one again |
| `GET /cases/:id/secrets` | | customer, engineer | Lists the placeholders, with the masked line where each first appears |
| `POST /cases/:id/secrets/:number/share` | | engineer | Opens that secret to the customer, for good |
| `POST /cases/:id/secrets/:number/clear` | | customer | Stops masking a false alarm |
| `PUT /cases/:id/engineer` | `name` | staff | Assigns the case. Once it's assigned, only its engineer or an admin may |
| `POST /cases/:id/guests` | `name` | customer | Invites a member |
| `DELETE /cases/:id/guests/:name` | | customer, that guest | Removes a guest |
| `POST /cases/:id/reveals` | `secret` | customer, engineer | Lists a reveal of the secret with that number, and returns its `path` |
| `GET /cases/:id/reveals/:number` | | whoever made it | The secret's text, for 60 seconds |
| `GET /cases/:id/reveals` | | customer, engineer | Every reveal, and who it's `by`. Its `engineer` is null in the customer's |
| `POST /cases/:id/close` | | customer, engineer | Closes the case, and returns what to change |
| `GET /cases/:id/changes` | | customer, engineer | That list again |

Cases, digests, searches, messages and reveals come in pages, as `{"items": […], "next": …}`. Pass
`next` as `from` until it's null, even after a short page, and set the size with `limit` (up to 200).
Times are RFC 3339, and message 0 is the subject. A write may have an `Idempotency-Key` header.

A sign-up whose name has an `@` anywhere gets 400 `bad_name`, since addresses aren't confirmed, and
anyone could take one. An account from before that rule still logs in and works, but **if its name looks
like an email address, it can't be invited or put on the staff.** Its owner needs a new account for that.
`ADMIN_NAME` may have an `@`.

## Renaming

A rename answers 204. The new subject is checked and masked like the first, and takes its place as
message 0 in every view. The old one is never shown or searched again, though it stays in the data
folder, and its secrets stay on the case's list. A rename isn't a message, and doesn't move the case up
the list or bring it into a digest. It's refused for the first of these that applies:

| Status | When |
|-|-|
| 400 | The subject is blank, or over 500 bytes |
| 404 | You have no part in the case |
| 403 `not_allowed` | You're other staff, or a guest |
| 409 `case_closed` | The case is closed |
| 409 `too_many_renames` | It has been renamed 100 times |
| 409 `case_full` | It would have over 2 MiB of text, counting its old subjects |
| 409 `too_many_secrets` | It has no room for the secrets that are detected in the subject |

## Sharing and clearing

A secret is *open to the customer* if they added it, or an engineer has shared it. The customer can
reveal such a secret, and no handover, dismissal or close cuts their 60 seconds short. They can also
clear it, if it was detected and nobody has marked it. The case is then masked as if that text weren't
a secret, and other secrets stay wholly hidden. A mark of the text hides it again, for good, under its
old placeholder. Sharing, clearing and the customer's reveals work on a closed case too, and a second
share or clear changes nothing.

Each entry has `shared` and `cleared`. The closing list has `changes`, each a `secret` and its
`advice`, and `cleared`, which is the plain entries of those that are cleared.

A share, a clear or a reveal is refused for the first of these that applies:

| Status | When |
|-|-|
| 404 | You have no part in the case |
| 403 `not_allowed` | Your part may not do this |
| 409 `case_closed` | It's the engineer's reveal, and the case is closed |
| 404 `no_such_secret` | No secret has that number |
| 403 `not_shared` | You're the customer, and the secret isn't open to you |
| 409 `marked_secret` | It's a clear, and someone has marked the secret, first or again |

## Who may know a secret

An engineer can guess at a secret, and see from the masking whether the guess is right. So each entry
in the list of secrets and in the closing list has `known_to`. It names, sorted and once each,
everyone but the customer who has:

- revealed this secret, or one whose text contains it;
- written a message or a subject whose original text contains it;
- marked it, first or again, or marked again a secret whose text contains it; or
- marked or written another secret that overlaps it somewhere in the thread, and isn't wholly inside
  it there.

That may have been before or after the text became secret, and a name never goes. A clear makes no
difference to it, and the thread here includes every subject that the case has had. For the engineer
the field is null. `times_revealed` and the list of reveals count only the secret that was asked for.

The names are worked out each time that the customer asks. For the largest case that takes about
40 ms, or some seconds and 200 MB if it's filled with 16 MB of contrived secrets.

## What it detects

- **Labels:** `DB_PASSWORD=…`, `"apiKey": "…"`, `define('AUTH_KEY', '…')`, `--token …`, "my password is …",
  `ENV DB_PASSWORD …` (or `SetEnv` or `fastcgi_param`), and `<password>…</password>`, also with CDATA.
- **Connections:** `mysql://app:…@db`, `Authorization: Basic …` or `Bearer …` in any letter case and
  with or without a space after the colon, `mysql -p…`, `curl -uann:…`, `IDENTIFIED BY '…'`.
- **Private keys** in PEM form. Certificates and public keys are left alone.
- **Random-looking text:** long hex and base64, JWTs and generated passwords, but not UUIDs.
  In `https://NAME@host`, NAME is a secret exactly if it would be one standing alone.

These are guesses, so some secrets will be missed and have to be marked. In "my password is
Daisy2019!", the "!" is part of the password, so `Daisy2019` alone isn't masked until it's marked.
In `https://TOKEN:x-oauth-basic@host`, the token may be missed, or hidden together with the slashes
before it. A mark mends a miss.

**In a connection string, a password ends before the next setting,** which is a separator, a name and
an `=`. So it's `Otter55` in `Password=Otter55;User Id=sa`, and in `redis://:[REDACTED]@example.com`.
Otherwise it ends as any value does, or with the quote or element around the string, or in a URL at the
last `@` before the host's path. A line of settings is a connection string if one of the others has a
well-known name, such as `Server`, `Database` or `User Id`, so `DB_PASSWORD=k3;Zq=9vX` is one password.
Where the whole string is a secret, its password or token is one too.

The text can't always settle this. When the rule is wrong, mark the password:
- It's cut short if it has what looks like a setting, as in `Password=k3;Zq=9vX;Server=db` or
  `mysql://app:[REDACTED]@db`, or has any `;` and its label comes straight after one. Quotes around a
  setting's value prevent that.
- It takes in too much if a sentence goes on after it, as in `Server=db;Password=Otter55 fails`, if no
  other setting is well known, or if a URL's host has no dot or port and a later `@` isn't in a
  setting, as in `redis://:[REDACTED]@home`.

## What's proved

The proofs assume that the store and sign-in work as their library says. They say what a request saves
and answers if it finishes. **That it finishes, without hanging or crashing, is proved only of the parts
named next.**

**Answering**
- No text can cause an endless loop in showing a message with its quote, in a case's entry in a digest,
  in a page of search results, or in finding where each secret first appears. That says nothing of how
  long they take.
- Cutting a preview or an excerpt always ends, and never crashes if the place to show is in the text.
  A preview has at most 220 bytes, and an excerpt at most 200 besides what it's about.

**Masking**
- After any request, every current subject and message has each occurrence of each of its case's
  secrets wholly under a placeholder, whether it was written before or after the secret was found. The
  only exception is a secret that's cleared, and that has no placeholder anywhere.
- Only the customer can clear a secret, and only one that they added or an engineer shared. A clear
  affects no other secret. A secret that anyone has marked, first or again, is never left cleared.
- No route saves a subject or a message until all that's detected in it is among the case's secrets.
  A mark that succeeds leaves its text among them, not cleared, and answers with that secret's number.
- A placeholder stands for exactly the secret that has its number. A secret has one number, and
  never loses it. The rest of the text is shown unchanged. Once the placeholders are placed, the
  bytes under them make no difference to what's shown.
- A message is saved exactly as it was sent. For the subject and message that open a case, that's only
  tested.
- No route changes or removes the original of a message. Only a rename replaces a subject, and the
  original of the old one is kept.

**Renaming**
- An accepted rename saves its subject as message 0, exactly as it was sent. It changes neither the list
  of messages nor the time that the case was last active.
- It counts toward the case's 100 renames and 2 MiB of text, and can't take the case past either.
- A rename that the service refuses changes nothing.
- No route can replace a subject for anyone but the customer or the engineer of an open case, and each
  rename is saved in the name of whoever made it, for good.

**Seeing and guessing**
- A route can look up a hidden secret's text only through a saved reveal, for whoever made it, and for
  60 seconds. They have to be the customer, or the current engineer of an open case.
- An engineer's reveal works only under the assignment that's saved with it, and every handover starts
  a new one. Nothing ends the customer's reveal early.
- A reveal by the customer is saved only for a secret that they added or an engineer shared.
- Reveals and shares are never changed or removed, and each is in the name of whoever made it.
- Whether the service refuses a message, a rename or a mark, and what it then says, doesn't depend on
  the text of any secret. This leaves out how long a request takes, and the store's own refusals, such
  as the 422 for a write that takes over a second and the 507 when it's full. An accepted write does
  show whether a guess was right, so **an engineer can work out a secret without a reveal.** That
  they're then named in `known_to` is only tested.
- A mark of a text that's secret already leaves the marker's name on that secret's entry, for good.
- A valid message, rename or mark from someone who may write is accepted if it's within the limits,
  unless the store refuses it. If a text repeats a secret, the proof needs room for every repeat.
- The customer's mark is refused for lack of room exactly if they have marked 200 of the case's
  secrets themselves, and an engineer's exactly if its engineers have.

**Who may do what**
- The access checks allow exactly those that the table above lists to read, write, mark, invite,
  remove a guest, assign or take over, reveal, share, clear, close, list secrets and reveals, or
  change the staff.
- No route can save a message, a secret, a close, a reveal, a share, a clear, a new guest, a change
  of engineer or a change of role for anyone else. The lists of secrets, changes and reveals are built
  only for the customer and the engineer.

**The closing list**
- It has one entry for each of the case's secrets, in order: under `cleared` if the secret is cleared,
  and otherwise under `changes`, with the advice for its kind. An entry has its placeholder, the kind,
  author and time that were saved with it, and whether it's shared and cleared. `times_revealed` is
  above 0 exactly if the secret has been revealed.
- `was_visible` is true if the secret has ever been cleared. Otherwise it's true exactly if, when the
  secret was detected or marked, the thread already had a copy that wasn't wholly under one placeholder.
  Every subject that the case has had counts, as if it were still in the thread. The proof leaves out
  secrets that were saved before that rule. They keep their answer, so **for those, false doesn't mean
  that nobody has read it.**
- In both lists, `known_to` is null exactly if the reader isn't the customer, and it isn't even
  worked out for anyone else.

The compiler also checks that quotes, previews, digests and searches can only read the saved thread
masked, and that only opening a case, posting, renaming, marking and `known_to` can compare text with a
secret (package.stet and src/main.stet). The rules in `State.rules` about who may change what are
checked again at every write.

## What's only tested

- Detection itself, including where a secret starts and ends.
- That each whole request for a list, digest, search, thread or closing list is answered in time,
  whatever has been written, and that working out `known_to` ends.
- That a name with an `@` is refused, and that whoever signs up can be invited and hired.
- That the kind and author saved with a secret are the right ones. The rules above go by those when
  they say who added a secret, or that it was first marked.
- That the name shown on a message, a reveal or a mark is that of the account which made it.
- That a route which only reads, or which removes a guest, makes the right access check, and that each
  route sends what the proved code returns.
- The contents of previews, digests, searches and the reveal list, and an entry's `first_place` and
  exact `times_revealed`. src/model.tests compares the thread and the lists with a plain model.
- Which names are in `known_to`. src/guessing.tests and src/exposure.tests compare them with plain
  models, and the first checks that an engineer who can tell two passwords apart is named on one.
- That guests, other staff and strangers get the same replies whatever the secrets are. Nothing else
  would catch a route that kept a copy of a message as it arrived.
- That guests and other staff can't tell whether there has been a reveal.
- That a reveal is timed by the server's clock, is saved with the assignment that it was made under,
  and stays ended if its engineer leaves the staff and is hired again.
- That a share is saved for the secret that was asked for, that neither it nor a clear moves a case up
  the list, and the order and codes of their refusals.
- That every view has the latest subject and none has an old one, that a rename isn't news in a digest,
  and the order and codes of its refusals.
- That data from earlier versions still opens, with its secrets and their `was_visible` as they were,
  even after a rename (test/upgrade.py).
- That writes past the limits are refused, and simultaneous requests, crashes and retries.
- The largest case, that a write which takes too long gets 422 and changes nothing, that contrived
  secrets don't keep the names from the customer, and that a mark works when memory is full
  (test/largest.py).
