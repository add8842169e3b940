# Support threads that hide secrets

An HTTP support service that finds the passwords which customers paste into their messages, and
replaces each with a placeholder such as `[hidden-1]`. The assigned engineer can reveal one for a
minute, and the customer sees every reveal. Closing the case lists what to change.

## Running it

    stet build
    ADMIN_NAME=boss ADMIN_PASSWORD='a long password' tmp/main

It listens on 127.0.0.1:8080 and saves its data in data/. `HOST`, `PORT` and `DATA` change those.
**The data folder holds the original messages unencrypted,** so protect it and its backups, and put
the server behind TLS. In another terminal:

    api() { curl -s "127.0.0.1:8080$2" -H "Authorization: Bearer $1" "${@:3}"; echo; }
    field() { python3 -c "import json, sys; print(json.load(sys.stdin)['$1'])"; }
    ann=$(curl -s 127.0.0.1:8080/join --json '{"name": "ann", "password": "a long password"}' | field token)
    boss=$(curl -s 127.0.0.1:8080/login --json '{"name": "boss", "password": "a long password"}' | field token)

    id=$(api $ann /cases --json '{"subject": "Site down", "text": "DB_PASSWORD=hunter2\nI also tried zebra"}' | field id)
    api $ann /cases/$id/secrets --json '{"text": "zebra"}'
    api $boss /cases/$id/messages    # DB_PASSWORD=[hidden-1]\nI also tried [hidden-2]

    api $boss /cases/$id/engineer -X PUT --json '{"name": "boss"}'
    api $boss /cases/$id/reveals --json '{"secret": 1}'
    api $boss /cases/$id/reveals/1   # {"text":"hunter2"}, for the next 60 seconds
    api $ann /cases/$id/reveals
    api $ann /cases/$id/close -X POST

## Routes

In a case, you are its *customer*, its *engineer*, one of the other *staff*, or a *guest*. Anyone
else gets 404. All four can read the masked thread.

| Route | Body or query | Who | What it does |
|-|-|-|-|
| `POST /join`, `/login` | `name`, `password` | anyone | Returns a bearer `token`, which `POST /logout` ends |
| `PUT`, `DELETE /staff/:name` | | admin | Adds a member to the staff, or removes them |
| `POST /cases` | `subject`, `text` | any member | Opens a case, as its customer |
| `GET /cases` | `mine`, `since` | any member | Lists your cases, each with a preview. Staff get all, unless `mine=true` |
| `GET /digest` | `mine`, `since` | any member | What's new in them, by default in the last day |
| `GET /search` | `q`, `mine` | any member | Finds a phrase in their masked text, ignoring case and accents |
| `GET /cases/:id` | | all four | The case's details, and your part in it |
| `GET /cases/:id/messages` | | all four | The thread |
| `POST /cases/:id/messages` | `text`, `quote` | customer, engineer | Adds a message, which may quote an earlier one by its number |
| `POST /cases/:id/secrets` | `text` | customer, engineer | Marks a missed secret |
| `GET /cases/:id/secrets` | | customer, engineer | Lists the placeholders, with the masked line where each first appears |
| `PUT /cases/:id/engineer` | `name` | staff | Assigns the case. Once it's assigned, only its engineer or an admin may |
| `POST /cases/:id/guests` | `name` | customer | Invites a member |
| `DELETE /cases/:id/guests/:name` | | customer, that guest | Removes a guest |
| `POST /cases/:id/reveals` | `secret` | engineer | Lists a reveal of the secret with that number, and returns its `path` |
| `GET /cases/:id/reveals/:number` | | the engineer who made it | The secret's text, for 60 seconds |
| `GET /cases/:id/reveals` | | customer, engineer | Every reveal |
| `POST /cases/:id/close` | | customer, engineer | Closes the case, and returns what to change |
| `GET /cases/:id/changes` | | customer, engineer | That list again |

Cases, digests, searches, messages and reveals come in pages, as `{"items": […], "next": …}`. Pass
`next` as `from` until it's null, even after a short page, and set the size with `limit` (up to 200).
Times are RFC 3339, and message 0 is the subject. A write may have an `Idempotency-Key` header.

## What it detects

- **Labels:** `DB_PASSWORD=…`, `"apiKey": "…"`, `define('AUTH_KEY', '…')`, `--token …`, "my password is …".
- **Connections:** `mysql://app:…@db`, `Authorization: Basic …`, `mysql -p…`, `IDENTIFIED BY '…'`.
- **Private keys** in PEM form. Certificates and public keys are left alone.
- **Random-looking text:** long hex and base64, JWTs and generated passwords, but not UUIDs.

These are guesses, so some secrets will be missed and have to be marked.

## What's proved

Assuming that the store and sign-in work as their library says:

- After any request, every subject and message has each occurrence of each of its case's secrets
  wholly under a placeholder, whether it was written before or after the secret was found.
- A placeholder stands for exactly the secret that has its number, and a secret never loses its
  number. The rest of the text is shown unchanged. Once the placeholders are placed, the bytes
  under them make no difference to what's shown.
- Routes can get a secret's text from only one function. It answers only the current engineer
  of an open case, for a saved reveal of their own that's less than 60 seconds old.
- Reveals are never changed or removed, and each is in the name of the engineer who made it.
- The access check lets the customer, their guests and staff read a case, and nobody else, and lets
  only the customer and the engineer write or mark.
- The closing list has an entry for each of the case's secrets.

The compiler also keeps a message's original text private to src/masking.stet, so quotes, previews,
digests and searches can only be built from the masked text.

## What's only tested

Detection; that a secret isn't added twice; that each route makes the right access check and sends
what those functions return; the contents of previews, digests, searches, the reveal list and the
closing list; simultaneous requests, crashes and retries; and the largest case (test/largest.py).
