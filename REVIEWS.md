# Reviews

## 2027-01-09, at b17b56c

ann is the customer, eve the engineer, sam other staff, gil a guest, and bob any other member.

I ran the built server. I tried the routes of a case as each of those and as an admin, repeats of an
`Idempotency-Key`, 130 simultaneous renames, a killed server, a full store, other readers' cursors,
extreme numbers and dates, accents in searches, 1.9 MB of logs with 990 hashes, and about 110 realistic
pastes. In 900 random cases of messages, renames, marks and clears, the masked text always agreed with a
model of my own. I found nothing wrong with access, reveals, renaming or the saved data.

### Bugs, worst first

**1. One short message from anyone stops the staff's list of cases, and staff can't mend it.**

- Input: bob signs up and sends `POST /cases` with `{"subject": "Question", "text": "What is [hidden-1"}`,
  which lacks its last bracket.
- Right answer: lists, digests and searches show that text at once. NOTES.md says that a typed
  placeholder is ordinary text.
- What it did: the case opened (201). sam's `GET /cases`, `GET /digest` and `GET /search?q=what` each
  then worked for 30 s and got 504. So the other cases on that page can't be listed either.
- A restart doesn't help. If bob closes his case, the list still fails, and even an admin can't be
  assigned to it (409) or mark the text (403).
- Text that ends that way breaks other views too, each after 30 s:
  - Once eve quotes such a message, `GET /cases/:id/messages` gets 504.
  - In a case opened with `DB_PASSWORD=hunter2 shows as [hidden-1`, `GET /cases/:id/secrets` gets 504.
    The close is saved but answers 500, and `GET /cases/:id/changes` gets 504. So the customer gets no
    list of what to change, unless she thinks of marking `hidden-1`.
  - After a rename to `Checkout shows [hidden-1`, gil's search for `checkout` gets 504.

**2. A detected password stays readable elsewhere in its case, if the text after it is hidden with it.**

- Input: ann opens a case with one of the texts below, and then writes `I typed Otter55 by hand too`.
- Right answer: the secret is `Otter55`, gil reads `I typed [hidden-1] by hand too`, and the rest of the
  first message is unchanged (SPEC.md, and rule 2). That's what happens with
  `Server=db;User Id=sa;Password=Otter55;Encrypt=true`.
- What it did: gil read `I typed Otter55 by hand too`. The first message looks safely masked, though
  it has lost other settings, and eve's reveal isn't the password:

  | First message | gil reads | eve's reveal |
  |-|-|-|
  | `Server=db; User Id=sa; Password=Otter55;Encrypt=true` | `Server=db; User Id=sa; Password=[hidden-1]` | `Otter55;Encrypt=true` |
  | `Password=Otter55;User Id=sa;Server=db` | `Password=[hidden-1] Id=sa;Server=db` | `Otter55;User` |
  | `redis://:[REDACTED]@example.com` | `redis://:[hidden-1]@example.com` | `[REDACTED]` |

**3. An `Authorization` header isn't masked unless there's a space before its scheme.**

- Input: a case opened with `{"Authorization":"Basic [REDACTED]"}`, as compact JSON has it, or with
  `curl -H 'Authorization:Basic [REDACTED]' https://example.com`.
- Right answer: `Basic [hidden-1]`, as it is with a space after the colon. README.md lists this header
  among what's detected, though it allows that some secrets are missed.
- What it did: gil read the whole credential, which is `ann:Otter55` in base64, and the closing list was
  empty. `{"Authorization":"Bearer Otter55abc"}` is left readable too.

### For the owner to decide

README.md or NOTES.md allows each of these. I saw each one, and it could hurt a user.

- **Other misses, close to forms that README.md lists.** gil could read the password in each of
  `My Password Is Otter55`, `my password is Sunshine!`, `my password is Daisy@home.1`,
  `mysql://app:[REDACTED]@db.example.com/shop`, `cd /tmp;mysql -uroot -pOtter55`,
  `C:\xampp\mysql\bin\mysql.exe -uroot -pOtter55`, `curl -su ann:Otter55 x`,
  `<wsse:Password>Otter55</wsse:Password>`, `define('DB_PASSWORD', './Otter55');`, and `IDENTIFIED BY` or
  `<password>` with its value on the next line.
- **Another spelling is another secret.** `p@ssw0rd` is readable beside `mysql://a:[REDACTED]@db`, and so
  is `Daisy2019` after "my password is Daisy2019!". A masked `admin` shows in "[hidden-1]istrator".
- **A password that's renamed away and then marked has `was_visible: false`,** though guests could read
  it. The customer may take that to mean that nobody saw it. This is NOTES.md's open question.
- **A cleared text stays readable when it's pasted as a password.** After ann clears `sunshine`, gil reads
  `FTP_PASSWORD=sunshine`, and the closing list has nothing to change.
- **Secrets can be guessed.** ann confirmed eve's password by writing it, and eve saw no sign on its
  entry. eve confirmed ann's by a rename, with no reveal, but was named in `known_to`.
- **`known_to` can be empty for a secret that an engineer has partly read.** eve marked and revealed
  `Otter55`, and wasn't named on `abcdef.Otter55x9`.
- **One list of 1,000 checksums uses up a case's secrets.** `DB_PASSWORD=Otter55` then gets 409.
- **A stranger can fill the store.** With 256 MB of memory, 6.3 MB of text from bob did it, and ann's next
  message got 507. Logging in, a handover and a dismissal still worked.
- **Passwords are in the data folder as plain text.**
