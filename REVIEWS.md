# Reviews

## 2027-01-09, at b17b56c

ann is the customer, eve the engineer, sam other staff, gil a guest, and bob any other member.

I ran the built server. I tried the routes of a case as each of those and as an admin, repeats of an
`Idempotency-Key`, 130 simultaneous renames, a killed server, a full store, other readers' cursors,
extreme numbers and dates, accents in searches, 1.9 MB of logs with 990 hashes, and about 110 realistic
pastes. In 900 random cases of messages, renames, marks and clears, the masked text always agreed with a
model of my own. I found nothing wrong with access, reveals, renaming or the saved data.

### Bugs, worst first

**1. One short message from anyone stops the staff's list of cases, and staff can't mend it.**

- Input: bob signs up and sends `POST /cases` with `{"subject": "Question", "text": "What is [hidden-1"}`,
  which lacks its last bracket.
- Right answer: lists, digests and searches show that text at once. NOTES.md says that a typed
  placeholder is ordinary text.
- What it did: the case opened (201). sam's `GET /cases`, `GET /digest` and `GET /search?q=what` each
  then worked for 30 s and got 504. So the other cases on that page can't be listed either.
- A restart doesn't help. If bob closes his case, the list still fails, and even an admin can't be
  assigned to it (409) or mark the text (403).
- Text that ends that way breaks other views too, each after 30 s:
  - Once eve quotes such a message, `GET /cases/:id/messages` gets 504.
  - In a case opened with `DB_PASSWORD=hunter2 shows as [hidden-1`, `GET /cases/:id/secrets` gets 504.
    The close is saved but answers 500, and `GET /cases/:id/changes` gets 504. So the customer gets no
    list of what to change, unless she thinks of marking `hidden-1`.
  - After a rename to `Checkout shows [hidden-1`, gil's search for `checkout` gets 504.

**2. A detected password stays readable elsewhere in its case, if the text after it is hidden with it.**

- Input: ann opens a case with one of the texts below, and then writes `I typed Otter55 by hand too`.
- Right answer: the secret is `Otter55`, gil reads `I typed [hidden-1] by hand too`, and the rest of the
  first message is unchanged (SPEC.md, and rule 2). That's what happens with
  `Server=db;User Id=sa;Password=Otter55;Encrypt=true`.
- What it did: gil read `I typed Otter55 by hand too`. The first message looks safely masked, though
  it has lost other settings, and eve's reveal isn't the password:

  | First message | gil reads | eve's reveal |
  |-|-|-|
  | `Server=db; User Id=sa; Password=Otter55;Encrypt=true` | `Server=db; User Id=sa; Password=[hidden-1]` | `Otter55;Encrypt=true` |
  | `Password=Otter55;User Id=sa;Server=db` | `Password=[hidden-1] Id=sa;Server=db` | `Otter55;User` |
  | `redis://:[REDACTED]@example.com` | `redis://:[hidden-1]@example.com` | `[REDACTED]` |

**3. An `Authorization` header isn't masked unless there's a space before its scheme.**

- Input: a case opened with `{"Authorization":"Basic [REDACTED]"}`, as compact JSON has it, or with
  `curl -H 'Authorization:Basic [REDACTED]' https://example.com`.
- Right answer: `Basic [hidden-1]`, as it is with a space after the colon. README.md lists this header
  among what's detected, though it allows that some secrets are missed.
- What it did: gil read the whole credential, which is `ann:Otter55` in base64, and the closing list was
  empty. `{"Authorization":"Bearer Otter55abc"}` is left readable too.

### For the owner to decide

README.md or NOTES.md allows each of these. I saw each one, and it could hurt a user.

- **Other misses, close to forms that README.md lists.** gil could read the password in each of
  `My Password Is Otter55`, `my password is Sunshine!`, `my password is Daisy@home.1`,
  `mysql://app:[REDACTED]@db.example.com/shop`, `cd /tmp;mysql -uroot -pOtter55`,
  `C:\xampp\mysql\bin\mysql.exe -uroot -pOtter55`, `curl -su ann:Otter55 x`,
  `<wsse:Password>Otter55</wsse:Password>`, `define('DB_PASSWORD', './Otter55');`, and `IDENTIFIED BY` or
  `<password>` with its value on the next line.
- **Another spelling is another secret.** `p@ssw0rd` is readable beside `mysql://a:[REDACTED]@db`, and so
  is `Daisy2019` after "my password is Daisy2019!". A masked `admin` shows in "[hidden-1]istrator".
- **A password that's renamed away and then marked has `was_visible: false`,** though guests could read
  it. The customer may take that to mean that nobody saw it. This is NOTES.md's open question.
- **A cleared text stays readable when it's pasted as a password.** After ann clears `sunshine`, gil reads
  `FTP_PASSWORD=sunshine`, and the closing list has nothing to change.
- **Secrets can be guessed.** ann confirmed eve's password by writing it, and eve saw no sign on its
  entry. eve confirmed ann's by a rename, with no reveal, but was named in `known_to`.
- **`known_to` can be empty for a secret that an engineer has partly read.** eve marked and revealed
  `Otter55`, and wasn't named on `abcdef.Otter55x9`.
- **One list of 1,000 checksums uses up a case's secrets.** `DB_PASSWORD=Otter55` then gets 409.
- **A stranger can fill the store.** With 256 MB of memory, 6.3 MB of text from bob did it, and ann's next
  message got 507. Logging in, a handover and a dismissal still worked.
- **Passwords are in the data folder as plain text.**

## 2027-01-09, a second review, at bd5dc97

The code is the same as above, so those findings are still open. I looked elsewhere, on the built server,
and found four more bugs. Nothing went wrong in these:

- Data saved by five earlier versions, back to a31e345. Every reader got what they had before.
- 300 races each of two assignments, and of a clear, two marks and a message. Ten kills while busy lost
  none of 6,595 accepted marks and reveals.
- A data file that's empty, missing or altered, and a second server on one folder: all refused. A linked
  folder works.
- 364,500 random mixtures of labels, quotes and Unicode, none of which was refused or caused a panic.
- Five real private keys, pasted in CRLF, JSON, YAML or a quoted mail, cut short, or over two messages.
- Small pages of lists, digests and searches, and a dismissed engineer's lists.
- 950 checksums after 1.9 MB of logs (0.06 s), and marks among 2 million placeholders with 256 MB of
  memory. No write of mine got the one-second 422.

I also tried odd member names, about 150 more pastes, and over 8,000 generated tokens and passwords.

### Bugs, worst first

**4. The wrong text after a label is hidden, and the password is readable beside the placeholder.**

- Input: ann opens a case with one of the texts below.
- Right answer: the password is hidden, and all other text is unchanged (SPEC.md). README.md allows a
  miss, but here the label is found, and the entry has `was_visible: false` for what isn't the password.
- What it did:

  | Message | gil reads | The reveal |
  |-|-|-|
  | `const password: string = "Otter55";` | `const password: [hidden-1] = "Otter55";` | `string` |
  | `password: &pw Otter55` (a YAML anchor) | `password: [hidden-1] Otter55` | `&pw` |
  | `<password>`, four spaces, and `Otter55` on the next line | `<password>[hidden-1]`, and then `Otter55` | four spaces |

  The first also turns a later message into `The connection [hidden-1] is right`, and the last puts a
  placeholder in place of other lines' indentation.

**5. A password stays readable elsewhere in its case, if what's before or around it is hidden with it.**
Bug 2 is about the text after it.

- Input: ann opens a case with one of the texts below, and then writes `I typed Otter55.`
- Right answer: gil reads `I typed [hidden-N].` For the first two, NOTES.md says that "the password in a
  connection string that's secret as a whole" is a secret of its own, and it is in
  `DB_SECRET="mysql://ann:Otter55@db/shop"`. For the rest, the secret is just `Otter55` (rule 2).
- What it did: the first message looks safely masked, but gil read `Otter55` in the second, and no
  secret is `Otter55`.

  | First message | The only secret |
  |-|-|
  | `DB_SECRET="Server=db;User Id=sa;Password=Otter55;"` | all that's in the quotes |
  | `DB_SECRET="jdbc:mysql://db/shop?user=ann&password=Otter55"` | all that's in the quotes |
  | `<property name="password">Otter55</property>` | `>Otter55</property>` |
  | `<password> Otter55 </password>` | `Otter55`, with both spaces |
  | `SET PASSWORD = PASSWORD('Otter55');` | `PASSWORD('Otter55` |
  | `password = b'Otter55'` | `b'Otter55` |
  | `password: **Otter55**` | `**Otter55**` |

**6. A member whose name is an email address can't be invited or put on the staff.**

- Input: `POST /join` with the name `gil@example.com`. ann then sends `POST /cases/:id/guests` with
  `{"name": "gil@example.com"}`.
- Right answer: 204, and the guest can read the case, since README.md says that the route "invites a
  member". If such names aren't wanted, the sign-up should be refused.
- What it did: the member signed up, logged in and opened a case, but the invitation got 404
  `no_such_member`, "Nobody has that name." An admin's `PUT /staff/gil@example.com` got 404 too. No route
  changes a name or confirms an address, and `eve@host` fares the same. An admin who's given such a
  name by `ADMIN_NAME` isn't affected.

**7. A token in a URL gets a second placeholder, and takes the URL's slashes with it.**

- Input: ann writes `The token is [REDACTED]`, and then
  `git clone https://[REDACTED]@github.com/a/b.git`.
- Right answer: `git clone https://[hidden-1]@github.com/a/b.git`, and one secret. SPEC.md says that the
  same secret gets the same placeholder, and that all other text is unchanged.
- What it did: gil read `git clone https:[hidden-2]@github.com/a/b.git`. The case has two secrets, and
  the second's reveal is `//ghp_3jGK…`. The other order gives two as well.

### For the owner to decide

README.md allows misses and false alarms. I saw each of these, and it could hurt a user.

- **A password can be only partly hidden,** and the list then has just that part. gil read
  `DB_PASSWORD=[hidden-1] horse battery staple`, `I use [hidden-1](w[z here` for `uK4P6zY#(w[z`, and
  `docker run -e DB_PASSWORD=[hidden-1]"vT2x9fLm app`. Of 100 generated passwords of 20 characters with
  any punctuation, in `mysql://app:…@db.example.com/shop`, 30 were hidden, 17 partly and 53 not at all.
- **More misses.** gil read `passphrase: 4 otters swim fast` (though `four otters…` is hidden), the second
  password in `curl -u ann:Otter55 -u bob:Badger66 x`, and
  `https://[REDACTED]@github.com/a/b.git`. He also read a whole private
  key that lacked its first line, where it followed a certificate that was cut short.
- **A false alarm is masked inside words.** After "It starts with -----BEGIN PRIVATE KEY----- and
  -----END PRIVATE KEY-----", `and` is a secret, and `Land` reads `L[hidden-1]`.
- **Rule 12 doesn't cover the oldest data.** Versions up to a382584 didn't record a mark of a text that
  was secret already. So after an upgrade, ann could clear a password that eve had marked.
- **A data file that's cut short after a crash still opens,** with only a line in the log. In my copy a
  mark and a reveal were gone, so the secret was readable again. After a clean stop, such a file is refused.
