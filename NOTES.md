# Notes

## What must always hold
1. Once text is secret, nobody is shown it in a message, subject, quote, preview, digest or search
   result of that case, even one that was written earlier, unless the customer clears it. Every
   occurrence of every other secret then stays masked. Text that anyone has marked, first or again,
   stays masked for good.
2. The same secret has the same placeholder throughout a case, and all other text is unchanged.
3. Nobody but the customer, their guests and staff can see a case.
4. Only the assigned engineer and the customer can reveal a secret, one at a time, and only briefly.
   A reveal can be read only by whoever made it.
5. The customer can reveal or clear only a secret that they added or an engineer shared.
6. Every reveal is listed for the customer, for good, their own too. Guests and other staff can't
   tell that there has been one.
7. If an engineer has read a secret through any reveal, or has seen a guess match all or part of it,
   the customer finds their name in its `known_to`, for good. That field tells nobody else anything.
8. The list that the customer gets at the close has every secret of the case: under `cleared` if
   it's cleared, and otherwise under `changes`.
9. A refused write changes nothing. It tells its writer nothing about a secret, unless the store
   refused it for its time or for lack of room (see below).
10. No number of marks by engineers uses up the customer's marks.
11. Only the customer or the engineer of an open case can rename it, and every view has its latest
    subject.
12. No text that anyone writes stops a list, digest, search, thread or closing list from being answered.
13. Anyone who signs up can be invited, and can be put on the staff. That leaves out older accounts
    that are named by an email address.

README.md's warnings say where the oldest data, or a damaged data file, falls short of these.

## Other rules
These are the ones that neither SPEC.md nor README.md gives.

### Secrets and marks
- A secret is its exact bytes, in one case. Another spelling, or its URL-encoded form, is another
  secret. It's masked inside longer words too, so a secret such as `admin` can be guessed from
  "[hidden-1]istrator".
- A secret has at least 3 bytes. A shorter value isn't detected, and can't be marked.
- Where one secret is inside another, only the longer one's placeholder shows. Where two overlap,
  both show, side by side. A detected piece of a known secret is a secret of its own.
- A placeholder that someone types is ordinary text.
- A message is searched for likely secrets only when it's sent, and not again by a later version.
- In a command or a sentence, a closing quote, bracket, comma, semicolon or full stop isn't taken as
  part of a password that's not in quotes.
- A connection string is a line of settings, with `;`, `,` or `&` between them, of which one besides the
  password has a well-known name, such as `Server` or `User Id`. So `DB_PASSWORD=k3;Zq=9vX` is one
  password. A string's password is named `Password`, `Passwd`, `Pwd`, `AccountKey` or `SharedAccessKey`.
- Its next setting is a separator, a name and an `=`, even in a URL such as
  `redis://:[REDACTED]@example.com`. Without one, the password ends as any value does, or with
  the quote or element around the string, or in a URL at the last `@` before the host's path.
- Where a whole connection string is a secret, its password or token is one too.
- A mark is trimmed of spaces, can't contain a placeholder, and needn't be in the thread yet.
- Marking a text that's secret already puts the marker's name in that secret's `marked_again_by`.
  Writing or marking a secret that an engineer added doesn't open it to the customer.
- A cleared secret keeps its number, counts toward the limits and can be revealed. Hiding it again
  has a mark's usual limits, so a text that no mark can equal (one of over 8,192 bytes, say) has to be
  marked in pieces.

### Who may have seen a secret
- A secret `was_visible` if it has ever been cleared, or if the thread was showing it, outside any one
  placeholder, when it was detected or marked. Old subjects count, masked with the secrets as they are
  then. So if `zebra99` is marked and then `zebra`, only the first was visible. For a secret from before
  this was recorded, "showing" means that its own placeholder is in an earlier message, or in the
  subject that the case was opened with.
- For `known_to`, an overlap counts even under a longer secret's placeholder, and at any one place. So
  `aba` overlaps `abab9` once the thread has `ababab9`.
- A piece of a secret doesn't count. Revealing or guessing a secret that lies wholly inside another
  names nobody on the longer one. Nor does revealing one that only overlaps it. So `known_to` can be
  empty for a secret of which an engineer has read a part.

### Cases
- Staff can't be the engineer of a case that they opened. An admin has to be assigned to reveal.
- An engineer's reveal ends early, and for good, if the case is closed or reassigned, or they leave
  the staff. A reveal's 60 seconds go by the server's clock, so if that's set back, they come round again.
- A closed case can't be reopened or reassigned, and takes no messages. Marks still work, and its list
  of what to change follows any later mark or clear.
- A close is saved before its list is built. If the reply is then a 5xx, the case may be closed, and
  `GET /cases/:id/changes` has the list.
- A quote or a preview is about the first 200 bytes of the masked message.
- A digest is fetched, not mailed. It previews each case's last three new messages, and its
  `secrets_to_change` leaves out those that are cleared.
- A share or a clear doesn't move a case up the list, or bring it into a digest. A reveal does, but
  only for the customer and the engineer. If they're on the staff, that takes `mine=true`.

### Limits
- A search has up to 500 bytes, a message 65,536 and a mark 8,192. A case has up to 1,000 messages,
  1,000 detected secrets and 50 guests, and a customer up to 1,000 cases, open or closed.
  Past those, a write is refused whole. There's no other quota, and nothing deletes a case or an account.
- The customer may add 200 secrets to a case by marking, and its engineers share another 200. A
  secret counts for whoever added it, and a detected one counts for neither side.
- A write needs room for each different secret in it, even one that the case has already. So a case
  with 1,000 detected secrets takes no message or rename in which one is detected, and a side that has
  used its 200 gets 409 for any mark.
- Every accepted rename counts toward the case's 100, even to the same subject. A repeat of its
  `Idempotency-Key` doesn't.
- A write that takes over a second to mask is refused with 422. That takes contrived text, such as
  megabytes of one letter and several long secrets of the same letter.
- When the store is full, a write gets 507. A small mark, a close and the removal of a guest may use
  its reserve, for as long as that lasts.
- The store's 422 and 507 may depend on the secrets, since a known one takes less time and room than
  a new one. So wrong guesses may be refused unseen where a right one is accepted.
- A member may have 16 requests open at once.

### Refusals
A rename, a share, a clear or a reveal is refused for the first of these that applies.

| Status | For | When |
|-|-|-|
| 400 | a rename | The subject is blank, or over 500 bytes |
| 404 | all | You have no part in the case |
| 403 `not_allowed` | all | Your part may not do this |
| 409 `case_closed` | a rename, an engineer's reveal | The case is closed |
| 409 `too_many_renames` | a rename | The case has been renamed 100 times |
| 409 `case_full` | a rename | It would have over 2 MiB of text, counting its old subjects |
| 409 `too_many_secrets` | a rename | It has no room for the secrets in the subject |
| 404 `no_such_secret` | a share, a clear, a reveal | No secret has that number |
| 403 `not_shared` | a clear, the customer's reveal | The secret isn't open to the customer |
| 409 `marked_secret` | a clear | Someone has marked the secret, first or again |
