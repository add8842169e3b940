# Notes

## Open questions
- **Should a URL's name be judged alone when a password follows it, too?** Only a name with no
  password is. In `https://TOKEN:x-oauth-basic@github.com` the token is judged with the two slashes, so
  it may get a second placeholder that takes them in, or be missed.

## What must always hold
1. Once text is secret, nobody is shown it in a message, subject, quote, preview, digest or search
   result of that case, even one that was written earlier, unless the customer clears it. Every
   occurrence of every other secret then stays masked.
2. The same secret has the same placeholder throughout a case, and all other text is unchanged.
3. Only the assigned engineer and the customer can reveal a secret, one at a time, and only briefly.
   A reveal can be read only by whoever made it.
4. Every reveal is listed for the customer, for good, their own too. Guests and other staff can't
   tell that there has been one.
5. Nobody but the customer, their guests and staff can see a case.
6. The list that the customer gets at the close has every secret of the case: under `cleared` if
   it's cleared, and otherwise under `changes`.
7. A refused write saves nothing, and tells its writer nothing about a secret, unless the store
   refused it for its time or for lack of room (see below).
8. If an engineer has read a secret through any reveal, or has seen a guess match all or part of it,
   the customer finds their name on it, for good.
9. No number of marks by engineers uses up the customer's marks.
10. `known_to` tells nobody but the customer anything.
11. The customer can reveal or clear only a secret that they added or an engineer shared.
12. Text that anyone has marked, first or again, stays masked for good.
13. Only the customer or the engineer of an open case can rename it.
14. Every view of a case has its latest subject, and a refused rename changes nothing.
15. No text that anyone writes stops a list, digest, search, thread or closing list from being answered.
16. Anyone who signs up can be invited, and can be put on the staff. That leaves out older accounts
    that are named by an email address.

## Other rules
- Anyone may sign up, and there's no quota but the sizes below. Nothing deletes a case or an account.
- Only the customer and the assigned engineer write and mark. The customer sees placeholders too.
- The customer's guesses aren't tracked.
- A share lasts for good. Writing or marking a secret that an engineer added doesn't open it to the
  customer.
- A cleared secret keeps its number, counts toward the limits and can be revealed. It stays cleared
  if it's detected again, even as a real password, and only a mark hides it again.
- Hiding a cleared text again has a mark's usual limits. A side that has used its 200 marks gets 409,
  and a text that no mark can equal (one of over 8,192 bytes, say) has to be marked in pieces.
- A share, a clear or a rename doesn't move a case up the list, or bring it into a digest. A digest's
  `secrets_to_change` leaves out those that are cleared.
- A rename isn't a message. The new subject is checked and masked like the first, and is message 0.
  The old one is never shown or searched again, but its secrets stay on the case's list.
- Every accepted rename counts, even to the same subject. A repeat of its `Idempotency-Key` doesn't.
- A secret is its exact bytes, in one case. Another spelling, or its URL-encoded form, is another
  secret. It's masked inside longer words too, so a secret such as `admin` can be guessed from
  "[hidden-1]istrator".
- A secret has at least 3 bytes. A shorter value isn't detected, and can't be marked.
- Where one secret is inside another, only the longer one's placeholder shows. Where two overlap,
  both show, side by side. A detected piece of a known secret is a secret of its own, and so is the
  password or token in a connection string that's secret as a whole.
- In a command or a sentence, a closing quote, bracket, comma, semicolon or full stop isn't taken as
  part of a password that's not in quotes. A "!" is.
- A connection string's settings are on one line, with `;`, `,` or `&` between them. Its password is
  the one named `Password`, `Passwd`, `Pwd`, `AccountKey` or `SharedAccessKey`.
- A message is searched for likely secrets only when it's sent, and not again by a later version.
- A secret `was_visible` if the thread was showing it, outside any one placeholder, when it was
  detected or marked, or if it has ever been cleared. Nothing else changes that. So if `zebra99` is
  marked and then `zebra`, only the first was visible. For a secret that was saved before this was
  recorded, it means that its own placeholder is in an earlier message, or that it has been cleared.
  Message 0 there is the subject that the case was opened with.
- For `was_visible`, every subject that the case has had counts as if it were still in the thread,
  masked with the secrets as they are then. A secret that was saved before that rule keeps its answer.
- A mark is trimmed of spaces, can't contain a placeholder, and needn't be in the thread yet.
- Marking a text that's secret already puts the marker's name in that secret's `marked_again_by`.
- For `known_to`, an overlap is judged at each place in the subject and the messages, even under a
  longer secret's placeholder. So `aba` overlaps `abab9` once the thread has `ababab9`.
- For `known_to`, a rename is like writing a message, and every subject that the case has ever had
  counts as part of the thread, even for a guess that's made after it was replaced.
- For `known_to`, a right guess at someone else's secret counts for the secrets that it holds or
  overlaps. An engineer who marks `redis://:cachecow@db` when it's secret already is named on
  `cachecow` too. One who marks or writes `D=D`, which another added, is named on the password that
  it overlaps.
- A piece of a secret doesn't count. Revealing or guessing a secret that lies wholly inside another
  names nobody on the longer one. Nor does revealing one that only overlaps it. So `known_to` can be
  empty for a secret of which an engineer has read a part.
- `known_to` is worked out as if nothing had been cleared, so reading a cleared text names nobody.
- A close is saved before its list is built. If the reply is then a 5xx, the case may be closed, and
  `GET /cases/:id/changes` has the list.
- A placeholder that someone types is ordinary text.
- A closed case can't be reopened, reassigned or renamed, and takes no messages, or reveals by its
  engineer. Marks, shares, clears and the customer's reveals still work, and its list of what to change
  follows.
- An engineer's reveal ends early, and for good, if the case is closed or reassigned, or they leave
  the staff. The customer's never does. A reveal's 60 seconds go by the server's clock, so if that's
  set back, they come round again.
- Staff can't be the engineer of a case that they opened. An admin has to be assigned to reveal.
- A quote or a preview is about the first 200 bytes of the masked message.
- A digest is fetched, not mailed. It previews each case's last three new messages.
- A reveal moves a case up the list, or brings it into the digest, only for its customer and its
  engineer. If they're on the staff, that takes `mine=true`.
- Sizes: a subject or a search has up to 500 bytes, a message 65,536 and a mark 8,192. A case has up
  to 1,000 messages, 100 renames, 2 MiB of text with its old subjects, 1,000 detected secrets and 50
  guests, and a customer up to 1,000 cases. Past those, a write is refused whole.
- The customer may add 200 secrets to a case by marking, and its engineers share another 200. A
  secret counts for whoever added it, and a detected one counts for neither side.
- A write needs room for each different secret in it, even one that the case has already. So a case
  with 1,000 detected secrets takes no message or rename in which one is detected, and a side that has
  used its 200 gets 409 for any mark.
- A write that takes over a second to mask is refused with 422. That takes contrived text, such as
  megabytes of one letter and several long secrets of the same letter.
- When the store is full, a write gets 507. A small mark, a close and the removal of a guest may use
  its reserve, for as long as that lasts.
- The store's 422 and 507 may depend on the secrets, since a known one takes less time and room than
  a new one. So wrong guesses may be refused unseen where a right one is accepted.
- A member may have 16 requests open at once.
