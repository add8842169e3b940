# Notes

## Open questions
- **May other staff and guests write?** The spec says that they "see only the masked thread", so
  they can't. A writer can test a guess at a password, since a right guess comes back as its
  placeholder. Only the customer and the assigned engineer write.
- **Does the customer see their own secrets?** The spec gives revealing to the engineer alone, so
  the customer sees placeholders too, with the line that each one is on.
- **Can a false alarm be undone?** No: "once text is marked secret", it stays so.

## What must always hold
1. Once text is secret, nobody is shown it in a message, subject, quote, preview, digest or search
   result of that case, even one that was written earlier.
2. The same secret has the same placeholder throughout a case, and all other text is unchanged.
3. Only the assigned engineer can see a secret, one at a time, and only briefly.
4. Every reveal is listed for the customer, for good.
5. Nobody but the customer, their guests and staff can see a case.
6. The list that the customer gets at the close has every secret of the case.
