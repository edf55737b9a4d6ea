# Reviews

## 2027-01-09, at abed524
I found two bugs, both in where a person is sent to look. I found no wrong record, lead or verdict, and no panic. Below, first choices score 0, and indexes count from 0.

**What I tried.** I compared 60,000 random pages, built from known answers, with a separate program that tries every combination, and none differed. They had every format and built-in check, ties, extreme scores and margins, tiny work limits, non-ASCII text, empty fields and positions, correction limits and marks. By hand I tried odd decimals and dates, a form with no fields, the gaps that are listed below, statements with a running balance and up to 40 misread rows, and invoices of up to 1,000 rows.

### Bugs
1. **When a decimal point is misread as a comma, a held page sends the person to other fields.**
   - Input: net, tax and total are `:decimal(2)`, and net and tax must add up to the total. Net is `13.00`, where the 3 may be an 8 (-100). Tax is `2.60`. Total is `15,60`, where the comma may be a point (-2,500). The margin and the page limit are 2,000.
   - Right answer: held, naming index 2 of total. README.md names the correction's own position unless the top character there suits the format, and no `:decimal(2)` has a comma third from its end. With `15:60` that position is named.
   - What it did: held, naming index 1 of net, where no answer can release the page. On ten rows of `13.30`, where each 3 may be an 8 (-900), with a total of `133,00`, a person who always reads rightly is asked 21 times. With `133:00` they're asked once.
2. **An amount that's too short for its format can have a position named.** This is minor, and costs one useless look.
   - Input: one `:decimal(2)` field, scanned as `1O` (the letter O), with no alternatives.
   - Right answer: no valid reading, and no position. No text of two characters fits, and README.md says that a field of the wrong length has no position. See also rule 7 in NOTES.md.
   - What it did: no valid reading, naming index 1. Once a 0 is confirmed there, there's still no valid reading.

### Gaps for the owner to decide
These follow the tickets or are already admitted, but could hurt a user.
- **A marked position is named again once all the useful ones are marked.** This is the open question in NOTES.md. A caller that asks until no position is named never stops.
- **That can happen while a look elsewhere would still settle the page.** Take `:digits` fields a and b, which must be in order. Field a is 3 or 8 (-100), and is marked. Field b is 9 or 4 (-200). At a margin of 1,000 it's too close and names a, so README.md's loop gives up. Confirming a 4 in b gets 3 and 4 accepted, unrivaled. Should such a page name other doubts in the connected fields?
- **When the work runs out after the best record is found, a costly correction is named ahead of the closest call.** Take the bill in case 5 of the ticket on marks, with a work limit of 4 and a margin of 20,000. It names index 0 of tax, where the two characters are 2,700 apart, and not index 1 of total, where they're 900 apart. The claims mean this, but the tickets define a closest call only as the two best characters being nearest in score.
- **A character that its check can never take may use up all the work.** Take an `:anything` field under `:luhn`, scanned as `4111111111111O11`, where each digit has two alternatives (-900 and -1,000) and the letter O has none. It's out of work after 100,000 tries, and names index 0, not the O.
- **A long invoice with no mistake in it can take the whole work limit.** Take a right sum of rows of `13.30`, where each 3 may be an 8 (-2,500), at a margin of 2,000. No rival can be within the margin, but the search goes on for a runner-up, as README.md says that it does. It's accepted after 0.3 s for 10 rows, 2.4 s for 100 and 24 s for 1,000.
