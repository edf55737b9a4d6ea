# Reviews

## 2027-01-09, at abed524
I found two bugs, both in where a person is sent to look. I found no wrong record, lead or verdict, and no panic. Below, first choices score 0, and indexes count from 0.

**What I tried.** I compared 60,000 random pages, built from known answers, with a separate program that tries every combination, and none differed. They had every format and built-in check, ties, extreme scores and margins, tiny work limits, non-ASCII text, empty fields and positions, correction limits and marks. By hand I tried odd decimals and dates, a form with no fields, the gaps that are listed below, statements with a running balance and up to 40 misread rows, and invoices of up to 1,000 rows.

### Bugs
1. **When a decimal point is misread as a comma, a held page sends the person to other fields.**
   - Input: net, tax and total are `:decimal(2)`, and net and tax must add up to the total. Net is `13.00`, where the 3 may be an 8 (-100). Tax is `2.60`. Total is `15,60`, where the comma may be a point (-2,500). The margin and the page limit are 2,000.
   - Right answer: held, naming index 2 of total. README.md names the correction's own position unless the top character there suits the format, and no `:decimal(2)` has a comma third from its end. With `15:60` that position is named.
   - What it did: held, naming index 1 of net, where no answer can release the page. On ten rows of `13.30`, where each 3 may be an 8 (-900), with a total of `133,00`, a person who always reads rightly is asked 21 times. With `133:00` they're asked once.
2. **An amount that's too short for its format can have a position named.** This is minor, and costs one useless look.
   - Input: one `:decimal(2)` field, scanned as `1O` (the letter O), with no alternatives.
   - Right answer: no valid reading, and no position. No text of two characters fits, and README.md says that a field of the wrong length has no position. See also rule 7 in NOTES.md.
   - What it did: no valid reading, naming index 1. Once a 0 is confirmed there, there's still no valid reading.

### Gaps for the owner to decide
These follow the tickets or are already admitted, but could hurt a user.
- **A marked position is named again once all the useful ones are marked.** This is the open question in NOTES.md. A caller that asks until no position is named never stops.
- **That can happen while a look elsewhere would still settle the page.** Take `:digits` fields a and b, which must be in order. Field a is 3 or 8 (-100), and is marked. Field b is 9 or 4 (-200). At a margin of 1,000 it's too close and names a, so README.md's loop gives up. Confirming a 4 in b gets 3 and 4 accepted, unrivaled. Should such a page name other doubts in the connected fields?
- **When the work runs out after the best record is found, a costly correction is named ahead of the closest call.** Take the bill in case 5 of the ticket on marks, with a work limit of 4 and a margin of 20,000. It names index 0 of tax, where the two characters are 2,700 apart, and not index 1 of total, where they're 900 apart. The claims mean this, but the tickets define a closest call only as the two best characters being nearest in score.
- **A character that its check can never take may use up all the work.** Take an `:anything` field under `:luhn`, scanned as `4111111111111O11`, where each digit has two alternatives (-900 and -1,000) and the letter O has none. It's out of work after 100,000 tries, and names index 0, not the O.
- **A long invoice with no mistake in it can take the whole work limit.** Take a right sum of rows of `13.30`, where each 3 may be an 8 (-2,500), at a margin of 2,000. No rival can be within the margin, but the search goes on for a runner-up, as README.md says that it does. It's accepted after 0.3 s for 10 rows, 2.4 s for 100 and 24 s for 1,000.

## 2027-01-09, at c8195ac
I found two more bugs: one in where a person is sent, and one in speed. I found no wrong record, lead or verdict, and no panic. The code is as it was for the review above, so its bugs are still open. First choices score 0, indexes count from 0, and the margin is 2,000 unless it's given.

**What I tried,** all from a separate program that imports the package. I followed a person who always reads rightly through pages where the work runs out, and through held pages of dates. I tried custom checks that store a large table, up to 100,000 alternatives at one position (10 s), a work limit of 5,000,000 (75 bytes a unit), and one form shared by 2,000 tasks. I also tried well-known sample codes for every scheme, sums that mix number formats, dates with a non-ASCII layout, `score_of` at its edges, positive scores, and the gaps in README.md that the last review didn't list.

### Bugs
1. **When the work runs out on one unreadable field, the person is sent to the sound fields first.**
   - Input: 30 rows and their total, all `:decimal(2)`, with a sum check. Each row is `130.30`, where each 3 may be an 8 (-900). The total has lost its point, and is `390900`, where each digit may be any other (-3,000).
   - Right answer: out of work, naming a position in the total. All the work went on that field alone, which makes it the "least settled" of README.md, and SPEC.md asks for the most useful position. Confirming any one of its six digits gives no valid reading, and blames the total. Confirming a row's digit can't change the verdict.
   - What it did: out of work, naming index 1 of the first row. It went through all 60 doubts in the rows before it named the total, so it took 61 looks where one would do.
2. **A custom check that stores a table makes every page take time in proportion to that table.**
   - Input: one `:digits` field, with `Check.custom("known account", ["account"], is_known(_, accounts))`. `accounts` is a `Set<Text>` of 1,000,000 ten-digit numbers, and `is_known(texts, known)` is `known.has(texts[0])`. Make the form once, and choose for 10,000 scans, each of a listed number with no doubts.
   - Right answer: all accepted, in well under a second. Each page takes no work, and the check is one lookup. README.md has time depend on the fields and their alternatives, and says to keep the form for the next page. The same numbers as a `:one_of` took 0.08 s in all.
   - What it did: all accepted, after 277 s. A page took 0.002 ms with 10 accounts, 1.3 ms with 100,000 and 28 ms with 1,000,000. A caller who wraps the set in `Frozen.of` gets 0.05 s in all, but nothing tells them to.

**The first bug of the last review happens with dates too.** Ten `DD/MM/YYYY` dates have to be in order, with a page limit of 2,000. The first nine are `13/01/2027` to `13/09/2027`, where the 3 may be an 8 (-2,100). The last is `80/11/2027`, where the 8 may be a 3 (-2,500). No day begins with an 8, but the held page names index 1 of the first date, and takes ten looks. With `B0/11/2027` it takes one.

### Gaps for the owner to decide
- **Misread points can run the work out, though each can be mended in only one way.** README.md admits that mistakes multiply. Take a right sum of rows scanned as `13,30`, where the comma may be a point (-1,500) and each 3 may be an 8 (-900). Ten rows are accepted, but 15 are out of work with no record, and take 11 looks. Twenty take 26. With `13:30` they're all accepted at once.
- **A misread country can run the work out, and the person is sent to digit after digit.** Take an `:anything` IBAN scanned as `OE89370400440532013000`, where the O may be a D (-3,000), and each digit may be any other (-1,000). Only the D gives a listed country, but it's out of work and names index 2. It takes 18 looks.
- **Confirming a character sets its score to 0, and README.md doesn't say so.** That upsets the floor on `choice.best.score` that README.md suggests, if the scanner's scores are positive. Take a 1 (95), and then a 3 (60) or an 8 (55), at a margin of 20. The record scores 155, and only 95 once a person has confirmed the 3.
- **A Luhn number or a 13-digit GS1 code that lost a digit is still "mended" and accepted,** even with a page limit of 2,000. In an `:anything` field, `400638133393`, where the last 3 may be a 0 (-900), is accepted as `400638133390`, unrivaled. README.md and a ticket both say that these need a pattern.
