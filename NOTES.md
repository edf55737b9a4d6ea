# Notes

## Open questions about the spec
- **What is a score?** The spec doesn't say. Here it's a whole number, higher is better, and a record's score is the sum of its characters' scores. So it suits the logarithm of a probability, and a margin is then a ratio of odds.
- **Is a rival that's exactly the margin behind "within" it?** Here it is. So a tie is never accepted, even with a margin of 0.
- **Which position is the most useful to inspect?** Here it's one that tells the best record from the runner-up, and of those, the one where the scanner backs the best record least.
- **Should a very unlikely record be accepted if it has no rival?** Here it is, as the spec's rule is only about rivals. So a bill that's wrong on paper, 13.00 + 2.60 = 75.60, is accepted as 73.00 + 2.60 if the scanner gave that 7 one chance in a billion. The alternative is a limit on how far the checks may overrule the scanner.
- **Should an obstacle name as few checks as it can?** Here it names each check that failed along the way. With 20 rows that can each be mended and a total that can't, it names all 21 fields, and a person may retype them all. Trimming it would take more searches, out of the same work limit.
- **Should the search remember a failed check for the whole group?** Here it doesn't. If each of 20 rows can be mended in two ways, and their total can't be read at all, the answer is `:out_of_work`, though the total alone rules the page out. Remembering would cost memory and time on each step.
- **Should a pattern have an escape?** Here it can't ask for a literal 9, A, X or ?, so `:pattern("TAX-99")` fits TB7-12. An escape would change the meaning of patterns that already have that character.
- **Should a form that no page can pass be refused?** Here `:one_of([])`, or `:luhn` on a field of letters, is allowed, and each page then has no valid reading.

## Rules that must always hold
1. A record that I'm given has only characters that my scanner offered at those positions.
2. A record that I'm given fits every field's format and passes every check.
3. No valid record is more plausible than the best one, and no other is more plausible than the runner-up.
4. A record is never accepted while another valid one is within my margin of it, and its lead is never overstated.
5. I'm told that there's no valid reading only when there is none. Running out of work is a different answer.
6. The search never does more work than I allowed.
7. When there's a runner-up, looking at the position that I'm pointed to rules out it or the best record. I'm never pointed to a position where no character could suit the format.
8. The checks that I'm told stand in the way really can't all pass.
9. My own check is never given a text that doesn't fit its field's format.
10. An IBAN or a GS1 code that I'm given has a length that such a code can have.

## Other rules that a user would notice
- Every check digit scheme but `:icao` skips spaces and hyphens. Letters have to be capitals, and a code of fewer than two characters never passes.
- A character that doesn't suit its field's format, such as a space among `:digits`, can't give a code a right length. A check that reads one field twice may take work to find that its length is wrong.
- `:icao` passes a code that's all `<`, as an unused field is.
- A date with a two-digit year can't be in a range or an order, since its century is unknown. The year 00 is a leap year.
- A decimal may leave out the 0 before its point, and may not have a plus sign. A blank field isn't 0, so it fails any sum, range or order.
- Two texts with the same value, such as " 5" and "05", are different records, and so are rivals.
- Which of two tied records is called the best doesn't depend on the order in which alternatives were offered.
