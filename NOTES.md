# Notes

## Open questions about the spec
None.

## Rules that must always hold
1. A record that I'm given has only characters that my scanner offered at those positions.
2. A record that I'm given fits every field's format and passes every check.
3. No valid record is more plausible than the best one, and no other is more plausible than the runner-up.
4. A record is never accepted while another valid one is within my margin of it, and its lead is never overstated.
5. I'm told that there's no valid reading only when there is none. Running out of work is a different answer.
6. The search never does more work than I allowed.
7. When there's a runner-up and the page isn't held, looking at the position that I'm pointed to rules out it or the best record. I'm never pointed to a position where no character could suit the format.
8. The checks that I'm told stand in the way really can't all pass.
9. My own check is never given a text that doesn't fit its field's format.
10. An IBAN or a GS1 code that I'm given has a length that such a code can have.
11. A record is never accepted with a correction that's over one of my limits, and a page is held only if its best record has one.
12. A record's list has all of its corrections and nothing else, each with its true cost.
13. A held page always names a position where the scanner offered at least two different characters.
14. My limits never change the best record, the runner-up, the lead or the work. A page that isn't held gets the report that it would get without them.
15. Marking positions as illegible changes nothing in a report but the position that's named.
16. If the position that would be named without marks isn't marked, it's still the one that's named.
17. I'm pointed to a marked position only when every other useful one is marked too, and never when there's no valid reading.
18. A held page never sends me away from its costliest correction over a limit, if that's unmarked and its field wouldn't fit with any top-scoring character put back.
19. When the work runs out on a field by itself, the position that's named is in such a field.
20. A character suits a position if, and only if, some text of that length that fits the format has it there. So no valid record is lost.

## Other rules that a user would notice
- Every check digit scheme but `:icao` skips spaces and hyphens. Letters have to be capitals, and a code of fewer than two characters never passes.
- A character that doesn't suit its field's format, such as a space among `:digits`, can't give a code a right length. A check that reads one field twice may take work to find that its length is wrong.
- `:icao` passes a code that's all `<`, as an unused field is.
- A date with a two-digit year can't be in a range or an order, since its century is unknown. The year 00 is a leap year.
- A date's layout has no escape, so a backslash there stands for itself.
- A decimal may leave out the 0 before its point, and may not have a plus sign. A blank field isn't 0, so it fails any sum, range or order.
- Two texts with the same value, such as " 5" and "05", are different records, and so are rivals.
- Which of two tied records is called the best doesn't depend on the order in which alternatives were offered.
- A failed check isn't remembered for its whole group, so a page with many mistakes can be `:out_of_work` though one check, other than a format or a code's length, rules it out.
- A form that no page can pass, such as one with `:one_of([])`, or `:luhn` on a field of letters, is allowed. Each page then has no valid reading.
- A limit for a field that the form lacks is refused even if the page has no valid reading. If the scan has the wrong fields too, that's the failure given.
- With no valid reading, marking the named position leaves none named, even if nothing offered at some other position suits the format either.
- An amount has no fixed length, so one that lost a character can still have a position named, such as the point of `15.6` in a `:decimal(2)`. Of several positions where nothing offered suits, the first is named.
