# Notes

## Open questions about the spec
None.

## Rules that must always hold
1. A record that I'm given has only characters that my scanner offered at those positions. It fits every field's format and passes every check, so an IBAN or a GS1 code has a length that such a code can have.
2. No valid record is more plausible than the best one, and no other is more plausible than the runner-up.
3. A record is never accepted while another valid one is within my margin of it, and its lead is never overstated.
4. I'm told that there's no valid reading only when there is none, and the checks that are blamed really can't all pass. Running out of work is a different answer.
5. The search never does more work than I allowed.
6. A character suits a position if, and only if, some text of that length that fits the format has it there. So no valid record is lost.
7. My own check is never given a text that doesn't fit its field's format.
8. A record's list has all of its corrections and nothing else, each with its true cost.
9. My limits can only hold a page. A record is never accepted with a correction that's over one, and a page is held only if its best record has such a correction. They never change the best record, the runner-up, the lead or the work, or anything on a page that isn't held.
10. The position that I'm pointed to is worth a look, and is never one where no character could suit the format.
    - A held page always names a position where at least two different characters were offered. That's its costliest correction over a limit, if that's unmarked and its field wouldn't fit with any top-scoring character put back.
    - On any other page with a runner-up, a look there rules out the runner-up or the best record.
    - When the work runs out on a field by itself, the position is in such a field.
11. Marking positions as illegible changes nothing in a report but the position that's named, and that only if it's marked. I'm pointed to a marked position only when every other useful one is marked too, and never when there's no valid reading.

## Other rules that a user would notice
- Every check digit scheme but `:icao` skips spaces and hyphens. Letters have to be capitals, and a code of fewer than two characters never passes.
- A character that doesn't suit its field's format, such as a space among `:digits`, can't give a code a right length. A check that reads one field twice may take work to find that its length is wrong.
- `:icao` passes a code that's all `<`, as an unused field is.
- A date with a two-digit year can't be in a range or an order, since its century is unknown. The year 00 is a leap year.
- A decimal may leave out the 0 before its point, and may not have a plus sign. A blank field isn't 0, so it fails any sum, range or order.
- Two texts with the same value, such as " 5" and "05", are different records, and so are rivals.
- Which of two tied records is called the best doesn't depend on the order in which alternatives were offered.
- A failed check isn't remembered for its whole group, so a page with many mistakes can be `:out_of_work` though one check, other than a format or a code's length, rules it out.
- A form that no page can pass, such as one with `:one_of([])`, or `:luhn` on a field of letters, is allowed. Each page then has no valid reading.
- A limit for a field that the form lacks is refused even if the page has no valid reading.
- Of several mistakes in a form, the first is given, and fields come before checks. A scan that has the wrong fields is refused before a limit is.
