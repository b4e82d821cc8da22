# Notes

## Open questions about the spec
None.

## Rules that must always hold
1. No artwork is ever duplicated or lost: everything is in exactly one place, and never inside itself.
2. Moving a container moves everything inside it, and nothing else.
3. A handover happens only when both sides are ready for it, and within reach of each other.
4. Every lapse is reported with its true times, even if it's allowed, lasts only a moment, or begins when nothing moves.
5. The custody history shows every change in what encloses an artwork.
6. The rehearsal always ends, and only when nobody can go on. Whoever is left waiting is named.
7. The list of moves has every move that's made, with its time. No step is skipped, and the clock never runs back.
8. A plan gets the all clear exactly when everyone finishes, no lapse is a breach and no time is missed. So it never does if it leaves a need depending on a reserve that will run out.
9. A plan is never rehearsed if a statement has a word that begins with `#`.
10. A plan is never rehearsed if two of its conditions differ only in capitals, in any alphabet.
11. A plan is never rehearsed if it declares no place.
12. Holds change no move, custody history or ending time.
13. A plan with no allowance, hold or wait for a set time gets the report and exit code that it got before there were any, and as fast, unless it has a misplaced line or a form feed at the start of a line.
14. Nobody gets past `wait until 6:00` before 6:00, and likewise for any other time.
15. Every missed time is reported with its true time.
16. A plan with a misplaced line is never rehearsed.

## Other rules
- A plan with any mistake isn't rehearsed. Every faulty line is reported, with its number. "The plan has no places" has no number, and is said only if no line is faulty.
- Under a declaration that repeats a name, or has none, a line is faulted only for what would be wrong in any place's script. A line with a misspelled kind isn't a declaration, so the lines under it belong to the place above.
- A line gets one message. If it has words such as `#12`, the message is about the first of them, whatever else is wrong. The line still declares the place or condition that it names before that word.
- A misplaced line's message is about its indentation, whatever else is wrong, unless it has such a word or no statement begins with its first word.
- A faulty declaration can be nested, and can make others nested, unless it has no name.
- A mistake's message shows any control character that it quotes as an escape, such as `\x1b`.
- Case and accents matter in names, but not how an accent was typed. Invisible characters, such as a zero-width space or joiner, are dropped.
- A `condition` line is compared with every one above it, so in `damp`, `Damp`, `damp` both later lines are mistakes.
- `SS` counts as the capital of `ß`, `I` as that of both `i` and `ı`, and `İ` as that of `i`. Different small letters tell conditions apart, as in `maße` and `masse`, or `kir` and `kır`.
- No place can be named `anyone`, `in`, `not` or `outside`.
- A place can't name itself as its partner or companion, or have two `provides`, `blocks` or `holds` lines for one condition.
- A plan is UTF-8, and its statements can't hold control characters other than tabs. Lines may end in LF, CR LF, CR or any of Unicode's other line breaks, and so does a comment.
- Form feeds at the start of a line, however many, add no line. One after any other text, even a space, ends its line.
- Any kind of space separates words, including a no-break one, and counts as one in indentation.
- A plan is refused if its waits and holds add up to more than 2^63 - 1 minutes. `wait until 6:00` counts as `wait 6h` does, however little of it is left to wait. An allowance doesn't count, but each of its times has the same limit.
- A place doesn't get a condition that it provides or holds itself.
- A reserve fills and drains whether or not anything is inside. What's set down beside an opened place is no longer served.
- A `hold` row names the nearest place around the need that holds the condition, since that one's reserve is the last to run out.
- The clock runs on only when nothing can move. The ending time includes waits after the last move.
- A place that's stuck before it comes to a set time is left waiting, and hasn't missed that time.
- A consent that's never used counts as being left waiting.
- A lapse that's too long still counts toward its line's total. Once the total is over `in all`, every later lapse is a breach, even one of a moment.
- A section of the report with nothing to say is left out.
- A need that's written twice is checked, and its breaches counted, twice. Each line has its own allowance and its own total.
