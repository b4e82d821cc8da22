# Notes

## Rules that must always hold
1. No artwork is ever duplicated or lost: everything is in exactly one place, and never inside itself.
2. Moving a container moves everything inside it, and nothing else.
3. A handover happens only when both sides are ready for it, and within reach of each other.
4. No step is skipped, and the clock never runs back. Nobody gets past `wait until 6:00` before 6:00, and likewise for any other time.
5. The rehearsal always ends, and only when nobody can go on. Whoever is left waiting is named.
6. The report has every move, every change in what encloses an artwork, every lapse and every missed time, each with its true times. That includes a lapse that's allowed, lasts only a moment, or begins when nothing moves.
7. A plan gets the all clear exactly when everyone finishes, no lapse is a breach and no time is missed. So it never does if it leaves a need depending on a reserve that will run out.
8. Holds change no move, custody history or ending time.
9. A plan with any mistake is never rehearsed. That includes a misplaced line, a statement with a word that begins with `#`, two conditions that differ only in capitals, in any alphabet, and a plan that declares no place.

## Other rules
### Text and names
- A plan is UTF-8, and its statements can't hold control characters other than tabs. Lines may end in LF, CR LF, CR or any of Unicode's other line breaks, and so does a comment.
- Form feeds at the start of a line, however many, add no line. One after any other text, even a space, ends its line.
- Any kind of space separates words, including a no-break one, and counts as one in indentation.
- Case and accents matter in names, but not how an accent was typed. Invisible characters, such as a zero-width space or joiner, are dropped.
- No place can be named `anyone`, `in`, `not` or `outside`.
- A place can't name itself as its partner or companion, or have two `provides`, `blocks` or `holds` lines for one condition.
- A `condition` line is compared with every one above it, so in `damp`, `Damp`, `damp` both later lines are mistakes.
- `SS` counts as the capital of `ß`, `I` as that of both `i` and `ı`, and `İ` as that of `i`. Different small letters tell conditions apart, as in `maße` and `masse`, or `kir` and `kır`.

### Messages about mistakes
- Every faulty line is reported, with its number. "The plan has no places" has no number, and is said only if no line is faulty.
- A line gets one message. That's about its first word such as `#12`, if it has one, then about its indentation, if it's misplaced, and only then about anything else. A line whose first word begins no statement is never called misplaced.
- A line with a word such as `#12` still declares the place or condition that it names before that word.
- A faulty declaration can be nested, and can make others nested, unless it has no name.
- Under a declaration that repeats a name, or has none, a line is faulted only for what would be wrong in any place's script. A line with a misspelled kind isn't a declaration, so the lines under it belong to the place above.
- A message shows any control character that it quotes as an escape, such as `\x1b`.

### The rehearsal and its report
- The ending time includes waits after the last move.
- A place that's stuck before it comes to a set time is left waiting, and hasn't missed that time.
- A reserve fills and drains whether or not anything is inside.
- A `hold` row names the nearest place around the need that holds the condition, since that one's reserve is the last to run out.
- A need that's written twice is checked, and its breaches counted, twice. Each line has its own allowance and its own total.
- A section of the report with nothing to say is left out.
