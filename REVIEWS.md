# Reviews

The owner has settled questions 1 to 11 below. Numbers 1, 7, 8 and 11 were fixed, and the rest stand
as limits that README.md gives.

## 2027-01-08, at 57511f9
**No bug found.** These were tried on the built program:

- 10,000 random plans of up to ten places, against a new minute-by-minute model written from
  README.md. They mixed all the moves and waits, holds, blocks and allowances, with names such as
  `9:30`, `until` and `except`. Every exit code and report agreed. Spacing, and the reason given
  under a stuck place, weren't compared.
- 6,000 damaged copies of the examples. Each got a report or a refusal, and none crashed.
- Miswritten set times, and set times, holds and allowances at the clock's limit.
- Letters of every alphabet against their capitals, control and invisible characters, kinds of
  space, a byte-order mark, CR LF and UTF-16.
- A plan given twice, through a link and through a pipe, the report fed back in, a folder, and closed
  input and output.
- 1,000 and 5,000 crates, each with a set time and a hold, which took 0.1 s and 2.7 s.

### For the owner to decide
Each of these follows README.md or NOTES.md, but the first five give the all clear where a planner
might not expect it. A `/` separates the lines of a plan.

1. **A missed time isn't reported.** This is the open question in NOTES.md. In `site calais / release
   ferry / vehicle ferry in calais / admit truck / wait until 6:00 / leave calais / vehicle truck in
   calais / wait 9h / enter ferry`, the 6:00 ferry sails at 9:00, with exit code 0. Should a late
   place be listed, or cost the all clear?
2. **A ferry can be boarded after it has sailed,** since all of outside is within reach. In `site
   calais / release ferry / vehicle ferry in calais / leave calais / admit truck / vehicle truck /
   wait 1h / enter ferry`, the truck boards an hour after the ferry left, with exit code 0. Along
   with the first, this makes a missed connection easy to overlook.
3. **The order of the declarations can decide the verdict.** `site hall / vehicle van in hall / admit
   anna / release anna / crate case in hall / admit a / person anna in hall / enter van / leave van /
   artwork a in hall / needs anna within 1 walls / enter case` exits with 0. With the artwork
   declared above Anna, it has a breach and exits with 1. Should the report say when it broke a tie?
4. **A moment's return restarts `at a time`.** An artwork with `needs cool except 15m at a time` that
   leaves the store for 15m, enters it, and at once leaves for 15m more, gets exit code 0 after 30
   minutes in the warm. Only `in all` catches that.
5. **Some second spellings of a condition are still accepted.** `condition υγρασία / condition
   ΥΓΡΑΣΙΑ / site s / provides ΥΓΡΑΣΙΑ / artwork a in s / avoids υγρασία` exits with 0. Accents tell
   names apart, as was asked, but Greek drops them in capitals, so this is the usual way to write
   that word. `humidité` and `HUMIDITE` pass too. So does `ﬁre`, pasted with a ligature, beside
   `fire` or `Fire`, though beside `FIRE` it's refused.
6. **Wide plans are slow,** as README.md says. 20,000 crated artworks took 35 s.

## 2027-01-08, second review, at 7a39600
**No bug found.** This one looked where the first didn't, again on the built program:

- The reason given under each stuck place, in 10,000 random plans. All 18,459 agreed with the
  positions and steps that came from replaying the report's moves.
- The promise that old plans are unchanged. Those plans got the same report and exit code from a
  build made before set times, and the 5,000 with no hold or allowance did from one made before
  those too. A loan of 1,000 crates was no slower than it was then.
- Signals while reading and writing, a terminal that hangs up, a socket, non-blocking pipes, a writer
  and a reader that stall for two minutes, a file size limit, and odd file names and arguments. No
  plan or report that was cut off that way got a verdict.
- 200,000 artworks, breaches, stuck places or mistakes, a million waits, 100 MB of comments, and
  names and lines of several megabytes. Each took under a second. A tour of three venues with 2,000
  crates, holds and four needs to an artwork took 1.9 s.

### For the owner to decide
An owner could fairly want each of these, but the first four give the all clear where a planner might
not expect it. The numbers go on from the list above, whose questions are still open.

7. **A set time that has gone by can hide a breach.** This makes question 1 more than a matter of
   being late. `condition cool / site store / provides cool / release a / admit a / artwork a in store
   / needs cool except 15m at a time / wait 20h / leave store / wait until 6:00 / enter store` exits
   with 0. A planner who meant the next morning has left the artwork out for ten hours, and the
   report says "a moment later", and allows it.
8. **A line goes to the wrong place if the plan is indented as a nest.** Indentation means nothing,
   so here the bust provides the rain, which doesn't harm it, and the exit code is 0. With `provides`
   above the bust, it's a breach. Should a line be refused if it's indented no further than an
   indented declaration that it belongs to?

       condition rain
       site yard
         artwork bust in yard
           avoids rain
         provides rain

9. **Opening a crate costs it none of its climate.** A case that `holds cool for 8h` is opened by
   customs outside, and the artwork goes back in after 10m. The case then keeps it cool for seven
   more hours, and with `except 15m at a time` the exit code is 0. Should opening empty a reserve?
10. **One word in two kinds of capitals is two conditions.** `condition STOẞ / condition STOSS / site
    s / provides STOSS / artwork a in s / avoids STOẞ` exits with 0, though either is refused beside
    `Stoß`. `TİTREŞİM` and `TITREŞIM` pass too. Refusing them would also refuse `MAẞE` beside
    `MASSE`, which are different words.
11. **A page break can put line numbers out by one.** A form feed at the start of a later line doesn't
    count as a line, but one at the very start of the plan does. So the mistake in `\fsite s / bad` is
    said to be on line 3.
