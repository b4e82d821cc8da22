# Reviews

## 2027-01-08, at 57511f9
**No bug found.** These were tried on the built program:

- 10,000 random plans of up to ten places, against a new minute-by-minute model written from
  README.md. They mixed all the moves and waits, holds, blocks and allowances, with names such as
  `9:30`, `until` and `except`. Every exit code and report agreed. Spacing, and the reason given
  under a stuck place, weren't compared.
- 6,000 damaged copies of the examples. Each got a report or a refusal, and none crashed.
- Miswritten set times, and set times, holds and allowances at the clock's limit.
- Letters of every alphabet against their capitals, control and invisible characters, kinds of
  space, a byte-order mark, CR LF and UTF-16.
- A plan given twice, through a link and through a pipe, the report fed back in, a folder, and closed
  input and output.
- 1,000 and 5,000 crates, each with a set time and a hold, which took 0.1 s and 2.7 s.

### For the owner to decide
Each of these follows README.md or NOTES.md, but the first five give the all clear where a planner
might not expect it. A `/` separates the lines of a plan.

1. **A missed time isn't reported.** This is the open question in NOTES.md. In `site calais / release
   ferry / vehicle ferry in calais / admit truck / wait until 6:00 / leave calais / vehicle truck in
   calais / wait 9h / enter ferry`, the 6:00 ferry sails at 9:00, with exit code 0. Should a late
   place be listed, or cost the all clear?
2. **A ferry can be boarded after it has sailed,** since all of outside is within reach. In `site
   calais / release ferry / vehicle ferry in calais / leave calais / admit truck / vehicle truck /
   wait 1h / enter ferry`, the truck boards an hour after the ferry left, with exit code 0. Along
   with the first, this makes a missed connection easy to overlook.
3. **The order of the declarations can decide the verdict.** `site hall / vehicle van in hall / admit
   anna / release anna / crate case in hall / admit a / person anna in hall / enter van / leave van /
   artwork a in hall / needs anna within 1 walls / enter case` exits with 0. With the artwork
   declared above Anna, it has a breach and exits with 1. Should the report say when it broke a tie?
4. **A moment's return restarts `at a time`.** An artwork with `needs cool except 15m at a time` that
   leaves the store for 15m, enters it, and at once leaves for 15m more, gets exit code 0 after 30
   minutes in the warm. Only `in all` catches that.
5. **Some second spellings of a condition are still accepted.** `condition υγρασία / condition
   ΥΓΡΑΣΙΑ / site s / provides ΥΓΡΑΣΙΑ / artwork a in s / avoids υγρασία` exits with 0. Accents tell
   names apart, as was asked, but Greek drops them in capitals, so this is the usual way to write
   that word. `humidité` and `HUMIDITE` pass too. So does `ﬁre`, pasted with a ligature, beside
   `fire` or `Fire`, though beside `FIRE` it's refused.
6. **Wide plans are slow,** as README.md says. 20,000 crated artworks took 35 s.
