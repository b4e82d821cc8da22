# Crates, Trucks and Couriers

`rehearse` tries out an artwork's journey before it's made. You write a plan that gives each site,
vehicle, crate, person and artwork a small script. The command runs the scripts together, and prints
the moves and each artwork's custody history. It also tells you if a handling condition was broken,
if a time was missed, or if anyone was left waiting.

## Rehearsing a plan

Build the command, and give it a plan. With no file, it reads standard input.

    stet build
    tmp/main examples/mishap.plan

That file has this plan in it:

```
# The truck can't get into the store, so the case crosses the yard. Then nobody lets Anna aboard.

condition climate

site depot
  release truck

site store in depot
  provides climate
  release case
  release anna

vehicle truck in depot
  provides climate
  admit case
  wait 10m
  leave depot

crate case in store
  leave store
  enter truck

artwork lacemaker in case
  needs climate
  needs anna within 3 walls

person anna in store
  leave store
  enter truck
```

The command prints this report. The case is out of the climate control for only a moment, and that
is reported too.

```
Moves
  0:00  move 1  case leaves store
  0:00  move 2  case enters truck
  0:00  move 3  anna leaves store
  0:10  move 4  truck leaves depot

Custody of lacemaker
  0:00  start   in case in store in depot
  0:00  move 1  in case in depot
  0:00  move 2  in case in truck in depot
  0:10  move 4  in case in truck

Broken conditions
  lacemaker needs climate (line 24)
    0:00  move 1  broken when case leaves store
    0:00  move 2  restored when case enters truck, a moment later
  lacemaker needs anna within 3 walls (line 25)
    0:10  move 4  broken when truck leaves depot, and never restored

Left waiting
  anna is stuck at `enter truck` (line 29)
    out of reach: anna is in depot, and truck is outside

4 moves, ending at 0:10: 2 breaches, 1 left waiting.
```

Two more examples go well. `examples/loan.plan` goes from Paris to London by truck and ferry, and
`examples/flight.plan` goes by air, in a crate that holds its climate.

| Exit code | Meaning |
|-|-|
| 0 | All went well, so the plan gets the *all clear*. |
| 1 | There was a breach of a condition, a time was missed, or someone was left waiting. |
| 2 | The plan can't be read or has mistakes, so nothing was rehearsed. |
| 3 | The report can't be written. |
| 141 | The report went to a pipe that was closed early, as by `head`. |

## Writing a plan

A plan declares places, and says what each one does. Each line is one statement, and belongs to the
nearest place that's declared above it. A `#` and a space begin a comment.

### Places

A *place* is anything that can hold other things or be held. `crate case` declares a place that
starts outside, and `crate case in store` declares one that starts in a place declared above it.
The kinds are `site`, `vehicle`, `crate`, `person` and `artwork`. They all behave alike, but an
artwork gets a custody history. A name is any one word that doesn't begin with `#`. A plan has to
declare at least one place.

### Moves

A place's steps make up its script, which runs from top to bottom. A *move* takes two places: one
asks, and the other consents. It happens only when both scripts have come to their halves of it, and
the two places are within reach.

| A says | B says | Within reach when | What happens |
|-|-|-|-|
| `enter B` | `admit A` | they're side by side | A goes into B, with all that it holds |
| `leave B` | `release A` | A is directly in B | A comes out beside B, with all that it holds |
| `open B` | `yield to A` | they're side by side, or B is directly in A | all that B holds is set down beside it, and B stays, empty |

B can say `anyone` in place of A's name. Each consent is good for one move. The rehearsal ends when
nobody can go on, and whoever still has a step left, even an unused consent, is *left waiting*.

### Waits

Moves take no time, so write a drive as a wait. The report's times are hours and minutes from the
start.

| Step | Waits until |
|-|-|
| `wait 1d 2h 30m` | that long after the step is reached. Any of the units may be left out |
| `wait until 6:00` | that *set time*, as the report gives it |
| `wait until A in B` | A is inside B, at any depth |
| `wait until A not in B` | A isn't inside B |

A set time isn't a time of day, so `37:10` is on the second day. A place that comes to a set time
after that time has *missed* it. Coming exactly on time is fine. A late place goes on at once, so a
ferry that's still loading at 6:00 sails late. That isn't a breach, but it makes the exit code 1.
Missed times are listed by line number, just before "Left waiting":

```
Missed times
  ferry comes to `wait until 6:00` (line 5) at 9:00, 3h late
```

### Conditions

A *condition* is something that a place gives to what's inside it, such as climate control or damp.
`condition NAME` declares one, anywhere in the plan. The lines below aren't steps: they apply for
the whole journey.

| Line | Meaning |
|-|-|
| `provides C` | whatever is inside this place has C, at any depth |
| `blocks C` | C doesn't get in from further out, as with a padded crate or an open deck |
| `holds C for 8h` | this place has a *reserve* of C for whatever is inside it, which lasts that long when it's full |
| `needs C` | this place must always have C |
| `avoids C` | this place must never have C |
| `needs A within 2 walls` | A must stay under one roof with this place, with at most 2 walls between them |

The last three are *needs*. They're checked at the start, after every move and whenever a reserve
runs out. A broken condition is reported, and doesn't stop the journey.

A wall is any other place that encloses one of the two but not both. So a courier in the truck is
one wall from a painting in a crate in that truck, and one in the ferry's lounge is three. Outside
has no conditions, and isn't a roof.

### Allowances

A *lapse* is an unbroken stretch in which a need isn't met. To allow short ones, end any `needs` or
`avoids` line in one of these, with times written as for `wait`:

    except 15m at a time
    except 1h 30m in all
    except 15m at a time and 1h 30m in all

A lapse is a *breach* if its line has no allowance, if it's longer than `at a time`, if it and all
the line's earlier lapses add up to more than `in all`, or if it's never restored. Otherwise it's
*allowed*, and doesn't count in the report's last line or the exit code.

A need with any breach is listed under "Broken conditions", with all its lapses. One that has only
allowed lapses is listed just after that:

```
Allowed lapses
  lacemaker needs climate except 15m at a time and 1h in all (line 30)
    12:10  hold    broken when case runs out of climate
    12:20  move 4  restored when case enters truck, 10m later (10m in all, allowed)
```

## What's proved, and what's only tested

These things are proved of the rehearsal of any plan, once it has been read:

- **Nothing is duplicated or lost.** Every place is outside or directly in one other, and none is
  inside itself. Entering or leaving carries all that's inside, and moves nothing else. Opening takes
  away just one layer.
- **The scripts are followed.** A move is made only when both sides are ready and within reach. No
  step is skipped, each wait ends just when it should, and the clock never runs back. The rehearsal
  ends, and only when nobody can go on.
- **The records are true and complete.** They have every move, change of custody, lapse and missed
  time, each with its true time, and they name exactly those who are left waiting.
- **Conditions are judged as this page says.** That covers how reserves fill and drain, whether each
  need is met at every instant, and which lapses are breaches.
- **The all clear is earned.** A plan gets it exactly when every script finished, no lapse is a
  breach and no time is missed. It never does if a needed condition is left depending on a reserve.

The command is proved to print the whole report of the plan that it read, and to exit with 0 for the
all clear and 1 otherwise, unless it exits with 3. A plan that's refused gets 2, and no report.

Reading is proved only in part. An accepted plan has just the places that its lines declare, and at
least one, each with the kind, name and starting place that its line gives. A statement keeps all
its words up to its comment, and none of them begins with `#`. No line is misplaced, going by the
indentation that was counted.

These things are only tested:

- **The rest of reading is only tested.** That includes splitting the text, counting indentation,
  reading each step, condition, need and hold, accepting a good plan, and refusing other mistakes
  with the right messages.
- **The report's text is only tested,** and so is choosing the section that a need goes in. A
  separate, plain model rehearses random plans of up to seven places, and its report has to match the
  real one to the letter. For much larger plans, a script counts the report's rows.
- **Reading the command line and the input is only tested,** and so is keeping exit code 3 for a
  report that can't be written.
- **That the program never crashes is only tested.** Indexes and arithmetic are checked as it runs,
  and the proofs are about runs that aren't cut off and don't crash.

To check all of this, run `stet prove --thorough`, and then `stet test --thorough --scripts`.

## Limits

A plan can get the all clear where you might not expect it:

- **Only one order of moves is rehearsed.** If several moves are possible at once, the one whose A
  is declared first goes first. The report and the proofs say nothing of the other orders, so use
  `wait until` wherever the order matters.
- **All of outside is within reach,** however long two places have traveled. So a truck can board a
  ferry an hour after it sailed. To keep the sea apart from the road, declare a site for each.
- **A delay after a set time isn't judged.** A ferry that says `wait until 6:00` and then
  `admit truck` misses nothing, however late the truck is. So an opening hour belongs in the site's
  script: if a museum says `wait until 9:00` and then `admit truck`, a truck that comes at 10:00
  misses nothing.
- **A moment's return restarts `at a time`.** So `except 15m at a time` allows half an hour outside,
  with a moment indoors halfway through. Add `in all` to catch that.
- **Opening a place leaves its reserve as it is,** so a crate loses none of its climate at an
  inspection.
- **Not every second spelling of a condition is caught.** `humidité` and `HUMIDITE` are accepted as
  two conditions, and so are `STOẞ` and `STOSS`.

There's no limit on a plan's size, but every place, need and hold is looked at after each move. A
thousand crated artworks take a fifth of a second, five thousand take five seconds, and twenty
thousand take over two minutes. That's enough for a loan, though not for moving a whole collection.
A long hold is no slower than a short one.

A plan is refused if its waits and holds add up to more than 2^63 - 1 minutes. `wait until 6:00`
counts as `wait 6h` does, however little of it is left to wait. An allowance doesn't count, but each
of its times has the same limit.

## The fine print

[NOTES.md](NOTES.md) has a few more rules, most of them about unusual text and about messages.

### Time

Waits that are over end before anything moves, and the clock runs on only when nothing can move. So
`wait until A in B` notices even a brief stay, which may be over when the step after it is taken.

A set time is one word: one or more digits, a colon, and two digits from `00` to `59`.

A lapse that's too long still counts toward `in all`. Once the total is over that limit, every later
lapse is a breach, even one of a moment. `except 0m at a time` allows only lapses of a moment.

### Reserves

A reserve may be of any condition, wanted or harmful. Like `provides`, it serves only what's inside
its place, at any depth, unless it's blocked further in. Neither serves the place itself, or what
has been set down beside it.

- A reserve starts full if its place has the condition at the start, and otherwise empty.
- While the place has the condition, that passes inside, and the reserve refills minute for minute.
  It may come from another reserve, so an inner crate refills while the outer one drains.
- While the place doesn't, the reserve drains minute for minute, and the contents have the condition
  until it's empty. It runs out before that minute's moves.
- Holds change no move, custody history or ending time. After the ending time everything stays where
  it is, and reserves go on filling and draining. What follows is reported and judged too, so a plan
  that leaves a need depending on a reserve doesn't get the all clear.

### Spelling a condition

A condition may be declared again in the same spelling, but not in one that differs only in
capitals, such as `damp` and `Damp`.

### Comments

A line whose first word begins with `#` is all comment. After a statement, a comment begins only at
a `#` that stands alone as a word, and may hold any words. Any other word in a statement that begins
with `#`, such as `#12`, `#note` or `##`, is a mistake. So `lot#12` is one name and `lot #12` is
refused, but `lot # 12` is `lot`, and a comment from the `#` on.

### Indentation

Only `in` puts one place in another, but indentation mustn't suggest that a line belongs elsewhere.
A place's declaration is *nested* if it's indented further than at least one place's declaration
above it. Each statement that belongs to a nested declaration has to be indented further than that
declaration, or it's *misplaced*, and the plan is refused:

    site yard
      artwork bust in yard
        avoids rain
      provides rain  # Misplaced: it belongs to the bust. The yard's lines go above the bust.

`condition` lines, comments and blank lines may be indented anyhow. Each space or tab before the
first word counts as one, so don't mix them: a tab is less than two spaces, however wide it looks.
Form feeds at the start of a line add no indentation.

## Finding your way in the code

`src/main.stet` does three things in turn. `parser.stet` reads the plan, with the modules in
`parser/`. `rehearsal.stet` runs it by the rules in `stage.stet`, and keeps its records in
`journal.stet`. `report.stet` puts those into words. The tests in `src/command/` show whole plans
with their reports, and `src/model/` has the plain model.
