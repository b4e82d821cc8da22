# Crates, Trucks and Couriers

`rehearse` tries out an artwork's journey before it's made. You give each site, vehicle, crate,
person and artwork a small script. It runs them together, and prints the moves, each artwork's
custody history, any broken handling conditions, allowed lapses and missed times, and anyone left
waiting.

    stet build                      # writes tmp/main
    tmp/main examples/loan.plan     # Paris to London by truck and ferry, and all goes well
    tmp/main examples/flight.plan   # by air, in a crate that holds its climate
    tmp/main examples/mishap.plan   # the plan below

With no file, it reads standard input. It exits with 0 if all went well, 1 if there was a breach, a
missed time or anyone left waiting, 2 if the plan can't be read, and 3 if the report can't be
written. A pipe that's closed early, as by `head`, ends it with 141.

## An example

```
# The truck can't get into the store, so the case crosses the yard. Then nobody lets Anna aboard.

condition climate

site depot
  release truck

site store in depot
  provides climate
  release case
  release anna

vehicle truck in depot
  provides climate
  admit case
  wait 10m
  leave depot

crate case in store
  leave store
  enter truck

artwork lacemaker in case
  needs climate
  needs anna within 3 walls

person anna in store
  leave store
  enter truck
```

The case is out of the climate control for only a moment, and that is reported too:

```
Moves
  0:00  move 1  case leaves store
  0:00  move 2  case enters truck
  0:00  move 3  anna leaves store
  0:10  move 4  truck leaves depot

Custody of lacemaker
  0:00  start   in case in store in depot
  0:00  move 1  in case in depot
  0:00  move 2  in case in truck in depot
  0:10  move 4  in case in truck

Broken conditions
  lacemaker needs climate (line 24)
    0:00  move 1  broken when case leaves store
    0:00  move 2  restored when case enters truck, a moment later
  lacemaker needs anna within 3 walls (line 25)
    0:10  move 4  broken when truck leaves depot, and never restored

Left waiting
  anna is stuck at `enter truck` (line 29)
    out of reach: anna is in depot, and truck is outside

4 moves, ending at 0:10: 2 breaches, 1 left waiting.
```

## The language

Each line is one statement, and belongs to the nearest place that's declared above it. Only `in` puts
one place in another.

**Indentation.** A place's declaration is *nested* if it's indented further than at least one place's
declaration above it. Each statement that belongs to a nested declaration has to be indented further
than that declaration, or it's *misplaced*, and the plan is refused:

    site yard
      artwork bust in yard
        avoids rain
      provides rain  # Misplaced: it belongs to the bust. The yard's lines go above the bust.

`condition` lines, comments and blank lines may be indented anyhow. Each space or tab before the
first word counts as one, so don't mix them: a tab is less than two spaces, however wide it looks.
Form feeds at the start of a line add no indentation.

**Comments.** A line whose first word begins with `#` is all comment. After a statement, a comment
begins only at a `#` that stands alone as a word, and may hold any words. Any other word in a
statement that begins with `#`, such as `#12`, `#note` or `##`, is a mistake. So `lot#12` is one
name and `lot #12` is refused, but `lot # 12` is `lot`, and a comment from the `#` on.

**Places.** `KIND NAME` declares a place that starts outside, and `KIND NAME in PLACE` one that
starts in a place declared above it. The kinds are `site`, `vehicle`, `crate`, `person` and
`artwork`. They all behave alike, but an artwork gets a custody history. A name is any one word
that doesn't begin with `#`. A plan has to declare at least one place.

**Moves.** A script runs from top to bottom. A move happens only when both scripts have come to
their halves of it, and the two places are within reach.

| A says | B says | Within reach when | What happens |
|-|-|-|-|
| `enter B` | `admit A` | they're side by side | A goes into B, with all that it holds |
| `leave B` | `release A` | A is directly in B | A comes out beside B, with all that it holds |
| `open B` | `yield to A` | they're side by side, or B is directly in A | all that B holds is set down beside it, and B stays, empty |

B can say `anyone` in place of A's name. Each consent is good for one move.

All of outside is within reach, however long two places have traveled, so a truck can board a ferry
an hour after it sailed. To keep the sea apart from the road, declare a site for each.

**Waits.** Moves take no time, so write a drive as a wait. The report's times are hours and minutes
from the start.

| Step | Waits until |
|-|-|
| `wait 1d 2h 30m` | that long after the step is reached. Any of the units may be left out |
| `wait until 6:00` | that time, as the report gives it |
| `wait until A in B` | A is inside B, at any depth |
| `wait until A not in B` | it isn't |

A set time isn't a time of day, so `37:10` is on the second day. It's one word: one or more digits, a
colon, and two digits from `00` to `59`.

`wait until` notices even a brief cue, which needn't still hold when the step after it is taken.

**Missed times.** A place that comes to a set time after that time has *missed* it. Coming exactly on
time is fine. The place goes on at once, so a ferry that's still loading at 6:00 sails late. That
isn't a breach, but it makes the exit code 1. Missed times are listed by line number, just before
"Left waiting":

```
Missed times
  ferry comes to `wait until 6:00` (line 5) at 9:00, 3h late
```

Only coming to the step is judged, and not a delay after it. A ferry that says `wait until 6:00` and
then `admit truck` misses nothing, however late the truck is. So an opening hour belongs in the
site's script: if a museum says `wait until 9:00` and then `admit truck`, a truck that comes at 10:00
misses nothing.

**Conditions.** `condition NAME` declares one, anywhere in the plan. It may be declared again in the
same spelling, but not in one that differs only in capitals, such as `damp` and `Damp`. The lines
below aren't steps: they apply for the whole journey, and needs are checked at the start, after
every move and whenever a reserve runs out. A broken condition is reported, and doesn't stop the
journey.

Not every second spelling is caught. `humidité` and `HUMIDITE` are accepted as two conditions, and so
are `STOẞ` and `STOSS`.

| Line | Meaning |
|-|-|
| `provides C` | whatever is inside this place has C, at any depth |
| `blocks C` | C doesn't get in from further out, as with a padded crate or an open deck |
| `holds C for 8h` | this place has a reserve of C for whatever is inside it, which lasts that long when it's full |
| `needs C` | this place must always have C |
| `avoids C` | this place must never have C |
| `needs A within 2 walls` | A must stay under one roof with this place, with at most 2 walls between them |

A wall is any other place that encloses one of the two but not both. So a courier in the truck is
one wall from a painting in a crate in that truck, and one in the ferry's lounge is three. Outside
has no conditions, and isn't a roof.

**Allowances.** Any `needs` or `avoids` line may end in one of these, with times written as for
`wait`:

    except 15m at a time
    except 1h 30m in all
    except 15m at a time and 1h 30m in all

A *lapse* is an unbroken stretch in which a need isn't met. It's a *breach* if its line has no
allowance, if it's longer than `at a time`, if it and the line's earlier lapses add up to more than
`in all`, or if it's never restored. Otherwise it's *allowed*, and doesn't count in the report's
last line or the exit code. So `except 0m at a time` allows only lapses of a moment.

A moment's return restarts `at a time`, so add `in all`. Otherwise `except 15m at a time` allows half
an hour outside, with a moment indoors halfway through.

A need with any breach is listed under "Broken conditions", with all its lapses. One that has only
allowed lapses is listed just after that:

```
Allowed lapses
  lacemaker needs climate except 15m at a time and 1h in all (line 30)
    12:10  hold    broken when case runs out of climate
    12:20  move 4  restored when case enters truck, 10m later (10m in all, allowed)
```

**Holds.** A reserve may be of any condition, wanted or harmful. Like `provides`, it serves only
what's inside, at any depth, unless it's blocked further in.

- It starts full if its place has the condition at the start, and otherwise empty.
- While the place has the condition, that passes inside, and the reserve refills minute for minute.
  It may come from another reserve, so an inner crate refills while the outer one drains.
- While the place doesn't, the reserve drains minute for minute, and the contents have the condition
  until it's empty. It runs out before that minute's moves.
- Opening a place leaves its reserve as it is, so a crate loses none of its climate at an inspection.
- Holds change no move, custody history or ending time. After the ending time everything stays where
  it is, and reserves go on filling and draining. What follows is reported and judged too, so a plan
  that leaves a need depending on a reserve doesn't get the all clear.

**Order.** If several moves are possible at once, the one whose A is declared first goes first. Only
that order is rehearsed, so use `wait until` wherever the order matters.

## What's proved, and what's tested

These are proved of the rehearsal of any plan, once it has been read. They say nothing of the other
orders in which its moves could have come.

- Nothing is duplicated or lost. Every place is outside or directly in one other, and none is inside
  itself.
- Entering or leaving carries all that's inside, packed as it was, and moves nothing else. Opening
  takes away just that one layer.
- A move is made only when both sides are at matching steps and within reach, and it uses up both
  steps. Waits that are over end before anything moves. If several moves are possible, the first is
  the one whose entering, leaving or opening place is declared first.
- The record of moves has every move that was made and no other, in order, each with its true time.
- No step is skipped. A place gets past a step only when its wait ends or its move is made, and it
  takes part in no move that its script doesn't call for.
- The clock never runs back, and runs on only when nothing can move. A wait such as `wait 2h` lasts
  exactly that long. The end of a wait uses up that one step, and moves nothing.
- Nobody gets past `wait until 6:00` before 6:00, and likewise for any other time. The wait ends
  exactly then, or at once for a place that comes to it late.
- The record of missed times has every set time that a place came to late and no other, each once,
  with the time that the place came to it.
- Every artwork has one custody history, which is true at the start and after every move. It has one
  entry for the start, one for each move that changed what encloses the artwork, and no others.
- Each reserve starts full if a `provides` reaches its place, and otherwise empty. It then fills and
  drains minute for minute, as described above, and no move changes what's in it.
- Every need has a record of its lapses, which is true at every instant: at the start, after every
  move, between moves and after the last one. Each lapse is the whole of an unbroken stretch.
- When a need is broken or restored, the cause that's recorded happened just then: the start, a move,
  or an enclosing place running out of that condition.
- Each lapse has the right total, and is counted as a breach exactly when the rule above says so.
- The rehearsal ends, and only when no move or wait can go on. Those left waiting are exactly those
  with steps left, each once.
- A plan gets the all clear exactly when every script finished, no lapse is a breach and no time is
  missed. Then any need that was unmet, however briefly, has an allowance and was met again within
  it, and every condition that's needed comes in the end from a `provides`, not just from a reserve.

**Reading** is proved only in part.

- An accepted plan has just the places that its lines declare, and at least one. Each has the kind
  and name that its line gives, and starts where that line says.
- A statement keeps all its words up to a `#` that stands alone, and isn't accepted if one of them
  begins with `#`.
- An accepted plan has no misplaced line, going by the indentation that was counted.

The rest of reading is only tested. That includes splitting the text into lines and words, counting
indentation, and reading each step, time, condition, need, allowance and hold, with the places that
it's about. It also includes accepting a good plan, refusing other mistakes, such as two conditions
that differ only in capitals, and the messages for them.

**The command** is proved to print the whole report of the plan that it read, and to exit with 0 for
the all clear and 1 otherwise, unless it exits with 3. A plan that's refused gets 2, and no report.
Reading the command line and the input is only tested, and so is keeping 3 for a report that can't
be written.

**The report's text** is where the proofs stop: putting the records into words is only tested, and
so is choosing the section that a need goes in. A separate, plain model rehearses random plans,
counts out their reserves a minute at a time and writes its own report, which has to match the real
one to the letter, so a lapse, a change of custody or a stuck place that's left out is noticed.
Those plans have up to seven places. For much larger ones, a script counts the report's rows.

The proofs are about runs that aren't cut off and don't crash. That the program never crashes is
only tested: indexes and arithmetic are checked at run time.

There's no limit on a plan's size, but every place, need and hold is looked at after each move. A
thousand crated artworks take a fifth of a second, five thousand take five seconds, and twenty
thousand take over two minutes. That's enough for a loan, though not for moving a whole collection.
A long hold is no slower than a short one.
