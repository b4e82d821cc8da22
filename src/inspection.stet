// Follows one need through a rehearsal.
import ./handling { Outlook, RunOut, has_run_out }
import ./lapses { Log, Occasion, Ruling, is_breach }
import ./minutes { Minutes }
import ./nest { Nest }
import ./plan { Need, Plan }
import ./reserves { Reserve, are_forecast }

pub data Inspection { need: Need, log: Log }

// Whether there was such a time, once this many moves had been made and before any more were.
// After the last move, time goes on for good.
pub spec fn is_instant(times: [Minutes], move: Int, time: Int) -> Bool {
  0 <= move < times.size
    and times[move] <= time
    and (move == times.size - 1 or time <= times[move + 1])
}

// The log is true at every instant. It blames a move only for what happened when that move was
// made, and a reserve only when it ran out.
pub spec fn Inspection.is_true_to(
  self,
  plan: Plan,
  times: [Minutes],
  nests: [Nest],
  forecasts: [List<Reserve>],
) -> Bool {
  nests.size == times.size
    and forecasts.size == times.size
    and (every move: Int, time: Minutes {
      if is_instant(times, move, time) {
        @log.says_met(move, time)
          == handling.is_met(plan, nests[move], forecasts[move], time, @need)
      }
    })
    and every occasion: Occasion {
      if @log.mentions(occasion) {
        is_instant(times, occasion.move, occasion.time)
          and (occasion.emptied is none) == (occasion.time == times[occasion.move])
          and if occasion.emptied is some(place) {
            end = RunOut { place, time: occasion.time }
            has_run_out(plan, nests[occasion.move], forecasts[occasion.move], @need, end)
          }
      }
    }
}

pub fn Inspection.new(plan: Plan, reserves: List<Reserve>, need: Need) -> Inspection {
  proved require are_forecast(plan, plan.start, reserves, 0)
  claim result.need == need and result.is_true_to(plan, [0], [plan.start], [reserves])

  var inspection = Inspection { need, log: Log.new() }
  inspection.note(0, 0, handling.check(plan, plan.start, reserves, 0, need))
  inspection
}

// A reserve's end is noted in advance, as if nothing will move again.
pub fn Inspection.note(edit self, move: Size, now: Minutes, outlook: Outlook) {
  proved require every other: Occasion {
    if @log.mentions(other) { other.move < move and other.time <= now }
  }

  proved require if outlook.until is some(end) { end.time > now }

  @log.record(Occasion { move, time: now }, outlook.is_met)
  if outlook.until is some(end) {
    @log.record(Occasion { move, time: end.time, emptied: end.place }, not outlook.is_met)
  }
}

pub fn Inspection.rulings(self) -> List<Ruling> { @log.judge(@need.allowance) }

pub fn Inspection.breach_count(self) -> Size {
  claim result
    == range_list(0, @log.lapses.size).count(at => is_breach(@log.lapses, at, @need.allowance))

  @rulings().count(ruling => not ruling.is_allowed)
}
