// Follows one need through a rehearsal.
import ./handling { RunOut, has_run_out }
import ./lapses { Log, Occasion, Ruling, is_breach, lapse_is_told }
import ./minutes { Minutes }
import ./nest { Nest }
import ./plan { Need, Plan }
import ./reserves { Reserve, are_forecast, only_providers_last, reaches }

pub data Inspection { need: Need, log: Log }

// Whether there was such a time, once this many moves had been made and before any more were.
// After the last move, time goes on for good.
pub spec fn is_instant(times: [Minutes], move: Int, time: Int) -> Bool {
  0 <= move < times.size
    and times[move] <= time
    and (move == times.size - 1 or time <= times[move + 1])
}

// A move is blamed only for what happened as it was made, and a reserve only when it ran out.
spec fn has_true_cause(
  plan: Plan,
  nest: Nest,
  reserves: [Reserve],
  moved: Minutes,
  need: Need,
  occasion: Occasion,
) -> Bool {
  place = occasion.emptied else return occasion.time == moved
  occasion.time > moved
    and has_run_out(plan, nest, reserves, need, RunOut { place, time: occasion.time })
}

// The log is true at every instant, and so are its times and its causes.
pub spec fn Inspection.is_true_to(
  self,
  plan: Plan,
  times: [Minutes],
  nests: [Nest],
  forecasts: [List<Reserve>],
) -> Bool {
  opaque

  nests.size == times.size
    and forecasts.size == times.size
    and (every move: Size, time: Minutes {
      if is_instant(times, move, time) {
        @log.says_met(move, time)
          == handling.is_met(plan, nests[move], forecasts[move], time, @need)
      }
    })
    and every occasion: Occasion {
      move = occasion.move
      if @log.mentions(occasion) {
        is_instant(times, move, occasion.time)
          and has_true_cause(plan, nests[move], forecasts[move], times[move], @need, occasion)
      }
    }
}

pub fn Inspection.new(plan: Plan, reserves: List<Reserve>, need: Need) -> Inspection {
  proved require are_forecast(plan, plan.start, reserves, 0)
  claim result.need == need and result.is_true_to(plan, [0], [plan.start], [reserves])

  var inspection = Inspection { need, log: Log.new() }
  inspection.look(plan, plan.start, reserves, 0, 0)
  inspection
}

pub spec fn Inspection.is_ready_for(self, move: Int, now: Minutes) -> Bool {
  every other: Occasion {
    if @log.mentions(other) { other.move < move and other.time <= now }
  }
}

// It says what `before` did, and goes on truly from this move, as if nothing will move again.
pub spec fn Inspection.goes_on_from(
  self,
  before: Inspection,
  plan: Plan,
  nest: Nest,
  reserves: [Reserve],
  move: Int,
  now: Minutes,
) -> Bool {
  opaque

  @need == before.need
    and (every made: Size, time: Minutes {
      @log.says_met(made, time)
        == if made >= move and time >= now {
          handling.is_met(plan, nest, reserves, time, @need)
        } else {
          before.log.says_met(made, time)
        }
    })
    and every occasion: Occasion {
      if @log.mentions(occasion) and not before.log.mentions(occasion) {
        occasion.move == move and has_true_cause(plan, nest, reserves, now, @need, occasion)
      }
    }
}

// Checks the need just after a move. If a reserve is due to run out, that's noted in advance.
pub inline fn Inspection.look(
  edit self,
  plan: Plan,
  nest: Nest,
  reserves: [Reserve],
  move: Size,
  now: Minutes,
) {
  proved require are_forecast(plan, nest, reserves, now) and @is_ready_for(move, now)
  claim @goes_on_from(old self, plan, nest, reserves, move, now)

  outlook = handling.check(plan, nest, reserves, now, @need)
  @log.record(Occasion { move, time: now }, outlook.is_met)
  if outlook.until is some(end) {
    @log.record(Occasion { move, time: end.time, emptied: end.place }, not outlook.is_met)
  }
}

pub fn Inspection.rulings(self) -> List<Ruling> { @log.judge(@need.allowance) }

pub fn Inspection.breach_count(self) -> Size {
  claim result
    == range_list(0, @log.lapses.size).count(at => is_breach(@log.lapses, at, @need.allowance))
  claim (result == 0) == @has_no_breach()

  @rulings().count(ruling => not ruling.is_allowed)
}

pub spec fn Inspection.has_no_breach(self) -> Bool {
  every at in 0..@log.lapses.size { not is_breach(@log.lapses, at, @need.allowance) }
}

// Without holds nothing is noted in advance, so there's nothing to take back.
pub proof fn nothing_is_ahead(
  inspection: Inspection,
  plan: Plan,
  times: [Minutes],
  nests: [Nest],
  forecasts: [List<Reserve>],
  now: Minutes,
) {
  require inspection.is_true_to(plan, times, nests, forecasts)
  require every time in times { time <= now }
  claim if plan.holds.size == 0 { inspection.log.is_cut_from(inspection.log, now) }
}

pub proof fn is_ready_once_cut(
  before: Inspection,
  cut: Inspection,
  plan: Plan,
  times: [Minutes],
  nests: [Nest],
  forecasts: [List<Reserve>],
  now: Minutes,
) {
  require before.is_true_to(plan, times, nests, forecasts) and cut.log.is_cut_from(before.log, now)
  claim cut.is_ready_for(times.size, now)
}

pub proof fn stays_true(
  before: Inspection,
  cut: Inspection,
  after: Inspection,
  plan: Plan,
  times: [Minutes],
  nests: [Nest],
  forecasts: [List<Reserve>],
  now: Minutes,
  nest: Nest,
  reserves: List<Reserve>,
) {
  require before.is_true_to(plan, times, nests, forecasts)
  require every time in times { time <= now }
  require cut.need == before.need and cut.log.is_cut_from(before.log, now)
  require after.goes_on_from(cut, plan, nest, reserves, times.size, now)
  claim after.need == before.need
  claim after.is_true_to(plan, times + [now], nests + [nest], forecasts + [reserves])
}

// The need has an allowance, and is met again before this time has grown into more than that
// allows.
pub spec fn is_soon_met(
  plan: Plan,
  times: [Minutes],
  nests: [Nest],
  forecasts: [List<Reserve>],
  need: Need,
  move: Int,
  time: Minutes,
) -> Bool {
  limits = need.allowance else return false
  nests.size == times.size and forecasts.size == times.size and any later: Occasion {
    later.move >= move
      and later.time >= time
      and is_instant(times, later.move, later.time)
      and handling.is_met(plan, nests[later.move], forecasts[later.move], later.time, need)
      and (if limits.at_a_time is some(limit) { later.time - time <= limit })
      and (if limits.in_all is some(limit) { later.time - time <= limit })
  }
}

pub proof fn no_breach_is_missed(
  inspection: Inspection,
  plan: Plan,
  times: [Minutes],
  nests: [Nest],
  forecasts: [List<Reserve>],
  move: Size,
  time: Minutes,
) {
  require inspection.is_true_to(plan, times, nests, forecasts) and inspection.has_no_breach()
  require times.is_sorted()
    and is_instant(times, move, time)
    and nests.size == times.size
    and forecasts.size == times.size
  claim handling.is_met(plan, nests[move], forecasts[move], time, inspection.need)
    or is_soon_met(plan, times, nests, forecasts, inspection.need, move, time)

  if inspection.log.lapses.find_where(lapse => lapse.covers(move, time)) is some(at) {
    lapse_is_told(inspection.log, at)
    if inspection.log.lapses[at].restored is some(end) {
      prove is_instant(times, end.move, end.time)
      prove end.move >= move and end.time >= time
    }
  }
}

pub proof fn no_reserve_is_relied_on(
  inspection: Inspection,
  plan: Plan,
  times: [Minutes],
  nests: [Nest],
  forecasts: [List<Reserve>],
  last: Size,
) {
  require inspection.is_true_to(plan, times, nests, forecasts) and inspection.has_no_breach()
  require times.is_sorted()
    and times.size == last + 1
    and nests.size == times.size
    and forecasts.size == times.size
  require are_forecast(plan, nests[last], forecasts[last], times[last])
  claim if inspection.need.demand is :present(condition) {
    reaches(plan, nests[last].around(inspection.need.place), [], 0, condition)
  }

  // At the clock's very end, there's no later time at which the need could be restored.
  no_breach_is_missed(inspection, plan, times, nests, forecasts, last, Int.max_value())
  if inspection.need.demand is :present(condition) {
    only_providers_last(
      plan,
      nests[last],
      forecasts[last],
      times[last],
      inspection.need.place,
      condition,
    )
  }
}

pub proof fn no_breach_is_invented(
  inspection: Inspection,
  plan: Plan,
  times: [Minutes],
  nests: [Nest],
  forecasts: [List<Reserve>],
) {
  require inspection.is_true_to(plan, times, nests, forecasts) and not inspection.has_no_breach()
  claim nests.size == times.size
    and forecasts.size == times.size
    and any move: Size, time: Minutes {
      is_instant(times, move, time)
        and not handling.is_met(plan, nests[move], forecasts[move], time, inspection.need)
    }

  lapse_is_told(inspection.log, 0)
}
