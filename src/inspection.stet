// Follows one need through a rehearsal.
import ./handling { RunOut, has_run_out }
import ./lapses { Log, Occasion, Ruling, is_breach, lapse_is_told }
import ./minutes { Minutes }
import ./nest { Nest }
import ./plan { Need, Plan }
import ./reserves { Reserve, are_forecast, only_providers_last, reaches }
import ./scene { Scene, are_in_order, is_instant }

pub data Inspection { need: Need, log: Log }

// A move is blamed only for what happened as it was made, and a reserve only when it ran out.
spec fn has_true_cause(plan: Plan, scene: Scene, need: Need, occasion: Occasion) -> Bool {
  place = occasion.emptied else return occasion.time == scene.time
  occasion.time > scene.time
    and has_run_out(plan, scene.nest, scene.reserves, need, RunOut { place, time: occasion.time })
}

// The log is true at every instant, and so are its times and its causes.
pub spec fn Inspection.is_true_to(self, plan: Plan, scenes: [Scene]) -> Bool {
  opaque

  (every move: Size, time: Minutes {
    if is_instant(scenes, move, time) {
      @log.says_met(move, time) == scenes[move].meets(plan, @need, time)
    }
  })
    and every occasion: Occasion {
      if @log.mentions(occasion) {
        is_instant(scenes, occasion.move, occasion.time)
          and has_true_cause(plan, scenes[occasion.move], @need, occasion)
      }
    }
}

pub fn Inspection.new(plan: Plan, reserves: List<Reserve>, need: Need) -> Inspection {
  proved require are_forecast(plan, plan.start, reserves, 0)
  claim result.need == need and result.is_true_to(plan, [Scene.new(0, plan.start, reserves)])

  var inspection = Inspection { need, log: Log.new() }
  inspection.look(plan, [], plan.start, reserves, 0)
  inspection
}

// The log is true up to this time, and tells of nothing later.
pub spec fn Inspection.is_true_until(self, plan: Plan, scenes: [Scene], now: Minutes) -> Bool {
  opaque

  (every move: Size, time: Minutes {
    if is_instant(scenes, move, time) and time <= now {
      @log.says_met(move, time) == scenes[move].meets(plan, @need, time)
    }
  })
    and every occasion: Occasion {
      if @log.mentions(occasion) {
        occasion.time <= now
          and is_instant(scenes, occasion.move, occasion.time)
          and has_true_cause(plan, scenes[occasion.move], @need, occasion)
      }
    }
}

// Takes back what was noted in advance, as a move has come first. A reserve that was due to run out
// later now may not. One that was due this minute already has.
pub fn cut_logs(edit inspections: List<Inspection>, plan: Plan, scenes: [Scene], now: Minutes) {
  proved require every each in inspections { each.is_true_to(plan, scenes) }
  proved require every scene in scenes { scene.time <= now }
  claim inspections.size == old inspections.size
  claim every at, each in inspections {
    each.need == (old inspections)[at].need and each.is_true_until(plan, scenes, now)
  }

  // Without holds nothing is noted in advance. Skipping the loop saves time if there are many
  // needs.
  if plan.holds.is_empty() { return }
  for edit each in inspections { each.log.forget_after(now) }
}

// Checks the need in the scene that comes after `scenes`. If a reserve is due to run out, that's
// noted in advance.
pub inline fn Inspection.look(
  edit self,
  plan: Plan,
  scenes: [Scene],
  nest: Nest,
  reserves: List<Reserve>,
  now: Minutes,
) {
  proved require @is_true_until(plan, scenes, now) and every scene in scenes { scene.time <= now }
  proved require are_forecast(plan, nest, reserves, now)
  claim @need == old @need and @is_true_to(plan, scenes + [Scene.new(now, nest, reserves)])

  move = scenes.size
  outlook = handling.check(plan, nest, reserves, now, @need)
  @log.record(Occasion { move, time: now }, outlook.is_met)
  if outlook.until is some(end) {
    @log.record(Occasion { move, time: end.time, emptied: end.place }, not outlook.is_met)
  }
}

pub fn Inspection.rulings(self) -> List<Ruling> { @log.judge(@need.allowance) }

pub fn Inspection.breach_count(self) -> Size {
  claim result
    == range_list(0, @log.lapses.size).count(at => is_breach(@log.lapses, at, @need.allowance))
  claim (result == 0) == @has_no_breach()

  @rulings().count(ruling => not ruling.is_allowed)
}

pub spec fn Inspection.has_no_breach(self) -> Bool {
  every at in 0..@log.lapses.size { not is_breach(@log.lapses, at, @need.allowance) }
}

// The need has an allowance, and is met again before this time has grown into more than that
// allows.
pub spec fn is_soon_met(plan: Plan, scenes: [Scene], need: Need, move: Int, time: Minutes) -> Bool {
  limits = need.allowance else return false
  any later: Occasion {
    later.move >= move
      and later.time >= time
      and is_instant(scenes, later.move, later.time)
      and scenes[later.move].meets(plan, need, later.time)
      and (if limits.at_a_time is some(limit) { later.time - time <= limit })
      and (if limits.in_all is some(limit) { later.time - time <= limit })
  }
}

pub proof fn no_breach_is_missed(
  inspection: Inspection,
  plan: Plan,
  scenes: [Scene],
  move: Size,
  time: Minutes,
) {
  require inspection.is_true_to(plan, scenes) and inspection.has_no_breach()
  require are_in_order(scenes) and is_instant(scenes, move, time)
  claim scenes[move].meets(plan, inspection.need, time)
    or is_soon_met(plan, scenes, inspection.need, move, time)

  if inspection.log.lapses.find_where(lapse => lapse.covers(move, time)) is some(at) {
    lapse_is_told(inspection.log, at)
  }
}

pub proof fn no_reserve_is_relied_on(inspection: Inspection, plan: Plan, scenes: [Scene]) {
  spec last = scenes[scenes.size - 1]

  require inspection.is_true_to(plan, scenes) and inspection.has_no_breach()
  require scenes.size > 0 and are_in_order(scenes) and last.is_forecast(plan)

  claim if inspection.need.demand is :present(condition) {
    reaches(plan, last.nest.around(inspection.need.place), [], 0, condition)
  }

  // At the clock's very end, there's no later time at which the need could be restored.
  no_breach_is_missed(inspection, plan, scenes, scenes.size - 1, Int.max_value())
  if inspection.need.demand is :present(condition) {
    only_providers_last(plan, last.nest, last.reserves, last.time, inspection.need.place, condition)
  }
}

pub proof fn no_breach_is_invented(inspection: Inspection, plan: Plan, scenes: [Scene]) {
  require inspection.is_true_to(plan, scenes) and not inspection.has_no_breach()
  claim any move: Size, time: Minutes {
    is_instant(scenes, move, time) and not scenes[move].meets(plan, inspection.need, time)
  }

  lapse_is_told(inspection.log, 0)
}
