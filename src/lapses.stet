// The stretches in which one need wasn't met, and which of them are breaches.
import ./minutes { Minutes }
import ./nest { Place }
import ./plan { Allowance }

// When a need was broken or restored.
pub data Occasion {
  move: Size,  // How many moves had been made.
  time: Minutes,
  emptied: Place? = none,  // Whose reserve ran out, unless the cause was that move, or the start.
}

// Moves take no time, so it takes both a count of moves and a time to say when something was.
pub spec fn Occasion.has_come(self, move: Int, time: Int) -> Bool {
  @move <= move and @time <= time
}

pub spec fn Occasion.is_before(self, other: Occasion) -> Bool {
  @has_come(other.move, other.time) and not other.has_come(@move, @time)
}

pub data Lapse { broken: Occasion, restored: Occasion? }

pub spec fn Lapse.covers(self, move: Int, time: Int) -> Bool {
  @broken.has_come(move, time) and not (@restored is some(end) and end.has_come(move, time))
}

pub type Log { pub readonly lapses: List<Lapse> = [] }
  // No lapse is empty, and no two touch, so each is the whole of an unbroken stretch.
  claim every lapse in @lapses {
    if lapse.restored is some(end) { lapse.broken.is_before(end) }
  }

  claim every later in 0..@lapses.size {
    every earlier in 0..later {
      @lapses[earlier].restored is some(end) and end.is_before(@lapses[later].broken)
    }
  }

pub fn Log.new() -> Log {
  claim result.lapses == []

  Log {}
}

// What a reader of the log would say of the need at this time, once this many moves had been made.
pub spec fn Log.says_met(self, move: Int, time: Int) -> Bool {
  every lapse in @lapses { not lapse.covers(move, time) }
}

pub spec fn Log.mentions(self, occasion: Occasion) -> Bool {
  any lapse in @lapses { lapse.broken == occasion or lapse.restored == occasion }
}

// Notes whether the need is met from this occasion on.
pub fn Log.record(edit self, occasion: Occasion, is_met: Bool) {
  proved require every other: Occasion {
    if @mentions(other) { other.is_before(occasion) }
  }

  claim every move: Int, time: Int {
    @says_met(move, time)
      == if occasion.has_come(move, time) { is_met } else { (old self).says_met(move, time) }
  }

  claim every other: Occasion {
    if @mentions(other) { other == occasion or (old self).mentions(other) }
  }

  was_broken = @lapses.last() is some(last) and last.restored is none
  if is_met and was_broken { @lapses[@lapses.size - 1].restored = occasion }
  if not is_met and not was_broken { @lapses.push(Lapse { broken: occasion, restored: none }) }
}

// It says the same as `whole` up to `now`, and has no occasion that's later.
pub spec fn Log.is_cut_from(self, whole: Log, now: Minutes) -> Bool {
  (every move: Int, time: Int {
    if time <= now { @says_met(move, time) == whole.says_met(move, time) }
  })
    and every other: Occasion {
      if @mentions(other) { other.time <= now and whole.mentions(other) }
    }
}

// Takes back whatever was recorded for a later time than this.
pub fn Log.forget_after(edit self, now: Minutes) {
  claim @is_cut_from(old self, now)

  while @lapses.last() is some(last) and last.broken.time > now { _ = @lapses.pop() }
  if @lapses.last()?.restored is some(end) and end.time > now {
    @lapses[@lapses.size - 1].restored = none
  }
}

// A lapse that's never restored has no length, and adds nothing to a total.
pub spec fn Lapse.length(self) -> Int {
  if @restored is some(end) { end.time - @broken.time } else { 0 }
}

pub spec fn total_length(lapses: [Lapse]) -> Int { lapses.sum(lapse => lapse.length()) }

// The rule of allowances.
pub spec fn is_breach(lapses: [Lapse], at: Int, allowance: Allowance?) -> Bool {
  require 0 <= at < lapses.size

  limits = allowance else return true
  (limits.at_a_time is some(limit) and lapses[at].length() > limit)
    or (limits.in_all is some(limit) and total_length(lapses[..at + 1]) > limit)
    or lapses[at].restored is none
}

// `total` is that of the need's lapses, up to and including this one.
pub data Ruling { lapse: Lapse, total: Minutes, is_allowed: Bool }

pub fn Log.judge(self, allowance: Allowance?) -> List<Ruling> {
  claim result.size == @lapses.size
  claim every at, ruling in result {
    ruling.lapse == @lapses[at]
      and ruling.total == total_length(@lapses[..at + 1])
      and ruling.is_allowed == not is_breach(@lapses, at, allowance)
  }

  var rulings = List<Ruling>(), total = 0
  for lapse in @lapses {
    var is_allowed = false
    if lapse.restored is some(end) {
      length = end.time - lapse.broken.time
      total += length
      is_allowed = allowance is some(limits)
        and is_within_limit(length, limits.at_a_time)
        and is_within_limit(total, limits.in_all)
    }

    rulings.push(Ruling { lapse, total, is_allowed })
  }

  rulings
}

fn is_within_limit(length: Minutes, limit: Minutes?) -> Bool {
  most = limit else return true
  length <= most
}

// The ends of a lapse are on the log, and the need is unmet at the one and met at the other.
pub proof fn lapse_is_told(log: Log, at: Size) {
  require at < log.lapses.size
  claim log.mentions(log.lapses[at].broken)
  claim not log.says_met(log.lapses[at].broken.move, log.lapses[at].broken.time)
  claim if log.lapses[at].restored is some(end) {
    log.mentions(end) and log.says_met(end.move, end.time)
  }

  claim log.lapses[at].length() <= total_length(log.lapses[..at + 1])
}
