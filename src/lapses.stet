// The stretches in which one need wasn't met.
import ./minutes { Minutes }

// When a need was broken or restored. `move` counts from 1, and 0 is the start.
pub data Occasion { move: Size, time: Minutes }

// Moves take no time, so it takes both a count of moves and a time to say when something was.
pub spec fn Occasion.has_come(self, move: Int, time: Int) -> Bool {
  @move < move or (@move == move and @time <= time)
}

pub spec fn Occasion.is_before(self, other: Occasion) -> Bool {
  not other.has_come(@move, @time) and @time <= other.time
}

pub data Lapse { broken: Occasion, restored: Occasion? }

pub spec fn Lapse.covers(self, move: Int, time: Int) -> Bool {
  @broken.has_come(move, time) and not (@restored is some(end) and end.has_come(move, time))
}

pub type Log { pub readonly lapses: List<Lapse> = [] }
  // No lapse is empty, and no two touch, so each is the whole of an unbroken stretch.
  claim every lapse in @lapses {
    if lapse.restored is some(end) { lapse.broken.is_before(end) }
  }

  claim every later in 0..@lapses.size {
    every earlier in 0..later {
      @lapses[earlier].restored is some(end) and end.is_before(@lapses[later].broken)
    }
  }

pub fn Log.new() -> Log {
  claim result.lapses == []

  Log {}
}

// What a reader of the log would say of the need at this time, once this many moves had been made.
pub spec fn Log.says_met(self, move: Int, time: Int) -> Bool {
  every lapse in @lapses { not lapse.covers(move, time) }
}

pub spec fn Log.mentions(self, occasion: Occasion) -> Bool {
  any lapse in @lapses { lapse.broken == occasion or lapse.restored == occasion }
}

// Notes whether the need is met from this occasion on.
pub fn Log.record(edit self, occasion: Occasion, is_met: Bool) {
  proved require every other: Occasion {
    if @mentions(other) { other.is_before(occasion) }
  }

  claim every move: Int, time: Int {
    @says_met(move, time)
      == if occasion.has_come(move, time) { is_met } else { (old self).says_met(move, time) }
  }

  claim every other: Occasion {
    if @mentions(other) { other == occasion or (old self).mentions(other) }
  }

  was_broken = @lapses.last() is some(last) and last.restored is none
  if is_met and was_broken { @lapses[@lapses.size - 1].restored = occasion }
  if not is_met and not was_broken { @lapses.push(Lapse { broken: occasion, restored: none }) }
}
