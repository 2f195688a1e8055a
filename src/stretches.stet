// The stretches of time that a signal's lines spend above a limit, to the millisecond.
import ./guarantees { follows }
import ./lines { Line }
import ./units { Period, Time, Value }

pub type Stretches {
  period: Period,
  limit: Value,
  pub readonly found: List<Period> = [],
  added: ProofOnly<List<Line>> = proof_only([]),
}
  // They have just the times in the period at which one of the lines is above the limit.
  claim every time: Time {
    is_among(@found, time)
      == (has(@period, time) and any line in @added { is_above(line, time, @limit) })
  }

  // If the lines come in order, so do the stretches, and each is as long as can be: there's a time
  // between any two that's in neither.
  claim if is_chain(@added) {
    (every i in 1..@found.size { @found[i - 1].to + 1 < @found[i].from })
      and if @found.last() is some(last) {
        @added.last() is some(line) and ends_by(last, line, @limit)
      }
  }

// A signal's lines are like this, since its `max_gap` is at least a millisecond.
spec fn is_chain(found: [Line]) -> Bool {
  every i in 1..found.size { follows(found[i - 1], found[i], 1) }
}

// The stretch ends before the line does, or with it if that end is above the limit.
spec fn ends_by(stretch: Period, line: Line, limit: Value) -> Bool {
  stretch.to < line.to.time or (stretch.to == line.to.time and line.to.value > limit)
}

pub fn Stretches.new(period: Period, limit: Value) -> Stretches {
  claim result.period == period and result.limit == limit and result.added.is_empty()

  Stretches { period, limit }
}

pub fn Stretches.add(edit self, line: Line) {
  claim @added == old @added + [line] and @period == old @period and @limit == old @limit

  // It gains just the times in the period at which this line is above the limit.
  claim every time: Time {
    is_among(@found, time)
      == (is_among(old @found, time) or (has(@period, time) and is_above(line, time, @limit)))
  }

  @added = proof_only(@added + [line])
  stretch = part_above(line, @limit)?.within(@period) else return
  if edit @found.last() is some(last) and last.overlaps(stretch) {
    last = Period { from: min(last.from, stretch.from), to: max(last.to, stretch.to) }
  } else {
    @found.push(stretch)
  }
}

fn part_above(line: Line, limit: Value) -> Period? {
  claim every time: Time {
    (result is some(part) and has(part, time)) == is_above(line, time, limit)
  }

  (from, to) = (line.from, line.to)
  length = line.period().length()
  match (from.value > limit, to.value > limit) {
    (true, true) => line.period()
    (false, false) => none
    (true, false) => Period {
      from: from.time,
      to: from.time + reach(from.value - limit, from.value - to.value, length),
    }
    (false, true) => Period {
      from: to.time - reach(to.value - limit, to.value - from.value, length),
      to: to.time,
    }
  }
}

// How many whole milliseconds from its high end a line is still above the limit. That end is
// `excess` above the limit, and `drop` above the other end.
fn reach(excess: Int, drop: Int, length: Int) -> Int {
  require 0 < excess <= drop, length > 0
  claim 0 <= result < length
  claim result * drop < excess * length <= (result + 1) * drop

  Int((i128(excess) * length - 1) / drop)
}

spec fn is_above(line: Line, time: Int, limit: Int) -> Bool {
  line.from.time <= time <= line.to.time and line.scaled_height(time) > limit * line.scale()
}

spec fn has(period: Period, time: Int) -> Bool { period.from <= time <= period.to }

spec fn is_among(periods: [Period], time: Int) -> Bool {
  any period in periods { has(period, time) }
}
