// The energy over a period, as a range that the original readings' energy is sure to be in.
part true_energy

import ./door { Settings, hinge_is_held }
import ./drawing { Drawing }
import ./fractions { Fraction, bounds_add_up, bounds_divide, bounds_multiply, scaled, unscaled }
import ./guarantees { are_storable, drawn, kept_for_good }
import ./lines { Line, Original, Rounded }
import ./units { Millis, Period, Tolerance }

// Areas are in millionths times milliseconds, and doubled, so that a trapezoid's is a whole number.
const doubled_area_per_hour = 2 * 3_600_000

// Adds up one signal's lines.
pub type Meter {
  pub readonly period: Period,
  pub readonly tolerance: Tolerance,
  least: i128 = 0,
  most: i128 = 0,
  covered: Int = 0,
  pub readonly added: ProofOnly<List<Line>> = proof_only([]),
}
  claim Totals { least: @least, most: @most, covered: @covered }
    == totals(@added, @period, @tolerance)
  claim @most - @least <= 4 * (@tolerance + 1) * @covered

// The estimate and its bound are in millionths of a unit-hour, and the times in milliseconds.
pub data Energy { estimate: i128 = 0, error_bound: i128 = 0, covered: i128 = 0, missing: i128 = 0 }

// The exact energy that has this doubled area is within the bound of the estimate.
pub spec fn Energy.has(self, area: Fraction) -> Bool {
  area.is_between(
    (@estimate - @error_bound) * doubled_area_per_hour,
    (@estimate + @error_bound) * doubled_area_per_hour,
    1,
  )
}

pub fn Meter.new(period: Period, tolerance: Tolerance) -> Meter {
  claim result.period == period and result.tolerance == tolerance and result.added.is_empty()

  Meter { period, tolerance }
}

pub fn Meter.add(edit self, line: Line) {
  claim @added == old @added + [line] and @period == old @period and @tolerance == old @tolerance

  @added = proof_only(@added + [line])
  part = line.period().within(@period) else return
  (least, most) = doubled_area_range(line, part, @tolerance)
  @least += least
  @most += most
  @covered += part.length()
}

pub fn Meter.energy(self) -> Energy {
  // Given the lines that some readings are stored as, or those that overlap the period, the
  // readings' own energy is within the bound, and the times are theirs.
  claim every readings: List<Original>, max_gap: Millis {
    found = drawn(readings, Settings { tolerance: @tolerance, max_gap }).lines()
    if are_storable(readings, @tolerance)
        and @added == found.filter(line => line.period().overlaps(@period)) {
      result.has(true_area(readings, max_gap, @period))
        and result.covered == true_time(readings, max_gap, @period)
        and result.covered + result.missing == @period.length()
    }
  }

  // The bound is the tolerance times the hours covered, and a little for rounding.
  claim result.error_bound * doubled_area_per_hour
    <= 2 * (@tolerance + 1) * result.covered + 2 * doubled_area_per_hour

  // Rounding to millionths of a unit-hour only ever widens the range, and by very little.
  claim 0
    <= @least - (result.estimate - result.error_bound) * doubled_area_per_hour
    < 2 * doubled_area_per_hour
  claim 0
    <= (result.estimate + result.error_bound) * doubled_area_per_hour - @most
    < doubled_area_per_hour

  least = @least.floor_div(doubled_area_per_hour)
  most = ceil_div(@most, doubled_area_per_hour)
  estimate = (least + most).floor_div(2)
  missing = @period.length() - @covered
  prove every readings: List<Original>, max_gap: Millis {
    found = drawn(readings, Settings { tolerance: @tolerance, max_gap }).lines()
    if are_storable(readings, @tolerance)
        and @added == found.filter(line => line.period().overlaps(@period)) {
      true_area(readings, max_gap, @period).is_between(
        (2 * estimate - most) * doubled_area_per_hour,
        most * doubled_area_per_hour,
        1,
      ) and @covered == true_time(readings, max_gap, @period)
    }
  } by {
    settings = Settings { tolerance: @tolerance, max_gap }
    lines_account_for_readings(readings, settings, @period)
    others_have_no_share(drawn(readings, settings).lines(), @period, @tolerance)
    unscaled(
      true_area(readings, max_gap, @period),
      @least,
      @most,
      1,
      (2 * estimate - most) * doubled_area_per_hour,
      most * doubled_area_per_hour,
    )
  }

  Energy { estimate, error_bound: most - estimate, covered: @covered, missing }
}

pub fn Energy.plus(self, other: Energy) -> Energy {
  // A total's bound holds if each signal's does, and it's no wider than theirs together.
  claim every a: Fraction, b: Fraction {
    if @has(a) and other.has(b) { result.has(a.plus(b)) }
  } by {
    bounds_add_up(
      a,
      (@estimate - @error_bound) * doubled_area_per_hour,
      (@estimate + @error_bound) * doubled_area_per_hour,
      b,
      (other.estimate - other.error_bound) * doubled_area_per_hour,
      (other.estimate + other.error_bound) * doubled_area_per_hour,
      1,
    )
  }

  claim result.error_bound == @error_bound + other.error_bound
  claim result.covered == @covered + other.covered and result.missing == @missing + other.missing

  Energy {
    estimate: @estimate + other.estimate,
    error_bound: @error_bound + other.error_bound,
    covered: @covered + other.covered,
    missing: @missing + other.missing,
  }
}

// The areas under a part of the line, when it's lowered and when it's raised by the tolerance.
fn doubled_area_range(line: Line, part: Period, tolerance: Tolerance) -> (i128, i128) {
  require line.covers(part.from), line.covers(part.to)

  claim result.0 == share(line, part, tolerance).least
    and result.1 == share(line, part, tolerance).most

  // Both are rounded outward, by no more than a millionth of height.
  claim scaled_area(line, part, -tolerance - 1)
    <= result.0 * line.scale()
    <= scaled_area(line, part, -tolerance)
  claim scaled_area(line, part, tolerance)
    <= result.1 * line.scale()
    <= scaled_area(line, part, tolerance + 1)

  (first, scale) = line.height_at(part.from)
  (last, _) = line.height_at(part.to)
  low = (first + last).floor_div(scale) - 2 * tolerance
  high = ceil_div(first + last, scale) + 2 * tolerance

  spec heights = first + last
  spec length = part.to - part.from

  // Each of the claims' four bounds holds of the heights, and so of the areas.
  proof mul_monotonic(heights - 2 * (tolerance + 1) * scale, low * scale, length)
  proof mul_monotonic(low * scale, heights - 2 * tolerance * scale, length)
  proof mul_monotonic(heights + 2 * tolerance * scale, high * scale, length)
  proof mul_monotonic(high * scale, heights + 2 * (tolerance + 1) * scale, length)

  (low * part.length(), high * part.length())
}

// The exact area under a part of the raised line, doubled and multiplied by the line's scale.
spec fn scaled_area(line: Line, part: Period, raised_by: Int) -> Int {
  heights = line.scaled_height(part.from) + line.scaled_height(part.to)
  (heights + 2 * raised_by * line.scale()) * (part.to - part.from)
}

fn ceil_div(n: i128, divisor: Int) -> i128 { -(-n).floor_div(divisor) }

// Why that range is enough: if a line is near two readings, then at every time between them it's
// within the tolerance of the straight line that joins them.
pub proof fn near_between_readings(line: Line, joining: Join, time: Int, tolerance: Tolerance) {
  require line.passes_near(joining.from, tolerance), line.passes_near(joining.to, tolerance)
  require joining.from.time <= time <= joining.to.time

  spec room = tolerance * line.scale()
  claim joining.height(time)
    .is_between(line.scaled_height(time) - room, line.scaled_height(time) + room, line.scale())

  // Each height is a weighted mean of those at the two readings.
  (first, last) = (joining.from.value.exact(), joining.to.value.exact())
  (before, after) = (time - joining.from.time, joining.to.time - time)
  (at_first, at_last) = (line.scaled_height(joining.from.time), line.scaled_height(joining.to.time))
  height = line.scaled_height(time)
  prove height * (before + after) == at_first * after + at_last * before

  // The line is near at both readings, so it's near in that mean.
  bounds_multiply(first, at_first - room, at_first + room, line.scale(), after)
  bounds_multiply(last, at_last - room, at_last + room, line.scale(), before)
  bounds_add_up(
    first.times(after),
    (at_first - room) * after,
    (at_first + room) * after,
    last.times(before),
    (at_last - room) * before,
    (at_last + room) * before,
    line.scale(),
  )
  sum = first.times(after).plus(last.times(before))
  bounds_divide(sum, height - room, height + room, line.scale(), before + after)
}
