// Averages temperatures, to the nearest thousandth of a degree.
import ./units { Celsius }

// A running mean. The total is in thousandths of a degree.
pub type Average { pub readonly total: Int = 0, pub readonly count: Int = 0 }
  claim @count >= 0 and -100_000 * @count <= @total <= 100_000 * @count

pub fn Average.new() -> Average { Average {} }

pub fn Average.add(edit self, temperature: Celsius) {
  claim @total == old @total + temperature.units and @count == old @count + 1

  @total += temperature.units
  @count += 1
}

// Whether `mean` is the nearest to total / count. A tie goes to the warmer one.
pub spec fn is_mean(mean: Celsius, total: Int, count: Int) -> Bool {
  (2 * mean.units - 1) * count <= 2 * total < (2 * mean.units + 1) * count
}

// The same mean as a number of thousandths, for claims that go on to use it.
pub spec fn mean_of(total: Int, count: Int) -> Int {
  opaque

  claim if -100_000 * count <= total <= 100_000 * count { -100_000 <= result <= 100_000 }

  if count <= 0 { 0 } else { (2 * total + count).floor_div(2 * count) }
}

pub fn Average.value(self) -> Celsius? {
  claim (result is none) == (@count == 0)
  claim if result is some(mean) { is_mean(mean, @total, @count) }
  claim if result is some(mean) { mean.units == mean_of(@total, @count) }

  if @count == 0 { return none }
  whole = @total.floor_div(@count)
  rest = @total.floor_mod(@count)
  Celsius.units(if rest >= @count - rest { whole + 1 } else { whole })
}

pub fn mean(temperatures: [Celsius]) -> Celsius {
  require temperatures.size > 0
  claim is_mean(result, temperatures.sum(t => t.units), temperatures.size)
  claim result.units == mean_of(temperatures.sum(t => t.units), temperatures.size)

  var average = Average()
  for temperature in temperatures { average.add(temperature) }

  average.value() else panic("there is at least one temperature")
}

pub proof fn warmer_temperatures_have_a_higher_mean(cooler: [Celsius], warmer: [Celsius]) {
  require 0 < cooler.size == warmer.size, every i in 0..cooler.size { cooler[i] <= warmer[i] }
  claim if mean(cooler) returns low and mean(warmer) returns high { low <= high }
}

pub proof fn a_higher_total_has_a_higher_mean(lower: Int, higher: Int, count: Int) {
  require lower <= higher
  claim mean_of(lower, count) <= mean_of(higher, count)
}

test "a mean is rounded to the nearest thousandth, and a tie goes up" {
  expect mean([28, 29, 29]) == 28.667
  expect mean([28, 28.001]) == 28.001
  expect mean([-1, -1.001]) == -1
  expect Average().value() is none
}
