// A chart's axis, over whole numbers.

pub data Axis { low: Int, high: Int, step: Int } where low < high and step > 0

// An axis of round steps that has room on both sides of the values, though never below zero.
pub fn Axis.around(values: [Int]) -> Axis {
  least = values.min() else 0
  most = values.max() else 0
  step = [1, 2, 5, 10, 20, 50].first_where(size => most - least <= 4 * size) else 100
  Axis { low: max(least - 1, 0) / step * step, high: (most / step + 1) * step, step }
}

pub fn Axis.ticks(self) -> List<Int> {
  List.filled_by((@high - @low) / @step + 1, i => @low + i * @step)
}

// How far along the axis a value is, in percent.
pub fn Axis.percent(self, value: Int) -> F64 { 100.0 * F64(value - @low) / F64(@high - @low) }

expect Axis.around([59, 88, 70]).ticks() == [50, 60, 70, 80, 90]
expect Axis.around([0, 0]).ticks() == [0, 1]
expect Axis.around([13, 25]).percent(15) == 25.0

test "every value is on its axis" (values: List<u8>) {
  axis = Axis.around(values.map(value => Int(value)))
  expect values.all(value => 0.0 <= axis.percent(value) < 100.0)
}
