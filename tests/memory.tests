// A sequence's memory has to follow what it holds, and not all that has passed through it.
import lanepack { Sequence }
import sim

type Numbers = Sequence<Int, Int>

const width = 500
const rounds = 100

// A copy of a Map or a Set gets all the spare room that the original has.
fn bytes_to_copy(sequence: Numbers) -> Int {
  var copies = List<Numbers>()
  sim.bytes_allocated(() => copies.push(sequence))
}

fn rebuilt(sequence: Numbers) -> Numbers { Numbers.of(sequence.layers().flatten()) }

test "a wide layer leaves no room behind in the layers that it's pushed through" {
  every_lane = List.filled_by(width, lane => lane)
  var sequence = Numbers.new()
  _ = sequence.append(0, every_lane)
  for lane in every_lane { _ = sequence.append(0, [lane]) }
  for _ in 0..rounds { _ = sequence.insert(0, 0, [0]) }
  expect bytes_to_copy(sequence) < 2 * bytes_to_copy(rebuilt(sequence))
}

test "a wide operation that's removed leaves no room behind for the next one to keep" {
  every_lane = List.filled_by(width, lane => lane)
  var sequence = Numbers.new()
  for lane in every_lane { _ = sequence.append(0, [lane]) }
  for _ in 0..rounds {
    sequence.remove(sequence.append(0, every_lane))
    _ = sequence.append(0, [0])
  }

  expect bytes_to_copy(sequence) < 2 * bytes_to_copy(rebuilt(sequence))
}
