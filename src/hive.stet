// What the scales and the simulated yard both talk about: ids, weights and averages.

// A scale's radio address, which is 16 bits. A yard numbers its scales from 1.
pub const max_id = 65_535
pub type Id = Int where 1 <= it <= max_id

// Weights are whole grams, so a total is exact in whatever order it's added up.
pub type Kilograms = Decimal(3)

// The upper limit is far beyond any hive, and only keeps a total from overflowing.
pub type Weight = Kilograms where 0 <= it <= 1_000_000

// A hive that's signed out doesn't count in any average, though its scale still gossips.
pub type Status = signed_in | signed_out

// Returns the average to the nearest gram, unless there's nothing to average.
pub fn average(weights: [Weight]) -> Kilograms? {
  claim is_average(result, weights)

  if weights.is_empty() { return none }
  Kilograms.units(weights.sum(weight => weight.units)).div(weights.size, :half_up)
}

// The answer is within half a gram of the total divided by the count, and a tie is rounded up.
pub spec fn is_average(answer: Kilograms?, weights: [Weight]) -> Bool {
  shown = answer else return weights.is_empty()
  error = shown.units * weights.size - weights.sum(weight => weight.units)
  weights.size > 0 and -weights.size < 2 * error <= weights.size
}

expect average([]) is none
expect average([40, 41, 45]) == 42
expect average([0, 0.001]) == 0.001
expect average([0, 0, 0.001]) == 0
expect average(List<Weight>.filled(max_id, 1_000_000)) == 1_000_000
