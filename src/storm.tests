import ./script

type FewScales = Int where 1 <= it <= 40

test "an invented script can be read, and lasts as long as was asked" (
  yard_size: FewScales,
  hours: u8,
  seed: u64,
) {
  parsed = script.parse(invent(yard_size, hours, seed))
  expect parsed.plan.weights.size == yard_size and parsed.plan.seed == seed

  waited = parsed.steps.sum(step => if step.action is :wait(span) { Int(span) } else { 0 })
  expect waited == Int(hours) * 3600 + 90 * 60
}

test "a long storm has every kind of trouble" {
  command = each("crash", "restart", "remove", "return", "cut", "mend", "weigh", "network loss")
  expect invent(24, 48, 1).count("\n{command} ") > 1
}
