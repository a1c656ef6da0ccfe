test "gas is admitted above the safe temperature, and not at it" {
  safe_celsius = each(750, 760, 924)
  excess = each(-1, 0, 1)
  var chamber = Chamber { safe_celsius, temperature: safe_celsius * degree + excess }
  chamber.request_gas()
  expect (chamber.atmosphere is :process_gas) == (excess > 0)
}

test "after ten seconds without heat, gas stays off for fifteen minutes" {
  var chamber = Chamber { temperature: 925 * degree, atmosphere: :process_gas }
  chamber.tick(is_heated: false)
  for _ in 0..90 {
    chamber.request_gas()
    expect chamber.atmosphere is :purging(_)
    chamber.tick(is_heated: true)
  }

  chamber.request_gas()
  expect chamber.atmosphere is :process_gas
}

test "the chamber heats up within three hours, and is cold after two days" {
  var chamber = Chamber {}
  for _ in 0..3 * ticks_per_hour { chamber.tick(is_heated: true) }
  expect chamber.temperature == 925 * degree

  for _ in 0..48 * ticks_per_hour { chamber.tick(is_heated: false) }
  expect chamber.temperature == 20 * degree
}

test "the chamber heats by 6 degrees a minute, and a cold load takes half of its heat" {
  var chamber = Chamber {}
  for _ in 0..600 { chamber.tick(is_heated: true) }
  expect chamber.temperature == 620 * degree

  chamber.take_cold_load()
  expect chamber.temperature == 320 * degree
}
