test "gas is admitted above the safe temperature, and not at it" {
  safe_celsius = each(750, 760, 924)
  excess = each(-1, 0, 1)
  var chamber = Chamber { safe_celsius, temperature: safe_celsius * degree + excess }
  chamber.request_gas()
  expect (chamber.atmosphere is :process_gas) == (excess > 0)
}

test "after ten seconds without heat, gas stays off for fifteen minutes" {
  var chamber = Chamber { temperature: 925 * degree, atmosphere: :process_gas }
  chamber.tick(setpoint: none)
  for _ in 0..90 {
    chamber.request_gas()
    expect chamber.atmosphere is :purging(_)
    chamber.tick(setpoint: 925 * degree)
  }

  chamber.request_gas()
  expect chamber.atmosphere is :process_gas
}

test "the chamber heats up within three hours, and is cold after two days" {
  var chamber = Chamber {}
  for _ in 0..3 * ticks_per_hour { chamber.tick(setpoint: 925 * degree) }
  expect chamber.temperature == 925 * degree

  for _ in 0..48 * ticks_per_hour { chamber.tick(setpoint: none) }
  expect chamber.temperature == 20 * degree
}

test "the chamber heats by 6 degrees a minute, and a cold load takes half of its heat" {
  var chamber = Chamber {}
  for _ in 0..600 { chamber.tick(setpoint: 925 * degree) }
  expect chamber.temperature == 620 * degree

  chamber.take_cold_load()
  expect chamber.temperature == 320 * degree
}

test "the chamber cools to a lower setpoint as fast as it does unheated, and is held there" {
  var chamber = Chamber { temperature: 925 * degree, atmosphere: :process_gas }
  var unheated = copy chamber
  for _ in 0..ticks_per_hour {
    chamber.tick(setpoint: 850 * degree)
    unheated.tick(setpoint: none)
    expect chamber.temperature == max(unheated.temperature, 850 * degree)
    expect chamber.atmosphere is :process_gas
  }
}

test "a setpoint that isn't above the safe temperature shuts off the gas at once" {
  excess = each(-1, 0, 1)
  var chamber = Chamber { temperature: 925 * degree, atmosphere: :process_gas }
  chamber.tick(setpoint: 760 * degree + excess)
  expect chamber.atmosphere == if excess > 0 { :process_gas } else { :purging(90) }
}
