test "oil is ready from 50 to 80 degrees" {
  expect Oil { temperature: each(50_000, 80_000) }.is_ready(Faults {})
  expect not Oil { temperature: each(49_999, 80_001) }.is_ready(Faults {})
}

test "oil that's still or low isn't ready" {
  expect not Oil {}.is_ready(each(Faults { agitator: true }, Faults { oil_level: true }))
}

test "after a load, the oil needs 25 minutes to cool" {
  faults = each(Faults {}, Faults { oil_heater: true })
  var oil = Oil {}
  oil.receive_load()
  for _ in 0..150 {
    expect not oil.is_ready(Faults {})
    oil.tick(faults)
  }

  expect oil.is_ready(Faults {})
}

test "without its heater the oil stays ready for two hours, and it warms up after a repair" {
  var oil = Oil {}
  faults = Faults { oil_heater: true }
  for hours in 1..=3 {
    for _ in 0..ticks_per_hour { oil.tick(faults) }
    expect oil.is_ready(faults) == (hours <= 2)
  }

  for _ in 0..ticks_per_hour { oil.tick(Faults {}) }
  expect oil == Oil {}
}
