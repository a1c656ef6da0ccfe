const low_oil = Faults { oil_level: true }

// The wait of a soaked load with a limit of six ticks.
fn held_up_for(ticks: Size, faults: Faults, planned: Decision = :park) -> Wait {
  var wait = Wait()
  wait.decide_ahead(planned)
  for _ in 0..ticks { wait.count_tick(60, faults, has_soak_to_lose: true) }

  wait
}

test "a limit that comes with no fault goes as planned, and one that comes during a fault doesn't" {
  (faults, planned, state): (Faults, Decision, WaitState) = each(
    (Faults {}, :spare, :spared),
    (Faults {}, :park, :parked),
    (low_oil, :spare, :undecided),
    (low_oil, :park, :undecided),
  )

  expect held_up_for(5, faults, planned).state is :within_limit
  expect held_up_for(each(6, 100), faults, planned) == Wait { ticks: 6, state, planned }
}

test "a load that's past its limit parks when it loses its soak, and only an amendment undoes that" {
  var wait = held_up_for(6, each(Faults {}, low_oil), planned: :spare)
  wait.count_tick(60, low_oil, has_soak_to_lose: false)
  expect wait.state is :parked

  wait.count_tick(60, low_oil, has_soak_to_lose: true)
  wait.decide(:spare)
  wait.reopen(soaked_ticks: 0)
  expect wait.state is :parked

  wait.reopen(soaked_ticks: 1)
  expect wait.state is :undecided
}

test "neither a decision nor an amendment touches a wait that's within its limit" {
  var wait = held_up_for(5, low_oil)
  wait.decide(each(Decision.all))
  wait.reopen(soaked_ticks: 1)
  expect wait == held_up_for(5, low_oil)
}

test "a wait that ends keeps what's planned for the next" {
  var wait = held_up_for(each(5, 6), low_oil, planned: :spare)
  wait.end()
  expect wait == Wait { planned: :spare }
}
