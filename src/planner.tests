import ./carbon { millipercent }
import ./chamber { SafeCelsius }
import ./furnace { TooCoolForGas }
import ./order { Order }

const gears = Order { starting_carbon: 200, depth: 1_000, allowance: 150 }

fn planned(edit furnace: Furnace) -> Forecast { plan(edit furnace) else panic("it has a load") }

fn started(order: Order) -> Furnace {
  var furnace = Furnace()
  furnace.start(order)
  _ = plan(edit furnace)
  furnace
}

fn run(edit furnace: Furnace, hours: Int, faults: Faults = Faults {}) {
  furnace.set_faults(faults)
  for _ in 0..hours * ticks_per_hour { furnace.tick() }
}

test "an undisturbed load ends at the wanted depth, with close to the ideal surface" {
  depth = each(200, 300, 1_000, 3_000)
  var furnace = started(Order { starting_carbon: each(50, 300), depth, allowance: 10 })
  expected = planned(edit furnace)
  expect expected.verdict is :meets_order
  expect depth <= expected.depth <= depth + 1
  expect 775 * millipercent <= expected.surface <= 805 * millipercent
}

test "any order is met if nothing goes wrong" (order: Order, safe_celsius: SafeCelsius) {
  set_time_limit(120s)
  var furnace = Furnace()
  furnace.set_safe_temperature(safe_celsius)
  if order.quench_tenths is some(tenths) and tenths <= 10 * safe_celsius {
    expect furnace.start(order) fails TooCoolForGas {}
    return
  }

  furnace.start(order)
  expected = planned(edit furnace)
  expect expected.verdict is :meets_order and expected.depth <= order.depth + 1
}

test "a plan finishes sooner than holding the surface steady" {
  var furnace = started(gears)
  expected = planned(edit furnace)
  furnace.enrich_for(0)
  expect expected.total_ticks + ticks_per_hour < forecast(furnace).total_ticks
}

test "planning again changes nothing if nothing went wrong" {
  var furnace = started(gears)
  first = planned(edit furnace)
  for _ in 0..9 {
    run(edit furnace, 1)
    expect planned(edit furnace) == first
  }
}

test "an hour without gas costs less than an hour, since carbon goes on spreading" {
  var furnace = started(gears)
  first = planned(edit furnace)
  run(edit furnace, 6)
  run(edit furnace, 1, Faults { gas_supply: true })

  second = planned(edit furnace)
  expect 0 < second.total_ticks - first.total_ticks < ticks_per_hour / 2
  expect second.depth == 1_000 and second.verdict is :meets_order
}

test "a load is enriched again if its surface went lean while it was diffusing" {
  var furnace = started(Order { ..gears, depth: 2_000 })
  run(edit furnace, 20)
  expect furnace.load?.enrich_ticks_left == 0

  run(edit furnace, 240, Faults { gas_supply: true, agitator: true })
  expect planned(edit furnace).surface >= 700 * millipercent
  expect furnace.load?.enrich_ticks_left != 0
}

test "a long interruption is seen to lose the order before the cycle has ended" {
  var furnace = started(Order { ..gears, allowance: 50 })
  run(edit furnace, 6)
  run(edit furnace, 6, Faults { gas_supply: true })
  expect furnace.is_treating()
  expect planned(edit furnace).verdict is :too_deep
}
