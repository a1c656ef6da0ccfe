import ./carbon { millipercent }
import ./chamber { SafeCelsius }
import ./furnace { TooCoolForGas }
import ./load { quench_ticks }
import ./order { Order }
import ./samples { gears, soaked_gears, started, ticks_in }

fn planned(edit furnace: Furnace) -> Forecast { plan(edit furnace) else panic("it has a load") }

fn run_for(edit furnace: Furnace, time: Duration, faults: Faults = Faults {}) {
  furnace.set_faults(faults)
  for _ in 0..ticks_in(time) { furnace.tick() }
}

fn forecast_with(take furnace: Furnace, enrich_ticks: Size, cool_ticks: Size) -> Forecast {
  furnace.enrich_for(enrich_ticks)
  furnace.cool_after(cool_ticks)
  forecast(furnace)
}

test "an undisturbed load ends at the wanted depth, with close to the ideal surface" {
  depth = each(200, 300, 1_000, 3_000)
  var furnace = started(Order { starting_carbon: each(50, 300), depth, allowance: 10 }).furnace
  expected = planned(edit furnace)
  expect expected.verdict is :meets_order
  expect depth <= expected.depth <= depth + 1
  expect 775 * millipercent <= expected.surface <= 805 * millipercent
}

test "any order is met if nothing goes wrong, unless the soak alone makes it too deep" (
  order: Order,
  safe_celsius: SafeCelsius,
) {
  set_time_limit(120s)
  var furnace = Furnace()
  furnace.set_safe_temperature(safe_celsius)
  if order.quench_tenths is some(tenths) and tenths <= 10 * safe_celsius {
    expect furnace.start(order) fails TooCoolForGas {}
    return
  }

  furnace.start(order)
  expected = planned(edit furnace)
  if order.quench_tenths is not none and expected.depth > order.depth + 1 {
    expect expected == forecast_with(furnace, enrich_ticks: 0, cool_ticks: 0)
  } else {
    expect expected.verdict is :meets_order and expected.depth <= order.depth + 1
  }
}

test "a plan finishes sooner than holding the surface steady" {
  var furnace = started(gears).furnace
  expected = planned(edit furnace)
  furnace.enrich_for(0)
  expect expected.total_ticks + ticks_per_hour < forecast(furnace).total_ticks
}

test "planning again changes nothing if nothing went wrong" {
  var furnace = started(each(gears, soaked_gears)).furnace
  first = planned(edit furnace)
  for _ in 0..9 {
    run_for(edit furnace, 1h)
    expect planned(edit furnace) == first
  }
}

test "an hour without gas costs less than an hour, since carbon goes on spreading" {
  var furnace = started(gears).furnace
  first = planned(edit furnace)
  run_for(edit furnace, 6h)
  run_for(edit furnace, 1h, Faults { gas_supply: true })

  second = planned(edit furnace)
  expect 0 < second.total_ticks - first.total_ticks < ticks_per_hour / 2
  expect second.depth == 1_000 and second.verdict is :meets_order
}

test "a load is enriched again if its surface went lean while it was diffusing" {
  var furnace = started(Order { ..gears, depth: 2_000 }).furnace
  run_for(edit furnace, 20h)
  expect furnace.load?.enrich_ticks_left == 0

  run_for(edit furnace, 240h, Faults { gas_supply: true, agitator: true })
  expect planned(edit furnace).surface >= 700 * millipercent
  expect furnace.load?.enrich_ticks_left != 0
}

test "a long interruption is seen to lose the order before the cycle has ended" {
  var furnace = started(Order { ..gears, allowance: 50 }).furnace
  run_for(edit furnace, 6h)
  run_for(edit furnace, 6h, Faults { gas_supply: true })
  expect furnace.is_treating()
  expect planned(edit furnace).verdict is :too_deep
}

test "an order with no quench temperature ends just as it did before there were soaks" {
  (starting_carbon, depth, total_ticks, surface) =
    each((200, 1_000, 3_012, 8_001_338), (300, 200, 993, 7_856_809), (50, 3_000, 24_260, 8_000_001))
  var furnace = started(Order { starting_carbon, depth, allowance: 10 }).furnace
  expect planned(edit furnace) == Forecast { total_ticks, depth, surface, verdict: :meets_order }
}

test "the wanted depth comes as the soak ends, with close to the ideal surface" {
  set_time_limit(120s)
  order = Order {
    starting_carbon: each(50, 300),
    depth: each(700, 3_000),
    allowance: 10,
    quench_tenths: each(8_300, 9_000),
    soak_seconds: each(600, 7_200),
  }

  soaked = run_until(started(order).furnace, ahead => ahead.may_quench())
  expected = forecast(soaked)
  expect expected.total_ticks - quench_ticks - load_in(soaked).elapsed_ticks <= 12
  expect expected.depth == order.depth
  expect 775 * millipercent <= expected.surface <= 805 * millipercent
}

test "a thin skin is saved by not heating it to 925 degrees" {
  order = Order { starting_carbon: 300, depth: 300, allowance: 10, quench_tenths: 8_500 }
  var furnace = started(order).furnace
  expect planned(edit furnace).verdict is :meets_order

  at_heat = run_until(started(Order { ..order, quench_tenths: none }).furnace, ahead => {
    ahead.chamber.temperature == 925_000
  })

  expect forecast_with(furnace, 0, load_in(at_heat).elapsed_ticks).verdict is :too_deep
}

test "after losing heat, a load only goes back toward 925 degrees if that's quicker" {
  (ticks_to_cooling, goes_back) = each((ticks_per_hour, true), (0, false))
  var furnace = run_until(started(soaked_gears).furnace, ahead => {
    load_in(ahead).ticks_to_cooling == ticks_to_cooling
  })

  run_for(edit furnace, 2h, Faults { heater: true })
  furnace.set_faults(Faults {})

  expected = planned(edit furnace)
  expect (load_in(furnace).ticks_to_cooling > 0) == goes_back
  for cool_ticks in 0..600 by 20 {
    other = forecast_with(furnace, load_in(furnace).enrich_ticks_left, cool_ticks)
    expect expected.total_ticks <= other.total_ticks
  }
}
