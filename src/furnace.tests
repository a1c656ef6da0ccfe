import ./carbon { Profile }
import ./order { SoakSeconds, WaitSeconds }
import ./planner
import ./samples { shallow_gears, ticks_in }
import ./units { ticks_per_hour }

fn Furnace.run_for(edit self, time: Duration) {
  for _ in 0..ticks_in(time) { @tick() }
}

// No plan is made, so the load isn't enriched unless a test says so.
fn unplanned_for(time: Duration, faults: Faults = Faults {}) -> Furnace {
  var furnace = Furnace()
  furnace.start(shallow_gears)
  furnace.set_faults(faults)
  furnace.run_for(time)
  furnace
}

test "a load is carburized, quenched and unloaded" {
  var furnace = unplanned_for(3h)
  expect furnace.chamber.atmosphere is :process_gas
  expect furnace.start(shallow_gears) fails WrongState {}
  expect furnace.unload() fails WrongState {}

  furnace.run_for(10h)
  expect furnace.load?.verdict() == :meets_order
  expect furnace.abort() fails WrongState {}
  furnace.unload()
  furnace.start(shallow_gears)
}

test "a load waits for the oil, even while it goes too deep" {
  fault = each(Faults { agitator: true }, Faults { oil_level: true }, Faults { oil_heater: true })
  var furnace = unplanned_for(15h, fault)
  expect furnace.is_treating()

  furnace.set_faults(Faults {})
  furnace.run_for(90m)
  expect furnace.load?.verdict() == :too_deep
}

test "a complete skin isn't quenched while the steel is too cool to harden" {
  var furnace = unplanned_for(9h, Faults { agitator: true })
  furnace.chamber = Chamber()
  furnace.set_faults(Faults {})
  furnace.run_for(133m)
  expect furnace.is_treating()

  furnace.run_for(1m)
  expect furnace.load?.stage is some(:quenching(_))
}

test "a quench is spoiled if the oil stops flowing during it" {
  var furnace = unplanned_for(0m)
  while furnace.is_treating() { furnace.tick() }
  furnace.set_faults(each(Faults { agitator: true }, Faults { oil_level: true }))
  furnace.tick()
  furnace.set_faults(Faults {})
  furnace.run_for(15m)
  expect furnace.load?.verdict() == :quench_spoiled
}

test "carbon goes on spreading while the gas is off, but no more comes in" {
  var furnace = unplanned_for(4h)
  before = furnace.load else panic("it was started")
  furnace.set_faults(each(Faults { heater: true }, Faults { gas_supply: true }))
  furnace.run_for(20m)

  after = furnace.load else panic("it was started")
  expect after.profile.layers.sum() == before.profile.layers.sum()
  expect after.profile.depth() > before.profile.depth()
  expect after.profile.surface() < before.profile.surface()
}

test "an aborted load can't be unloaded until the purge has ended" {
  var furnace = unplanned_for(3h)
  furnace.abort()
  furnace.run_for(14m)
  expect furnace.unload() fails WrongState {}

  furnace.run_for(1m)
  expect furnace.load?.verdict() == :aborted
  furnace.unload()
}

test "a quench warms the oil, and the chamber cools until the next load takes half of its heat" {
  var furnace = unplanned_for(0m)
  while furnace.is_treating() { furnace.tick() }
  expect furnace.oil.temperature == 94_900  // The tank's cooler has had one tick.

  furnace.run_for(1h)
  furnace.unload()
  expect furnace.chamber.temperature / degree == 724
  furnace.start(shallow_gears)
  expect furnace.chamber.temperature / degree == 372
}

test "the oil goes cold without its heater, even while the furnace is empty" {
  var furnace = Furnace()
  furnace.set_faults(Faults { oil_heater: true })
  furnace.run_for(3h)
  expect not furnace.oil.is_ready(Faults {})
}

test "the gas is only made richer than 0.80% to enrich, or for a lean surface" {
  var furnace = unplanned_for(0m)
  furnace.enrich_for(ticks_in(2h))
  furnace.run_for(4h)
  expect furnace.potential() == 1_150 * millipercent

  furnace.run_for(4m)
  expect furnace.load?.profile.surface() is some(surface) and surface > 800 * millipercent
  expect furnace.potential() == 800 * millipercent

  furnace.run_for(30m)
  expect furnace.load?.profile.surface() is some(surface) and surface < 800 * millipercent
  expect furnace.potential() is some(level) and level > 800 * millipercent
}

test "faults that overlap are one interruption, and only a load that's being treated counts them" {
  var furnace = unplanned_for(3h)
  for faults in [Faults { heater: true }, Faults { gas_supply: true }, Faults { agitator: true }] {
    furnace.set_faults(faults)
    expect furnace.load?.interruptions == 1
  }

  furnace.set_faults(Faults { gas_supply: true })
  furnace.set_faults(Faults {})
  furnace.abort()
  furnace.set_faults(Faults { heater: true })
  expect furnace.load?.interruptions == 2
}

// This has had its skin for hours, so it only has to cool from 925 degrees and soak.
fn about_to_cool(soak_seconds: SoakSeconds) -> Furnace {
  var furnace = Furnace()
  furnace.start(Order { ..shallow_gears, quench_tenths: 8_500, soak_seconds })
  furnace.cool_after(ticks_in(9h))
  furnace.run_for(9h)
  furnace
}

test "a load cools with the gas on, and soaks for its time rounded up to a tick" {
  (soak_seconds, ticks) = each((600, 60), (601, 61), (7_200, 720))
  var furnace = about_to_cool(soak_seconds)
  while furnace.chamber.temperature > 855 * degree { furnace.tick() }
  for _ in 0..ticks { furnace.tick() }
  expect furnace.chamber.atmosphere is :process_gas and furnace.chamber.temperature == 850 * degree
  expect furnace.load?.interruptions == 0

  furnace.tick()
  expect not furnace.is_treating()
}

test "a load stays at its quench temperature while it waits for the oil" {
  var furnace = about_to_cool(600)
  furnace.set_faults(Faults { agitator: true })
  furnace.run_for(10h)
  expect furnace.is_treating() and furnace.chamber.temperature == 850 * degree

  furnace.set_faults(Faults {})
  furnace.tick()
  expect not furnace.is_treating()
}

type Ticks = Int where 0 <= it <= 90
type Step = run(Ticks) | lose_heat(Ticks) | fault(Faults, Ticks) | reheat(Ticks)

// This goes by the temperatures alone, and not by the furnace's own count.
fn Furnace.watch_soak(edit self, ticks: Int, edit temperatures: List<Int>) {
  for _ in 0..ticks {
    if not @is_treating() { return }
    temperatures.push(@chamber.temperature)
    @tick()
  }
}

test "whatever happens, a load only reaches the oil from a whole, unbroken soak" (
  steps: List<Step>,
) {
  var furnace = about_to_cool(600)
  var temperatures = List<Int>()
  furnace.watch_soak(110, edit temperatures)
  for step in steps + List.filled(15, Step.run(90)) {
    (faults, cool_ticks, ticks) = match step {
      :run(ticks) => (Faults {}, 0, ticks)
      :lose_heat(ticks) => (Faults { heater: true }, 0, ticks)
      :fault(faults, ticks) => (faults, 0, ticks)
      :reheat(ticks) => (Faults {}, ticks, ticks)
    }

    furnace.set_faults(faults)
    furnace.cool_after(cool_ticks)
    furnace.watch_soak(ticks, edit temperatures)
  }

  expect not furnace.is_treating()
  expect temperatures.last_items(61).all(it => 845 * degree <= it <= 855 * degree)
}

type NearbyTenths = Int where 8_440 <= it <= 8_560
type ShortSoak = Int where 600 <= it <= 900
type SoakStep = run(Ticks) | lose_heat(Blip) | amend(NearbyTenths, ShortSoak)
type Blip = Int where 0 <= it <= 9

// This keeps the temperatures since a soak began. One that has cooled below every band is over.
fn Furnace.watch_since_soak(edit self, ticks: Int, edit temperatures: List<Int>) {
  tenths = @load?.order.quench_tenths else panic("it has a quench temperature")
  for _ in 0..ticks {
    began_at = @chamber.temperature
    @tick()
    is_in_band = [began_at, @chamber.temperature].all(it => (it - 100 * tenths).abs() <= 5_000)
    if is_in_band or not temperatures.is_empty() { temperatures.push(began_at) }
    if @chamber.temperature < 825 * degree { temperatures.clear() }
  }
}

fn expect_amendments_count_the_soak(steps: [SoakStep]) {
  var furnace = about_to_cool(600)
  var temperatures = List<Int>()
  furnace.watch_since_soak(140, edit temperatures)

  // The oil is low, so that a whole soak can be amended too.
  for step in steps {
    furnace.set_faults(Faults { oil_level: true, heater: step is :lose_heat(_) })
    match step {
      :run(ticks) => furnace.watch_since_soak(ticks, edit temperatures)
      :lose_heat(ticks) => furnace.watch_since_soak(ticks, edit temperatures)
      :amend(quench_tenths, soak_seconds) => {
        furnace.amend(Amendment { depth: 600, allowance: 150, quench_tenths, soak_seconds })

        var kept = min(temperatures.size, 720)
        history = temperatures + [furnace.chamber.temperature]
        while kept > 0
            and history.last_items(kept + 1).any(it => (it - 100 * quench_tenths).abs() > 5_000) {
          kept -= 1
        }

        expect furnace.load?.soaked_ticks == kept
      }
    }
  }
}

test "an amendment keeps just the soaked time that was within 5 degrees of its temperature" (
  steps: List<SoakStep>,
) {
  expect_amendments_count_the_soak(steps)
}

test "once a soak is over, an amendment doesn't count the time on the way to the next" {
  cooling = List.filled(6, SoakStep.lose_heat(9))
  expect_amendments_count_the_soak(cooling + [:run(30), :amend(8_460, 600)])
}

test "a soak from old data, which has no temperatures, only counts at its own quench temperature" {
  (quench_tenths, kept) = each((8_500, 30), (8_510, 0))
  var furnace = about_to_cool(600)
  while furnace.load?.soaked_ticks != 30 { furnace.tick() }
  if edit furnace.load is some(load) { load.soak_temperatures = [] }

  furnace.amend(Amendment { depth: 600, allowance: 150, quench_tenths, soak_seconds: 900 })
  expect furnace.load?.soaked_ticks == kept
}

fn with_wait_limit(wait_seconds: WaitSeconds, time: Duration) -> Furnace {
  var furnace = Furnace()
  furnace.start(Order { ..shallow_gears, wait_seconds })
  furnace.run_for(time)
  furnace
}

test "a load parks after its wait limit, rounded up to a tick, and any break starts that again" {
  (wait_seconds, ticks) = each((60, 6), (61, 7), (36_000, 3_600))
  var furnace = with_wait_limit(wait_seconds, 3h)
  for _ in 0..2 {
    furnace.set_faults(Faults { gas_supply: true })
    for _ in 0..ticks {
      expect not furnace.is_parked()
      furnace.tick()
    }

    expect furnace.is_parked()
    furnace.set_faults(Faults {})
  }
}

test "a failed heater doesn't hold a load up, and nor does the oil before it has its depth" {
  var furnace = with_wait_limit(60, 3h)
  furnace.set_faults(each(Faults { heater: true }, Faults { agitator: true, oil_level: true }))
  furnace.run_for(1h)
  expect not furnace.is_parked()
}

test "a cold load parks at 700 degrees too, and can be aborted there" {
  var furnace = with_wait_limit(60, 0m)
  furnace.set_faults(Faults { gas_supply: true })
  furnace.run_for(10h)
  expect furnace.is_parked() and furnace.chamber.temperature == 700 * degree

  furnace.abort()
  furnace.run_for(1m)
  expect not furnace.is_parked() and furnace.chamber.temperature < 700 * degree
  furnace.unload()
}

test "a load stays parked until the oil is warm, and then resumes by itself" {
  var furnace = with_wait_limit(60, 0m)
  furnace.set_faults(Faults { oil_heater: true })
  furnace.run_for(48h)
  furnace.set_faults(Faults {})
  while not furnace.oil.is_ready(Faults {}) {
    expect furnace.is_parked() and furnace.chamber.temperature == 700 * degree
    furnace.tick()
  }

  expect not furnace.is_parked()
  furnace.run_for(90m)
  expect furnace.load?.verdict() == :meets_order
}

test "a load that parked for want of gas is quenched if its skin comes while it's still hot" {
  var furnace = with_wait_limit(60, 0m)
  _ = planner.plan(edit furnace)
  while furnace.load?.profile.depth() != 595 { furnace.tick() }
  furnace.set_faults(Faults { gas_supply: true })
  furnace.run_for(1m)
  expect furnace.is_parked()

  furnace.run_for(30m)
  expect furnace.load?.verdict() == :meets_order
}

// The planner panics if a copy runs for 30 days. These tests are here because only this module can
// put a furnace in any state.
const week = 7 * 24 * ticks_per_hour

test "a cycle ends within a week of a repair, from any profile, heat and oil" (
  order: Order,
  profile: Profile,
  chamber: Chamber,
  oil: Oil,
) {
  set_time_limit(120s)
  if not order.allows_safe_temperature(chamber.safe_celsius) { return }  // It's never started.
  var furnace = Furnace { chamber, oil, load: Load { order, profile } }
  forecast = planner.plan(edit furnace) else panic("it has a load")
  expect forecast.total_ticks < week
}

test "the deepest order ends within a week, whenever enriching stops" {
  var furnace = Furnace()
  furnace.set_safe_temperature(924)
  furnace.start(Order { starting_carbon: each(50, 300), depth: 3_000, allowance: 10 })
  furnace.enrich_for(each(0, 24, 72) * ticks_per_hour)
  for _ in 0..week { furnace.tick() }
  expect furnace.load?.stage == :finished
}
