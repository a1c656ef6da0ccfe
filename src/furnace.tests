import ./carbon { Profile }
import ./order { SoakSeconds, WaitSeconds }
import ./planner
import ./samples { shallow_gears, ticks_in }
import ./soak_watch { Blip, ShortSoak, SoakWatch, TenthsAroundBand }
import ./units { ticks_per_hour }

fn Furnace.run_for(edit self, time: Duration) {
  for _ in 0..ticks_in(time) { @tick() }
}

// No plan is made, so the load isn't enriched unless a test says so.
fn unplanned_for(time: Duration, faults: Faults = Faults {}) -> Furnace {
  var furnace = Furnace()
  furnace.start(shallow_gears)
  furnace.set_faults(faults)
  furnace.run_for(time)
  furnace
}

// ## A whole cycle

test "a load is carburized, quenched and unloaded" {
  var furnace = unplanned_for(3h)
  expect furnace.chamber.atmosphere is :process_gas
  expect furnace.start(shallow_gears) fails WrongState {}
  expect furnace.unload() fails WrongState {}

  furnace.run_for(10h)
  expect furnace.load?.verdict() == :meets_order
  expect furnace.abort() fails WrongState {}
  furnace.unload()
  furnace.start(shallow_gears)
}

test "an aborted load can't be unloaded until the purge has ended" {
  var furnace = unplanned_for(3h)
  furnace.abort()
  furnace.run_for(14m)
  expect furnace.unload() fails WrongState {}

  furnace.run_for(1m)
  expect furnace.load?.verdict() == :aborted
  furnace.unload()
}

// ## Gas

test "carbon goes on spreading while the gas is off, but no more comes in" {
  var furnace = unplanned_for(4h)
  before = furnace.load else panic("it was started")
  furnace.set_faults(each(Faults { heater: true }, Faults { gas_supply: true }))
  furnace.run_for(20m)

  after = furnace.load else panic("it was started")
  expect after.profile.layers.sum() == before.profile.layers.sum()
  expect after.profile.depth() > before.profile.depth()
  expect after.profile.surface() < before.profile.surface()
}

test "the gas is only made richer than 0.80% to enrich, or for a lean surface" {
  var furnace = unplanned_for(0m)
  furnace.enrich_for(ticks_in(2h))
  furnace.run_for(4h)
  expect furnace.potential() == 1_150 * millipercent

  furnace.run_for(4m)
  expect furnace.load?.profile.surface() is some(surface) and surface > 800 * millipercent
  expect furnace.potential() == 800 * millipercent

  furnace.run_for(30m)
  expect furnace.load?.profile.surface() is some(surface) and surface < 800 * millipercent
  expect furnace.potential() is some(level) and level > 800 * millipercent
}

test "faults that overlap are one interruption, and only a load that's being treated counts them" {
  var furnace = unplanned_for(3h)
  for faults in [Faults { heater: true }, Faults { gas_supply: true }, Faults { agitator: true }] {
    furnace.set_faults(faults)
    expect furnace.load?.interruptions == 1
  }

  furnace.set_faults(Faults { gas_supply: true })
  furnace.set_faults(Faults {})
  furnace.abort()
  furnace.set_faults(Faults { heater: true })
  expect furnace.load?.interruptions == 2
}

// ## The quench

test "a load waits for the oil, even while it goes too deep" {
  fault = each(Faults { agitator: true }, Faults { oil_level: true }, Faults { oil_heater: true })
  var furnace = unplanned_for(15h, fault)
  expect furnace.is_treating()

  furnace.set_faults(Faults {})
  furnace.run_for(90m)
  expect furnace.load?.verdict() == :too_deep
}

test "a complete skin isn't quenched while the steel is too cool to harden" {
  var furnace = unplanned_for(9h, Faults { agitator: true })
  furnace.chamber = Chamber()
  furnace.set_faults(Faults {})
  furnace.run_for(133m)
  expect furnace.is_treating()

  furnace.run_for(1m)
  expect furnace.load?.stage is some(:quenching(_))
}

test "a quench is spoiled if the oil stops flowing during it" {
  var furnace = unplanned_for(0m)
  while furnace.is_treating() { furnace.tick() }
  furnace.set_faults(each(Faults { agitator: true }, Faults { oil_level: true }))
  furnace.tick()
  furnace.set_faults(Faults {})
  furnace.run_for(15m)
  expect furnace.load?.verdict() == :quench_spoiled
}

test "a quench warms the oil, and the chamber cools until the next load takes half of its heat" {
  var furnace = unplanned_for(0m)
  while furnace.is_treating() { furnace.tick() }
  expect furnace.oil.temperature == 94_900  // The tank's cooler has had one tick.

  furnace.run_for(1h)
  furnace.unload()
  expect furnace.chamber.temperature / degree == 724
  furnace.start(shallow_gears)
  expect furnace.chamber.temperature / degree == 372
}

test "the oil goes cold without its heater, even while the furnace is empty" {
  var furnace = Furnace()
  furnace.set_faults(Faults { oil_heater: true })
  furnace.run_for(3h)
  expect not furnace.oil.is_ready(Faults {})
}

// ## The soak

// This has had its skin for hours, so it only has to cool from 925 degrees and soak.
fn about_to_cool(soak_seconds: SoakSeconds) -> Furnace {
  var furnace = Furnace()
  furnace.start(Order { ..shallow_gears, quench_tenths: 8_500, soak_seconds })
  furnace.cool_after(ticks_in(9h))
  furnace.run_for(9h)
  furnace
}

test "a load cools with the gas on, and soaks for its time rounded up to a tick" {
  (soak_seconds, ticks) = each((600, 60), (601, 61), (7_200, 720))
  var furnace = about_to_cool(soak_seconds)
  while furnace.chamber.temperature > 855 * degree { furnace.tick() }
  for _ in 0..ticks { furnace.tick() }
  expect furnace.chamber.atmosphere is :process_gas and furnace.chamber.temperature == 850 * degree
  expect furnace.load?.interruptions == 0

  furnace.tick()
  expect not furnace.is_treating()
}

test "a load stays at its quench temperature while it waits for the oil" {
  var furnace = about_to_cool(600)
  furnace.set_faults(Faults { agitator: true })
  furnace.run_for(10h)
  expect furnace.is_treating() and furnace.chamber.temperature == 850 * degree

  furnace.set_faults(Faults {})
  furnace.tick()
  expect not furnace.is_treating()
}

type Ticks = Int where 0 <= it <= 90
type Step = run(Ticks) | lose_heat(Ticks) | fault(Faults, Ticks) | reheat(Ticks)

// This stops once the load has reached the oil.
fn Furnace.run_watched(edit self, ticks: Int, edit watch: SoakWatch) {
  for _ in 0..ticks {
    if not @is_treating() { return }
    before = copy self
    @tick()
    watch.see_tick(before, self)
  }
}

test "whatever happens, a load only reaches the oil from a whole, unbroken soak" (
  steps: List<Step>,
) {
  var furnace = about_to_cool(600)
  var watch = SoakWatch()
  furnace.run_watched(110, edit watch)
  for step in steps + List.filled(15, Step.run(90)) {
    (faults, cool_ticks, ticks) = match step {
      :run(ticks) => (Faults {}, 0, ticks)
      :lose_heat(ticks) => (Faults { heater: true }, 0, ticks)
      :fault(faults, ticks) => (faults, 0, ticks)
      :reheat(ticks) => (Faults {}, ticks, ticks)
    }

    furnace.set_faults(faults)
    furnace.cool_after(cool_ticks)
    furnace.run_watched(ticks, edit watch)
  }

  expect not furnace.is_treating()
  expect watch.temperatures.last_items(61).all(it => 845 * degree <= it <= 855 * degree)
}

// ## Amending a soak

type SoakStep = run(Ticks) | lose_heat(Blip) | amend(TenthsAroundBand, ShortSoak)

fn expect_amendments_count_the_soak(steps: [SoakStep]) {
  var furnace = about_to_cool(600)
  var watch = SoakWatch()
  furnace.run_watched(140, edit watch)

  // The oil is low, so that a whole soak can be amended too.
  for step in steps {
    furnace.set_faults(Faults { oil_level: true, heater: step is :lose_heat(_) })
    match step {
      :run(ticks) => furnace.run_watched(ticks, edit watch)
      :lose_heat(ticks) => furnace.run_watched(ticks, edit watch)
      :amend(quench_tenths, soak_seconds) => {
        furnace.amend(Amendment { depth: 600, allowance: 150, quench_tenths, soak_seconds })
        expect furnace.load?.soaked_ticks == watch.soaked_ticks(furnace)
      }
    }
  }
}

test "an amendment keeps just the soaked time that was within 5 degrees of its temperature" (
  steps: List<SoakStep>,
) {
  expect_amendments_count_the_soak(steps)
}

test "once a soak is over, an amendment doesn't count the time on the way to the next" {
  cooling = List.filled(6, SoakStep.lose_heat(9))
  expect_amendments_count_the_soak(cooling + [:run(30), :amend(8_460, 600)])
}

test "a soak from old data, which has no temperatures, only counts at its own quench temperature" {
  (quench_tenths, kept) = each((8_500, 30), (8_510, 0))
  var furnace = about_to_cool(600)
  while furnace.load?.soaked_ticks != 30 { furnace.tick() }
  if edit furnace.load is some(load) { load.soak_temperatures = [] }

  furnace.amend(Amendment { depth: 600, allowance: 150, quench_tenths, soak_seconds: 900 })
  expect furnace.load?.soaked_ticks == kept
}

// ## Waiting and parking

fn with_wait_limit(wait_seconds: WaitSeconds, time: Duration) -> Furnace {
  var furnace = Furnace()
  furnace.start(Order { ..shallow_gears, wait_seconds })
  furnace.run_for(time)
  furnace
}

test "a load parks after its wait limit, rounded up to a tick, and any break starts that again" {
  (wait_seconds, ticks) = each((60, 6), (61, 7), (36_000, 3_600))
  var furnace = with_wait_limit(wait_seconds, 3h)
  for _ in 0..2 {
    furnace.set_faults(Faults { gas_supply: true })
    for _ in 0..ticks {
      expect not furnace.is_parked()
      furnace.tick()
    }

    expect furnace.is_parked()
    furnace.set_faults(Faults {})
  }
}

test "a failed heater doesn't hold a load up, and nor does the oil before it has its depth" {
  var furnace = with_wait_limit(60, 3h)
  furnace.set_faults(each(Faults { heater: true }, Faults { agitator: true, oil_level: true }))
  furnace.run_for(1h)
  expect not furnace.is_parked()
}

test "a cold load parks at 700 degrees too, and can be aborted there" {
  var furnace = with_wait_limit(60, 0m)
  furnace.set_faults(Faults { gas_supply: true })
  furnace.run_for(10h)
  expect furnace.is_parked() and furnace.chamber.temperature == 700 * degree

  furnace.abort()
  furnace.run_for(1m)
  expect not furnace.is_parked() and furnace.chamber.temperature < 700 * degree
  furnace.unload()
}

test "a load stays parked until the oil is warm, and then resumes by itself" {
  var furnace = with_wait_limit(60, 0m)
  furnace.set_faults(Faults { oil_heater: true })
  furnace.run_for(48h)
  furnace.set_faults(Faults {})
  while not furnace.oil.is_ready(Faults {}) {
    expect furnace.is_parked() and furnace.chamber.temperature == 700 * degree
    furnace.tick()
  }

  expect not furnace.is_parked()
  furnace.run_for(90m)
  expect furnace.load?.verdict() == :meets_order
}

test "a load that parked for want of gas is quenched if its skin comes while it's still hot" {
  var furnace = with_wait_limit(60, 0m)
  _ = planner.plan(edit furnace)
  while furnace.load?.profile.depth() != 595 { furnace.tick() }
  furnace.set_faults(Faults { gas_supply: true })
  furnace.run_for(1m)
  expect furnace.is_parked()

  furnace.run_for(30m)
  expect furnace.load?.verdict() == :meets_order
}

// ## Every cycle ends

// The planner panics if a copy runs for 30 days. These tests are here because only this module can
// put a furnace in any state.
const week = 7 * 24 * ticks_per_hour

test "a cycle ends within a week of a repair, from any profile, heat and oil" (
  order: Order,
  profile: Profile,
  chamber: Chamber,
  oil: Oil,
) {
  set_time_limit(120s)
  if not order.allows_safe_temperature(chamber.safe_celsius) { return }  // It's never started.
  var furnace = Furnace { chamber, oil, load: Load { order, profile } }
  forecast = planner.plan(edit furnace) else panic("it has a load")
  expect forecast.total_ticks < week
}

test "the deepest order ends within a week, whenever enriching stops" {
  var furnace = Furnace()
  furnace.set_safe_temperature(924)
  furnace.start(Order { starting_carbon: each(50, 300), depth: 3_000, allowance: 10 })
  furnace.enrich_for(each(0, 24, 72) * ticks_per_hour)
  for _ in 0..week { furnace.tick() }
  expect furnace.load?.stage == :finished
}
