import ./carbon { millipercent }
import ./load { Load, quench_ticks }
import ./order { Allowance, QuenchTenths, SoakSeconds, StartingCarbon }
import ./samples { gears, running_for, started }
import ./soak_watch { Blip, ShortSoak, SoakWatch, TenthsBeyondBand }
import ./units { ticks_per_hour, ticks_per_minute }

// ## Starting and disturbing a cycle

// A shallow order's cycle is short, so it can be given more events than the others.
type ShallowDepth = Int where 200 <= it <= 700
type ShortWait = Int where 60 <= it <= 3_600
type Minutes = Int where 0 <= it <= 240
type Event = run(Minutes) | fault(Faults, Minutes) | power_cut(Minutes, SafeCelsius)

// This begins after a share of the time that's left, so it can fall anywhere in a cycle of any
// length.
data Interruption { after_percent: Count, cause: Cause, length: Length }
type Cause = fault(Faults) | power_cut(SafeCelsius)
type Length = ticks(Count) | quarter_hours(Count) | days(Count)
type Count = Int where 0 <= it <= 100

fn Length.in_ticks(self) -> Size {
  match self {
    :ticks(count) => count
    :quarter_hours(count) => count * 15 * ticks_per_minute
    :days(count) => count * 24 * ticks_per_hour
  }
}

fn Controller.load(self) -> Load { @furnace.load else panic("a load was started") }

fn Controller.expected(self) -> Forecast { @forecast else panic("a load has a forecast") }

fn Controller.ticks_left(self) -> Size { @expected().total_ticks - @load().elapsed_ticks }

type Tank = warm | cold

// The furnace has stood empty for two days. Cold oil's heater has failed, and isn't repaired here.
fn started_with_oil(tank: Tank, order: Order) -> Controller {
  var controller = Controller()
  controller.set_faults(Faults { oil_heater: tank is :cold })
  controller.advance(48 * ticks_per_hour)
  controller.start(order)
  controller
}

// If the safe temperature is refused, this starts again with the one that it had.
fn Controller.restart(edit self, ticks_off: Size, safe_celsius: SafeCelsius) {
  before = copy self
  @power_on(ticks_off, safe_celsius) catch TooCoolForGas(_) {
    expect self == before
    expect @load().order.quench_tenths is some(tenths) and tenths <= 10 * safe_celsius
    @power_on(ticks_off, @furnace.chamber.safe_celsius)
  }
}

fn Controller.undergo(edit self, event: Event) {
  match event {
    :run(minutes) => @undergo(:fault(Faults {}, minutes))
    :fault(faults, minutes) => {
      @set_faults(faults)
      @advance(minutes * ticks_per_minute)
    }
    :power_cut(minutes, safe_celsius) => @restart(minutes * ticks_per_minute, safe_celsius)
  }
}

fn Controller.interrupt(edit self, interruption: Interruption) {
  left = @ticks_left()
  @set_faults(Faults {})
  @advance(left * interruption.after_percent / 100)

  ticks = interruption.length.in_ticks()
  match interruption.cause {
    :fault(faults) => {
      @set_faults(faults)
      @advance(ticks)
    }
    :power_cut(safe_celsius) => @restart(ticks, safe_celsius)
  }
}

// This counts back from the quench, since drawn numbers lean toward 0.
fn Controller.run_until_left(edit self, percent_left: Count) {
  left = max(@ticks_left() - quench_ticks - 1, 0)
  @advance(left * (100 - percent_left) / 100)
}

fn Order.as_amendment(self) -> Amendment {
  Amendment {
    depth: @depth,
    allowance: @allowance,
    quench_tenths: @quench_tenths,
    soak_seconds: @soak_seconds,
  }
}

// ## The forecast

// Repairs any faults, and checks that the cycle ends just as was forecast before the repair.
fn expect_forecast_comes_true(take controller: Controller) {
  forecast = controller.expected()
  controller.set_faults(Faults {})
  if controller.load().is_running() {
    controller.advance(forecast.total_ticks - controller.load().elapsed_ticks - 1)
    expect controller.load().is_running()
    controller.advance(1)
  }

  load = controller.load()
  expect load.verdict() == forecast.verdict and load.elapsed_ticks == forecast.total_ticks
  expect load.profile.depth() == forecast.depth and load.profile.surface() == forecast.surface

  is_good = load.order.depth <= forecast.depth <= load.order.depth + load.order.allowance
    and 700 * millipercent <= forecast.surface <= 900 * millipercent
    and not load.is_quench_spoiled
  expect (forecast.verdict is :meets_order) == is_good
}

test "after any interruptions, the forecast comes true" (
  starting_carbon: StartingCarbon,
  depth: ShallowDepth,
  allowance: Allowance,
  events: [Event; 5],
) {
  set_time_limit(120s)
  var controller = running_for(2h, Order { starting_carbon, depth, allowance })
  for event in events {
    controller.undergo(event)
    expect_forecast_comes_true(controller)
  }
}

test "an order of any depth ends as forecast, wherever and however long it's interrupted" (
  order: Order,
  interruptions: [Interruption; 2],
) {
  set_time_limit(120s)
  var controller = started(order)
  for interruption in interruptions {
    controller.interrupt(interruption)
    expect_forecast_comes_true(controller)
  }
}

test "the slowest order still ends as forecast, after a fault that lasts a year" {
  set_time_limit(120s)
  var controller = running_for(each(3h, 50h), Order { ..gears, starting_carbon: 50, depth: 3_000 })
  controller.set_faults(
    each(Faults { heater: true }, Faults { gas_supply: true }, Faults { oil_heater: true })
  )
  controller.advance(365 * 24 * ticks_per_hour)
  expect_forecast_comes_true(controller)
}

// ## Running time and power cuts

test "skipping the ticks that change nothing gives the same furnace" {
  var controller =
    running_for(5h, each(gears, Order { ..gears, quench_tenths: 8_500, wait_seconds: 36_000 }))
  controller.set_faults(each(Faults {}, Faults { oil_level: true }, Faults {}.without_power()))
  var furnace = copy controller.furnace
  for _ in 0..100 * ticks_per_hour { furnace.tick() }

  var skipped = copy controller.furnace
  run_all(edit skipped, 100 * ticks_per_hour)
  expect skipped == furnace

  var left = 100 * ticks_per_hour
  while left > 0 { left -= run_until_decision(edit controller.furnace, left) }

  expect controller.furnace == furnace
}

test "a power cut is one interruption, and leaves other faults as they were" {
  var controller = running_for(5h, gears)
  controller.set_faults(Faults { oil_level: true })
  controller.power_on(1_000_000_000_000, 800)
  expect controller.load().interruptions == 1
  expect controller.furnace.faults == Faults { oil_level: true }
  expect controller.forecast?.verdict == :meets_order
}

test "an hour without power cools the chamber and the oil" {
  var controller = running_for(5h, gears)
  controller.power_on(ticks_per_hour, 760)
  expect controller.furnace.chamber.temperature / 1_000 == 724
  expect controller.furnace.oil.temperature / 1_000 == 55
}

test "a power cut holds a load up, but it's only parked afterward if something else still does" {
  gas_supply = each(false, true)
  var controller = running_for(5h, Order { ..gears, quench_tenths: 8_500, wait_seconds: 600 })
  controller.set_faults(Faults { gas_supply })
  controller.power_on(each(60, 1_000_000_000_000), 760)
  expect controller.furnace.is_parked() == gas_supply
  expect_forecast_comes_true(controller)
}

// ## When to stop enriching and start cooling

// The load as it would reach the oil, under another plan.
fn Controller.quenched_with(self, enrich_ticks: Size, cool_ticks: Size) -> Load {
  var furnace = planner.repaired(@furnace)
  furnace.enrich_for(enrich_ticks)
  furnace.cool_after(cool_ticks)
  while furnace.is_treating() { furnace.tick() }

  furnace.load else panic("a load was started")
}

fn Controller.will_park(self) -> Bool {
  var furnace = planner.repaired(@furnace)
  while furnace.is_treating() and not furnace.is_parked() { furnace.tick() }

  furnace.is_parked()
}

// The plan doesn't depend on the allowance, so this covers every one from the least, which is 10.
fn expect_no_plan_is_better(controller: Controller) {
  forecast = controller.expected()
  load = controller.load()
  always_allowed = load.order.depth + 10
  for tenths in 0..=10 {
    enrich_ticks = controller.ticks_left() * tenths / 10
    expect forecast.depth <= always_allowed
      or forecast.depth
        <= controller.quenched_with(enrich_ticks, load.ticks_to_cooling).profile.depth()
  }
}

fn expect_no_cooling_is_better(controller: Controller) {
  forecast = controller.expected()
  load = controller.load()
  left = controller.ticks_left()
  is_given_up = forecast.verdict is :too_deep

  // As NOTES.md says, no plan heats a load to spread its skin out, or to make it park sooner.
  if is_given_up and (load.order.is_too_deep(load.profile) or controller.will_park()) { return }

  for sixths in 0..=6 {
    cool_ticks = left * sixths / 6
    if is_given_up {
      for thirds in 0..=3 {
        other = controller.quenched_with(left * thirds / 3, cool_ticks)
        expect forecast.depth <= other.profile.depth()
      }
    } else {
      other = controller.quenched_with(load.enrich_ticks_left, cool_ticks)
      expect forecast.total_ticks <= other.elapsed_ticks + quench_ticks + 3 * ticks_per_minute
    }
  }
}

test "a load is only given up if no other time to stop enriching would save it" (
  starting_carbon: StartingCarbon,
  depth: ShallowDepth,
  event: Event,
) {
  set_time_limit(120s)
  var controller = started_with_oil(each(Tank.all), Order { starting_carbon, depth, allowance: 10 })

  // The event is tried at every stage of the cycle.
  while controller.load().profile.depth() < depth {
    expect_no_plan_is_better(controller)
    var disturbed = copy controller
    disturbed.undergo(event)
    expect_no_plan_is_better(disturbed)
    controller.advance(20 * ticks_per_minute)
  }
}

test "no other time to start cooling would finish a load much sooner, or save one that's given up" (
  starting_carbon: StartingCarbon,
  depth: ShallowDepth,
  quench_tenths: QuenchTenths,
  soak_seconds: SoakSeconds,
  wait_seconds: ShortWait?,
  tank: Tank,
  percent_left: Count,
  event: Event,
) {
  set_time_limit(120s)
  var controller = started_with_oil(tank, Order {
    starting_carbon,
    depth,
    allowance: 10,
    quench_tenths,
    soak_seconds,
    wait_seconds,
  })

  expect_no_cooling_is_better(controller)

  controller.run_until_left(percent_left)
  controller.undergo(event)
  if controller.furnace.is_treating() { expect_no_cooling_is_better(controller) }
  expect_forecast_comes_true(controller)
}

// ## Oil that's still warming up

test "a load that's ahead of oil that's warming up stops enriching early, and meets its order" {
  var controller =
    started_with_oil(:cold, Order { starting_carbon: 300, depth: 500, allowance: 20 })
  controller.advance(162 * ticks_per_minute)
  expect controller.forecast?.verdict == :meets_order
  expect_forecast_comes_true(controller)
}

test "a soaked load that's ahead of oil that's warming up cools early, and doesn't park" {
  var controller = started_with_oil(:cold, Order {
    starting_carbon: 300,
    depth: 500,
    allowance: 10,
    quench_tenths: 8_500,
    soak_seconds: 600,
    wait_seconds: 60,
  })

  for _ in 0..18 { controller.advance(10 * ticks_per_minute) }

  expect controller.forecast?.verdict == :meets_order and not controller.will_park()
  expect_forecast_comes_true(controller)
}

test "a load that can't help parking for cold oil loses its soak, and its outlook allows for that" {
  var controller = started_with_oil(:cold, Order {
    starting_carbon: 50,
    depth: 200,
    allowance: 10,
    quench_tenths: 8_300,
    soak_seconds: 600,
    wait_seconds: 60,
  })

  for _ in 0..7 { controller.advance(25 * ticks_per_minute) }

  expect controller.furnace.is_soaking() and controller.will_park()
  expect controller.forecast?.verdict == :too_deep
  expect_forecast_comes_true(controller)
}

// ## Waiting past the limit

type TightAllowance = Int where 10 <= it <= 200
type HoldUp = low_oil | no_gas | cold_oil | cold_oil_and_no_gas

// The oil is cold from the start if it's to be, and warms up once the soak has got this far.
fn held_up_in_soak(order: Order, percent: Count, hold_up: HoldUp) -> Controller {
  tank: Tank = if hold_up is :cold_oil | :cold_oil_and_no_gas { :cold } else { :warm }
  var controller = started_with_oil(tank, order)

  var ahead = copy controller.furnace
  while not ahead.is_soaking() { ahead.tick() }
  soak_begins = ahead.load?.elapsed_ticks else panic("a load was started")
  controller.advance(soak_begins + order.soak_ticks() * percent / 100)
  controller.set_faults(Faults {
    oil_level: hold_up is :low_oil,
    gas_supply: hold_up is :no_gas | :cold_oil_and_no_gas,
  })

  controller
}

fn Controller.is_soaked_and_good(self) -> Bool {
  @furnace.is_treating() and @load().usable_soak_ticks() > 0 and @forecast?.verdict == :meets_order
}

// With room to spare, a load whose limit has run out parks as any other does.
fn depth_after_parking(take controller: Controller) -> Int {
  controller.amend(Amendment { ..controller.load().order.as_amendment(), allowance: 1_000 })
  expect controller.furnace.is_parked()
  controller.set_faults(Faults { gas_supply: true, oil_level: true })
  controller.advance(2 * ticks_per_hour)
  controller.expected().depth
}

test "a soaked load never parks if that scraps it while waiting wouldn't, and otherwise does" (
  starting_carbon: StartingCarbon,
  depth: ShallowDepth,
  allowance: TightAllowance,
  quench_tenths: QuenchTenths,
  soak_seconds: SoakSeconds,
  wait_seconds: ShortWait,
  percent_left: Count,
  hold_up: HoldUp,
) {
  set_time_limit(120s)
  order = Order { starting_carbon, depth, allowance, quench_tenths, soak_seconds }
  var waiting = held_up_in_soak(order, 100 - percent_left, hold_up)
  var limited = held_up_in_soak(Order { ..order, wait_seconds }, 100 - percent_left, hold_up)
  var would_be_saved = waiting.is_soaked_and_good() and not limited.furnace.is_parked()
  for _ in 0..9 {
    waiting.advance(10 * ticks_per_minute)
    limited.advance(10 * ticks_per_minute)
    would_be_saved = would_be_saved and waiting.is_soaked_and_good()
    expect not would_be_saved or limited.forecast?.verdict == :meets_order

    has_run_out = 10 * limited.load().wait.ticks >= wait_seconds
    if limited.furnace.is_treating() and has_run_out and not limited.furnace.is_parked() {
      expect limited.is_soaked_and_good() and depth_after_parking(limited) > depth + allowance
    }
  }

  expect_forecast_comes_true(limited)
}

test "a soaked load waits for cold oil if parking would scrap it, and its outlook allows for that" {
  (allowance, parks) = each((50, false), (150, true))
  order = Order { ..gears, depth: 600, allowance, quench_tenths: 8_500, soak_seconds: 7_200 }
  var controller = held_up_in_soak(
    Order { ..order, wait_seconds: 60 },
    percent: 95,
    each(HoldUp.cold_oil, HoldUp.cold_oil_and_no_gas),
  )

  for _ in 0..6 { controller.advance(1) }

  expect controller.forecast?.verdict == :meets_order and controller.will_park() == parks
  expect_forecast_comes_true(controller)
}

test "a thin skin that's spared through a week without gas still ends as forecast" {
  set_time_limit(120s)
  order = Order {
    starting_carbon: 124,
    depth: 333,
    allowance: 25,
    quench_tenths: 8_806,
    soak_seconds: 6_976,
    wait_seconds: 1_622,
  }

  var controller = held_up_in_soak(order, percent: 50, :no_gas)
  controller.advance(7 * 24 * ticks_per_hour)
  expect controller.furnace.is_waiting_past_limit() and controller.forecast?.verdict == :meets_order
  expect_forecast_comes_true(controller)
}

// ## Amendments

// Checks that the amendment loses nothing, or that it was right to be refused.
fn Controller.try_to_amend(edit self, amendment: Amendment) {
  before = copy self
  @amend(amendment) catch _ {
    expect self == before
    expect not @furnace.is_treating()
      or (amendment.quench_tenths is some(tenths) and tenths <= 10 * @furnace.chamber.safe_celsius)
    return
  }

  expect @furnace.chamber == before.furnace.chamber
    or (before.furnace.is_waiting_past_limit() and @furnace.is_parked())
  expect @load().profile == before.load().profile
  expect @load().elapsed_ticks == before.load().elapsed_ticks
  expect @load().interruptions == before.load().interruptions
}

test "an order of any depth ends as forecast, however it's interrupted and amended" (
  order: Order,
  steps: [(Interruption, Count, Amendment); 2],
) {
  set_time_limit(120s)
  var controller = started(order)
  for (interruption, percent_left, amendment) in steps {
    controller.interrupt(interruption)
    controller.run_until_left(percent_left)
    controller.try_to_amend(amendment)
    expect_forecast_comes_true(controller)
  }
}

// This asks for a depth near the one that the load has, where the plan has least room.
type DepthToGo = Int where -20 <= it <= 150

test "no other plan would finish an amended load much sooner, or save one that's given up" (
  starting_carbon: StartingCarbon,
  depth: ShallowDepth,
  first_tenths: QuenchTenths?,
  percent_left: Count,
  to_go: DepthToGo,
  quench_tenths: QuenchTenths?,
  soak_seconds: SoakSeconds,
) {
  set_time_limit(120s)
  var controller =
    started(Order { starting_carbon, depth, allowance: 10, quench_tenths: first_tenths })
  controller.run_until_left(percent_left)
  wanted = max(controller.load().profile.depth() + to_go, 200)
  controller.amend(Amendment { depth: wanted, allowance: 10, quench_tenths, soak_seconds })
  if quench_tenths is none {
    expect_no_plan_is_better(controller)
  } else {
    expect_no_cooling_is_better(controller)
  }

  expect_forecast_comes_true(controller)
}

test "amending a load to the order that it has changes neither its plan nor its soak" {
  quench_tenths: QuenchTenths? = each(none, 8_500)
  var controller = started(Order { ..gears, depth: 600, quench_tenths })
  while controller.furnace.is_treating() {
    var amended = copy controller
    amended.amend(Amendment { depth: 600, allowance: 150, quench_tenths, soak_seconds: 1_800 })
    expect amended.forecast == controller.forecast
    expect amended.load() == controller.load()
    controller.advance(5 * ticks_per_minute)
  }
}

// ## Amending a soak

// This stops once the load has had that share of its soak, and at least a tick.
fn soaking(order: Order, percent: Count) -> Controller {
  var controller = started(order)
  while controller.load().soaked_ticks == 0 { controller.advance(1) }
  controller.advance((order.soak_ticks() - 1) * percent / 100)
  controller
}

type DepthChange = Int where -30 <= it <= 30
type TenthsChange = Int where -40 <= it <= 40

test "a soaking load that's amended soaks again if that's quicker, and otherwise keeps its soak" (
  starting_carbon: StartingCarbon,
  depth: ShallowDepth,
  first_tenths: QuenchTenths,
  first_seconds: SoakSeconds,
  percent: Count,
  depth_change: DepthChange,
  tenths_change: TenthsChange,
  soak_seconds: SoakSeconds,
) {
  set_time_limit(120s)
  order = Order {
    starting_carbon,
    depth,
    allowance: 10,
    quench_tenths: first_tenths,
    soak_seconds: first_seconds,
  }

  amendment = Amendment {
    depth: max(depth + depth_change, 200),
    allowance: 10,
    quench_tenths: (first_tenths + tenths_change).clamp(8_300, 9_000),
    soak_seconds,
  }

  var controller = soaking(order, percent)
  var unplanned = copy controller
  unplanned.furnace.amend(amendment)
  controller.amend(amendment)
  expect_no_cooling_is_better(controller)

  if unplanned.load().soaked_ticks > 0 and controller.load().ticks_to_cooling > 0 {
    kept = unplanned.quenched_with(controller.load().enrich_ticks_left, cool_ticks: 0)
    expect controller.forecast is some(it) and it.total_ticks < kept.elapsed_ticks + quench_ticks
  }
}

fn Controller.run_watched(edit self, ticks: Size, edit watch: SoakWatch) {
  for _ in 0..ticks {
    before = copy @furnace
    @advance(1)
    watch.see_tick(before, @furnace)
    @expect_soak_is_counted(watch)
  }
}

fn Controller.expect_soak_is_counted(self, watch: SoakWatch) {
  // A load that's going back toward 925 degrees has its whole soak to come.
  load = @load()
  counted = if load.ticks_to_cooling > 0 { 0 } else { watch.soaked_ticks(@furnace) }
  expect load.soak_ticks_left() == max(load.order.soak_ticks() - counted, 0)
}

type SoakStep =
  | run(Count)
  | lose_heat(Blip)
  | amend(is_deeper: Bool, TenthsBeyondBand?, ShortSoak, then_run: Blip)

test "a soak counts back to when the chamber was last outside the band that's now ordered" (
  percent: Count,
  steps: [SoakStep; 8],
) {
  set_time_limit(120s)
  order = Order {
    ..gears,
    starting_carbon: 300,
    depth: 400,
    quench_tenths: 8_500,
    soak_seconds: 600,
  }

  var controller = started(order), watch = SoakWatch()
  controller.advance(controller.load().ticks_to_cooling)
  while watch.ticks_since_soak_began <= percent / 2 { controller.run_watched(1, edit watch) }

  // The oil is low, so that a whole soak can be amended too.
  for step in steps {
    controller.set_faults(Faults { oil_level: true, heater: step is :lose_heat(_) })
    match step {
      :run(ticks) => controller.run_watched(ticks, edit watch)
      :lose_heat(ticks) => controller.run_watched(ticks, edit watch)
      :amend(is_deeper, quench_tenths, soak_seconds, ticks) => {
        depth = if is_deeper { 470 } else { 400 }
        controller.amend(Amendment { depth, allowance: 150, quench_tenths, soak_seconds })
        controller.expect_soak_is_counted(watch)
        controller.run_watched(ticks, edit watch)
      }
    }
  }
}

// Makes the slip, and puts it back after that many ticks, or in time to stay in the band.
fn expect_slip_costs_nothing(take controller: Controller, slip: Amendment, ticks: Size) {
  load = controller.load()
  var left = load.soak_ticks_left()
  controller.amend(slip)
  for _ in 0..ticks {
    var next = copy controller
    next.advance(1)
    if not next.furnace.is_treating() { break }
    if not load.order.is_in_soak_band(next.furnace.chamber.temperature) { break }
    controller = next
    left = max(left - 1, 0)
  }

  controller.amend(load.order.as_amendment())
  expect controller.load().soak_ticks_left() == left
  expect_forecast_comes_true(controller)
}

test "no amendment that's put back before the chamber leaves the band costs any soaked time" (
  starting_carbon: StartingCarbon,
  depth: ShallowDepth,
  quench_tenths: QuenchTenths,
  soak_seconds: SoakSeconds,
  percent: Count,
  slip: Amendment,
  ticks: Count,
) {
  set_time_limit(120s)
  order = Order { starting_carbon, depth, allowance: 10, quench_tenths, soak_seconds }
  expect_slip_costs_nothing(soaking(order, percent), slip, ticks)
}

test "a soak that has just begun isn't given up for a tick that only rounding would gain" {
  order = Order {
    starting_carbon: 290,
    depth: 286,
    allowance: 10,
    quench_tenths: 8_501,
    soak_seconds: 651,
  }

  slip = Amendment { ..order.as_amendment(), depth: 336 }
  expect_slip_costs_nothing(soaking(order, percent: 0), slip, ticks: 0)
}
