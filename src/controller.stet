// The furnace together with its plan. Every command and every tick goes through here, so that the
// plan is made again whenever what it assumed has changed.
import bytes { Bytes }
import ./chamber { SafeCelsius }
import ./faults { Faults }
import ./furnace { Furnace, TooCoolForGas }
import ./future
import ./order { Amendment, Order }
import ./planner { Forecast }
import ./stated
import ./units { ticks_per_minute }

pub type Controller {
  pub readonly furnace: Furnace = Furnace.new(),
  pub readonly forecast: Forecast? = none,
  pub readonly ticks: Size = 0,  // the furnace's clock
}
  // No command and no passing of time leaves the forecast out of date. This isn't claimed of every
  // Controller, since one that was saved may come from other physics. `power_on` plans it again.
  claim every pub method {
    if (old self).is_forecast_true() { @is_forecast_true() }
  }
  // Only a restart changes the safe temperature.
  claim every method except [power_on] {
    @furnace.chamber.safe_celsius == old @furnace.chamber.safe_celsius
  }

pub Controller is Bytes

// The cycle will end as forecast, if any faults are repaired now and nothing else happens.
pub spec fn Controller.is_forecast_true(self) -> Bool {
  forecast = @forecast else return @furnace.load is none
  forecast.comes_true(planner.repaired(@furnace))
}

spec fn soaked_once_amended(furnace: Furnace, amendment: Amendment) -> Int? {
  var next = furnace
  next.amend(amendment) catch _ { return none }
  next.load?.soaked_ticks
}

pub fn Controller.new() -> Controller {
  claim result.is_forecast_true()

  Controller {}
}

fn Controller.replan(edit self) { @forecast = planner.plan(edit @furnace) }

// ## Commands

pub fn Controller.start(edit self, order: Order) {
  @furnace.start(order)
  @replan()
}

pub fn Controller.amend(edit self, amendment: Amendment) {
  // Neither the amendment nor its plan changes the record that the soak is counted from.
  claim @furnace.load?.soak_temperatures == old @furnace.load?.soak_temperatures
  claim if succeeds {
    @furnace.load?.soaked_ticks == soaked_once_amended(old @furnace, amendment)
  }

  // It only starts a purge by parking a load that was waiting past its limit.
  claim @furnace.chamber == old @furnace.chamber
    or ((old @furnace).is_waiting_past_limit() and stated.is_parked(@furnace.load))

  @furnace.amend(amendment)
  @replan()
}

pub fn Controller.abort(edit self) {
  @furnace.abort()
  @replan()
}

pub fn Controller.unload(edit self) {
  @furnace.unload()
  @replan()
}

pub fn Controller.set_faults(edit self, faults: Faults) {
  // A PLC typically writes the same coils on every scan.
  if faults == @furnace.faults { return }
  @furnace.set_faults(faults)
  @replan()
}

// ## Running time
//
// Time is run in stretches. With no fault the plan holds, and one stretch is enough. During a fault
// a new plan follows each stretch, and a stretch ends wherever the planner has to decide whether a
// load that's past its wait limit is spared or parked.

// Planning after every tick would be too slow, so a spared load's first stretch is this long, and
// each later one is twice the last. Without gas a thin skin can be spared for good, and it changes
// ever more slowly.
const first_stretch_ticks = 10 * ticks_per_minute

pub fn Controller.advance(edit self, ticks: Size) {
  // Every tick is run, with or without a fault. All that comes between two of them is a new plan,
  // which may park the load.
  claim @ticks == old @ticks + ticks
  claim has_run_in_stretches(old @furnace, ticks, @furnace)

  // Unless a load with a wait limit is in a fault, they all follow the plan that there was.
  claim if not may_park_in_fault(old @furnace) { has_run(old @furnace, ticks, @furnace) }

  var left = ticks, longest = first_stretch_ticks
  while left > 0 {
    // The stretches so far account for every tick that the clock has moved.
    invariant has_run_in_stretches(old @furnace, ticks - left, @furnace)
    invariant @ticks == old @ticks + ticks - left
    invariant if not may_park_in_fault(old @furnace) {
      (left == ticks and self == old self) or (left == 0 and has_run(old @furnace, ticks, @furnace))
    }

    spec midway = @furnace
    is_spared_in_fault = @furnace.is_waiting_past_limit() and calls_for_decisions(@furnace.faults)
    most = if is_spared_in_fault { @ticks_to_next_decision(min(left, longest)) } else { left }
    done = @run_stretch(most)
    proof stretches_add_up(old @furnace, ticks - left, midway, done, @furnace)
    left -= done
    if is_spared_in_fault { longest += done }
  }
}

// Whether these faults make it matter just when a load parks, in a way that no plan foresees. With
// no heat, a load cools whether or not it's parked.
fn calls_for_decisions(faults: Faults) -> Bool { faults != Faults {} and not faults.heater }

// Runs up to `most` ticks, and returns how many it ran. That's fewer if a load reaches its wait
// limit and needs a decision.
fn Controller.run_stretch(edit self, most: Size) -> Size {
  claim result <= most and @ticks == old @ticks + result
  claim result == most or (result > 0 and may_park_in_fault(old @furnace))
  claim has_run(old @furnace, result, @furnace)
  claim if (old self).is_forecast_true() { @is_forecast_true() }

  done = run_until_decision(edit @furnace, most)
  @ticks += done
  proof the_plan_holds_without_faults(old self, done)
  proof future.time_brings_no_load_or_fault(old @furnace, done)

  // The plan assumed an immediate repair, so it's out of date if a fault has lasted.
  if @furnace.faults != Faults {} { @replan() }
  done
}

// A spared load has to park on the tick that it stops being worth sparing. This searches for that
// tick if the load wouldn't be spared after `most`, and otherwise returns `most`.
fn Controller.ticks_to_next_decision(self, most: Size) -> Size {
  claim min(1, most) <= result <= most

  if most <= 1 or @would_be_spared_after(most) { return most }
  var low = 1, high = most
  while low < high {
    middle = (low + high) / 2
    if @would_be_spared_after(middle) { low = middle + 1 } else { high = middle }
  }

  high
}

fn Controller.would_be_spared_after(self, ticks: Size) -> Bool {
  var ahead = copy self
  _ = ahead.run_stretch(ticks)  // If this ends early, so will the real stretch.
  ahead.furnace.is_waiting_past_limit()
}

// Returns how many ticks it ran.
fn run_until_decision(edit furnace: Furnace, most: Size) -> Size {
  claim future.after(old furnace, result) == furnace
  claim result == most or (0 < result < most and needs_decision(furnace))

  var done = 0
  while done < most {
    invariant 0 <= done <= most and future.after(old furnace, done) == furnace

    ticks = tick_or_skip(edit furnace, most - done)
    proof future.ticks_add_up(old furnace, done, ticks)
    done += ticks
    if needs_decision(furnace) { break }
  }

  done
}

fn needs_decision(furnace: Furnace) -> Bool {
  furnace.is_wait_undecided() and calls_for_decisions(furnace.faults)
}

fn run_all(edit furnace: Furnace, ticks: Size) {
  claim future.after(old furnace, ticks) == furnace

  var done = 0
  while done < ticks {
    invariant 0 <= done <= ticks and future.after(old furnace, done) == furnace

    more = tick_or_skip(edit furnace, ticks - done)
    proof future.ticks_add_up(old furnace, done, more)
    done += more
  }
}

// Runs one tick, or all that are `left` if the furnace is idle, and returns how many that was. Once
// a tick has changed nothing but the time, neither will the rest. Skipping them keeps years of
// downtime from holding up a restart.
fn tick_or_skip(edit furnace: Furnace, left: Size) -> Size {
  require left > 0

  // Skipping idle ticks gives the same furnace as running them all.
  claim 0 < result <= left and future.after(old furnace, result) == furnace

  var if_idle = copy furnace
  if_idle.count_time(1)
  furnace.tick()
  if furnace != if_idle { return 1 }

  furnace.count_time(left - 1)
  proof future.idle_stays_idle(old furnace, left)
  left
}

spec fn may_park_in_fault(furnace: Furnace) -> Bool {
  furnace.faults != Faults {} and furnace.load is some(load) and load.order.wait_seconds is not none
}

// `last` is `first` after just that many ticks, in stretches that may each end with a new plan.
spec fn has_run_in_stretches(first: Furnace, ticks: Int, last: Furnace) -> Bool {
  decreases max(ticks, 0)

  if ticks <= 0 { return last == first }
  any done in 0..ticks {
    any midway: Furnace {
      has_run_in_stretches(first, done, midway) and has_run(midway, ticks - done, last)
    }
  }
}

// The same, in one stretch. Only in a fault can its new plan stop the gas, by parking the load.
spec fn has_run(first: Furnace, ticks: Int, last: Furnace) -> Bool {
  future.after(first, ticks) is some(later)
    and planner.differs_only_in_plan(later, last)
    and (last.chamber == later.chamber
      or (may_park_in_fault(first) and stated.is_parked(last.load)))
}

// ## Power cuts

// Accounts for a power cut that has just ended, and takes up the new setting. One whose length
// isn't known counts as one tick.
pub fn Controller.power_on(edit self, ticks_off: Size?, safe_celsius: SafeCelsius) {
  // It only refuses a setting that would keep gas from a load's soak, and then changes nothing.
  claim fails
    == (old @furnace.load is some(load)
      and load.stage is :treating
      and not stated.allows_safe_temperature(load.order, safe_celsius))
  claim if fails { self == old self }

  claim if succeeds {
    @furnace.chamber.safe_celsius == safe_celsius
      and @furnace.faults == old @furnace.faults
      and @furnace.chamber.atmosphere is not :process_gas
      and @is_forecast_true()
  }

  // Without power a load gains no carbon, and can't be moved to the oil.
  claim if succeeds and old @furnace.load is some(before) and before.stage is :treating {
    @furnace.load is some(after)
      and after.stage is :treating
      and after.profile.layers.sum() == before.profile.layers.sum()
      and after.elapsed_ticks == before.elapsed_ticks + (ticks_off else 1)
  }

  // The agitator stops too, which spoils a quench.
  claim if old @furnace.load is some(before) and before.stage is :quenching(_) and ticks_off != 0 {
    @furnace.load is some(after) and after.is_quench_spoiled
  }

  // Nothing is left of a soak that may have been broken, so no amendment can bring it back.
  claim if succeeds and ticks_off is none and @furnace.load is some(after) {
    after.soaked_ticks == 0 and after.soak_temperatures.is_empty()
  }

  if not @furnace.allows_safe_temperature(safe_celsius) { fail TooCoolForGas {} }

  faults = @furnace.faults
  ticks = ticks_off else 1
  @furnace.set_faults(faults.without_power())
  proof future.a_load_waits_out_a_power_cut(@furnace, ticks)
  proof future.still_oil_spoils_a_quench(@furnace, ticks)
  run_all(edit @furnace, ticks)  // With no heat, a decision on parking can wait for the end.
  @ticks += ticks
  if ticks_off is none { @furnace.forget_soak() }

  @furnace.set_safe_temperature(safe_celsius)
  @furnace.set_faults(faults)
  @replan()
}

// ## Lemmas

proof fn stretches_add_up(first: Furnace, done: Int, midway: Furnace, more: Int, last: Furnace) {
  require done >= 0 and has_run_in_stretches(first, done, midway)
  require more > 0 and has_run(midway, more, last)

  claim has_run_in_stretches(first, done + more, last)
}

proof fn the_plan_holds_without_faults(controller: Controller, ticks: Size) {
  claim if controller.is_forecast_true()
      and future.after(controller.furnace, ticks) is some(later)
      and later.faults == Faults {} {
    Controller { ..controller, furnace: later }.is_forecast_true()
  }

  future.time_brings_no_load_or_fault(controller.furnace, ticks)
  if controller.forecast is some(forecast) and forecast.comes_true(controller.furnace) {
    planner.time_keeps_a_forecast_true(forecast, controller.furnace, ticks)
  }
}
