// Works out the rest of a cycle by running copies of the furnace ahead, from the profile as it is
// now. Nobody knows how long a fault will last, so the copies have theirs repaired at once.
import ./carbon { Carbon, Depth }
import ./faults { Faults }
import ./furnace { Furnace }
import ./future
import ./load { Load, parking_temperature, Verdict }
import ./order { ideal_surface }
import ./stated
import ./units { ticks_per_hour }
import ./wait { Decision }

// The slowest order takes under a week from cold, so only a bug could run a copy this far.
const horizon_ticks = 30 * 24 * ticks_per_hour

// Each stride of the search for when to cool also runs a soak, so this is longer than any soak.
const first_stride_ticks = 1_024

// How a cycle will end if nothing else goes wrong, or how it did end.
pub data Forecast { total_ticks: Size, depth: Depth, surface: Carbon, verdict: Verdict }

// Left alone, the furnace ends its cycle on just the tick that's forecast, and in just that way. An
// aborted load's profile isn't forecast, since it goes on spreading as it cools.
pub spec fn Forecast.comes_true(self, furnace: Furnace) -> Bool {
  load = furnace.load else return false
  @total_ticks >= load.elapsed_ticks
    and future.after(furnace, @total_ticks - load.elapsed_ticks) is some(later)
    and later.load is some(ended)
    and @describes(ended)
}

pub spec fn Forecast.describes(self, ended: Load) -> Bool {
  ended.elapsed_ticks == @total_ticks
    and ended.verdict() == @verdict
    and (ended.stage is :aborted
      or (ended.profile.depth() == @depth and ended.profile.surface() == @surface))
}

// Only the plan differs, and the gas, if that plan has parked a load that was past its wait limit.
pub spec fn differs_only_in_plan(before: Furnace, after: Furnace) -> Bool {
  after.oil == before.oil
    and after.faults == before.faults
    and after.chamber.temperature == before.chamber.temperature
    and after.chamber.safe_celsius == before.chamber.safe_celsius
    and (after.chamber.atmosphere == before.chamber.atmosphere
      or (before.chamber.atmosphere is :process_gas
        and before.is_waiting_past_limit()
        and stated.is_parked(after.load)))
    and if before.load is some(load) {
      after.load is some(planned)
        and planned.wait.ticks == load.wait.ticks
        and planned == Load {
          ..load,
          enrich_ticks_left: planned.enrich_ticks_left,
          ticks_to_cooling: planned.ticks_to_cooling,
          wait: planned.wait,
        }
    } else {
      after.load is none
    }
}

// Sets when to stop enriching, when to start cooling and whether to park, and returns what will
// come of that, or none if there's no load.
pub fn plan(edit furnace: Furnace) -> Forecast? {
  claim if result is some(expected) {
    expected.comes_true(repaired(furnace))
  } else {
    furnace.load is none
  }

  // It changes nothing else, so no plan takes soaked time away.
  claim differs_only_in_plan(old furnace, furnace)

  // A load only waits past its limit if it's spared, which takes soaked time and a good outlook.
  claim if stated.has_reached_wait_limit(furnace.load) and not stated.is_parked(furnace.load) {
    furnace.load?.wait.state == :spared
      and stated.has_usable_soak_ticks(furnace.load)
      and result?.verdict == :meets_order
  }

  if furnace.load is none { return none }

  // A load that's past its limit is planned as spared first, to see what would come of that.
  furnace.decide_wait(:spare)
  expected = plan_ahead(edit furnace)
  if not furnace.is_waiting_past_limit() or should_spare(furnace, expected) { return expected }
  furnace.decide_wait(:park)
  plan_ahead(edit furnace)
}

// Plans all that will follow a repair.
fn plan_ahead(edit furnace: Furnace) -> Forecast {
  claim result.comes_true(repaired(furnace))
  claim differs_only_in_plan(old furnace, furnace)
  claim furnace.chamber == old furnace.chamber
    and furnace.load?.wait.state == old furnace.load?.wait.state

  if furnace.is_treating() {
    furnace.decide_wait_ahead(:park)  // so that the last plan has no say in this one
    follow(edit furnace, best_schedule(repaired(furnace)))
    furnace.decide_wait_ahead(decision_for_later(repaired(furnace)))
  }

  forecast(repaired(furnace))
}

pub fn repaired(take furnace: Furnace) -> Furnace {
  // The claims about the forecast share this function, so this says what they mean by a repair. It
  // may end a load's wait.
  claim result.faults == Faults {}
    and result.chamber == old furnace.chamber
    and result.oil == old furnace.oil
    and if old furnace.load is some(before) {
      result.load is some(after)
        and after == Load { ..before, wait: after.wait }
        and (after.wait == before.wait
          or (after.wait.ticks == 0 and after.wait.state is :within_limit))
        and after.wait.planned == before.wait.planned
    } else {
      result.load is none
    }

  furnace.set_faults(Faults {})
  furnace
}

// ## Parking

// Whether a load that has reached its wait limit should wait on, given what's expected if it does.
fn should_spare(furnace: Furnace, expected: Forecast) -> Bool {
  load_in(furnace).usable_soak_ticks() > 0
    and expected.verdict is :meets_order
    and forecast_after_parking(furnace).verdict is :too_deep
}

// Even with no faults, a load may reach its wait limit while the oil warms up.
fn decision_for_later(take furnace: Furnace) -> Decision {
  furnace.decide_wait_ahead(:spare)
  later =
    run_until(furnace, ahead => ahead.is_waiting_past_limit() or ahead.oil.is_ready(ahead.faults))
  if later.is_waiting_past_limit() and should_spare(later, forecast(later)) {
    :spare
  } else {
    :park
  }
}

// What would come of parking now, and resuming once the load has cooled all the way.
fn forecast_after_parking(take furnace: Furnace) -> Forecast {
  furnace.set_faults(Faults { gas_supply: true, oil_level: true })  // These keep it parked.
  furnace.decide_wait(:park)
  var cooled =
    repaired(run_until(furnace, ahead => ahead.chamber.temperature <= parking_temperature))
  follow(edit cooled, best_schedule(cooled))
  forecast(cooled)
}

// ## The schedule, and whether it keeps a soak

// How much longer to enrich, and to head for the working temperature.
data Schedule { enrich_ticks: Size, cool_ticks: Size }

fn follow(edit furnace: Furnace, schedule: Schedule) {
  furnace.enrich_for(schedule.enrich_ticks)
  furnace.cool_after(schedule.cool_ticks)
}

// This alone decides whether a load gives up its soak to go back toward the working temperature. It
// only does if that takes it out of the band, and finishes it sooner.
fn best_schedule(furnace: Furnace) -> Schedule {
  // Heating that doesn't even leave the band would only make a soak look lost for a moment. That's
  // ruled out within the search, so that the time to enrich suits the cooling that's really chosen.
  reheating = search(furnace, candidate => {
    latest = latest_cooling(candidate)
    if latest.soaks_meanwhile() { cooling_after(candidate, 0) } else { latest }
  })

  if reheating.cool_ticks == 0 or load_in(furnace).soaked_ticks == 0 { return reheating }
  finish = total_ticks(furnace, reheating)
  if not could_have_depth_by(furnace, finish) { return reheating }

  // A gain of one tick may just be rounding, which mustn't cost the soak of a load whose order is
  // as it was.
  keeping = search(furnace, candidate => cooling_after(candidate, 0))
  if finish + 1 < total_ticks(furnace, keeping) { reheating } else { keeping }
}

// This stays at the quench temperature, and enriches all the way. It saves a search through days
// there, when a load is amended to be much deeper.
fn could_have_depth_by(take furnace: Furnace, finish: Size) -> Bool {
  follow(edit furnace, Schedule { enrich_ticks: horizon_ticks, cool_ticks: 0 })
  has_depth(run_until(furnace, ahead => has_depth(ahead) or load_in(ahead).elapsed_ticks >= finish))
}

fn total_ticks(take furnace: Furnace, schedule: Schedule) -> Size {
  follow(edit furnace, schedule)
  forecast(furnace).total_ticks
}

// ## Enriching and cooling

// `choose_cooling` is given the furnace with each time to enrich that's tried.
fn search(furnace: Furnace, choose_cooling: fn(Furnace) -> Cooling) -> Schedule {
  enrich_ticks = best_enrich_ticks(ticks => {
    run_until(choose_cooling(enriching_for(furnace, ticks)).furnace, has_enough_carbon)
  })

  Schedule {
    enrich_ticks,
    cool_ticks: choose_cooling(enriching_for(furnace, enrich_ticks)).after_ticks,
  }
}

fn enriching_for(take furnace: Furnace, ticks: Size) -> Furnace {
  furnace.enrich_for(ticks)
  furnace
}

// Enriching is the quickest way to gain depth, but it leaves the surface too rich. The time to stop
// is when the surface will have fallen to its ideal just as the wanted depth is reached. But stop
// sooner if that depth would come before the load can be quenched, since it deepens while it waits.
// A later stop always gives a richer surface and an earlier depth, so bisection finds the time.
//
// Given a time to enrich, `trial` returns the furnace as its load first has enough carbon.
fn best_enrich_ticks(trial: fn(Size) -> Furnace) -> Size {
  // A shallow skin may be ready before its surface is ideal, and is then enriched to the end.
  most_needed = horizon_ticks - load_in(trial(horizon_ticks)).enrich_ticks_left

  var low = 0, high = most_needed
  while low < high {
    middle = (low + high) / 2
    at_depth = trial(middle)
    is_enough = load_in(at_depth).profile.surface() >= ideal_surface or not at_depth.may_quench()
    if is_enough { high = middle } else { low = middle + 1 }
  }

  low
}

// A time to start cooling, and the furnace as it would be then.
data Cooling { after_ticks: Size, furnace: Furnace }

// Whether the load stays in its soak's band until then.
fn Cooling.soaks_meanwhile(self) -> Bool { load_in(@furnace).soaked_ticks >= @after_ticks }

// Finds the latest time that leaves the load short of its depth until it may be quenched, or now if
// there's none. The depth then comes moments after the soak ends, and isn't overshot. A hotter load
// always deepens faster, so no earlier time would finish sooner.
fn latest_cooling(furnace: Furnace) -> Cooling {
  var best = cooling_after(furnace, 0)
  has_choice = load_in(furnace).order.quench_tenths is not none
  if not has_choice or not ends_soak_short(best.furnace) { return best }

  var stride = first_stride_ticks
  while stride > 0 {
    later = cooling_after(best.furnace, stride)
    if ends_soak_short(later.furnace) {
      best = Cooling { ..later, after_ticks: best.after_ticks + stride }
    } else {
      stride /= 2
    }
  }

  best
}

fn cooling_after(furnace: Furnace, ticks: Size) -> Cooling {
  var ahead = copy furnace
  ahead.cool_after(ticks)
  for _ in 0..ticks { ahead.tick() }

  Cooling { after_ticks: ticks, furnace: ahead }
}

fn ends_soak_short(furnace: Furnace) -> Bool {
  not has_depth(run_until(furnace, ahead => ahead.may_quench()))
}

fn has_depth(furnace: Furnace) -> Bool {
  load = load_in(furnace)
  load.order.has_depth(load.profile)
}

fn has_enough_carbon(furnace: Furnace) -> Bool {
  load = load_in(furnace)
  load.order.has_enough_carbon(load.profile)
}

// ## Running ahead

fn forecast(furnace: Furnace) -> Forecast {
  claim result.comes_true(furnace)

  ended = load_in(run_until(furnace, ahead => not load_in(ahead).is_running()))
  Forecast {
    total_ticks: ended.elapsed_ticks,
    depth: ended.profile.depth(),
    surface: ended.profile.surface(),
    verdict: ended.verdict() else panic("a load that isn't running has a verdict"),
  }
}

fn run_until(furnace: Furnace, is_done: fn(Furnace) -> Bool) -> Furnace {
  claim (result.load is none) == (furnace.load is none) and is_done(result)

  // If it stops by the end of the cycle, the load's own count says how many ticks were run.
  claim if every other: Furnace { other.load?.is_running() != false or is_done(other) }
      and furnace.load is some(first) {
    result.load is some(last)
      and last.elapsed_ticks >= first.elapsed_ticks
      and future.after(furnace, last.elapsed_ticks - first.elapsed_ticks) == result
  }

  var ahead = copy furnace
  for done in 0..horizon_ticks {
    invariant future.after(furnace, done) == ahead
    invariant if every other: Furnace { other.load?.is_running() != false or is_done(other) }
        and furnace.load is some(first) {
      ahead.load?.elapsed_ticks == first.elapsed_ticks + done
    }

    if is_done(ahead) { return ahead }
    ahead.tick()
  }

  panic("a furnace with no faults ends every cycle")
}

fn load_in(furnace: Furnace) -> read Load {
  furnace.load else panic("only a furnace with a load is planned")
}

// ## Lemmas

pub proof fn time_keeps_a_forecast_true(expected: Forecast, furnace: Furnace, ticks: Int) {
  require expected.comes_true(furnace)

  claim if future.after(furnace, ticks) is some(later) { expected.comes_true(later) }

  if ticks > 0 and future.after(furnace, ticks - 1) is some(previous) {
    time_keeps_a_forecast_true(expected, furnace, ticks - 1)
    a_tick_keeps_a_forecast_true(expected, previous)
  }
}

proof fn a_tick_keeps_a_forecast_true(expected: Forecast, furnace: Furnace) {
  require expected.comes_true(furnace)

  claim if future.ticked(furnace) is some(next) { expected.comes_true(next) }

  if furnace.load is some(load) and expected.total_ticks > load.elapsed_ticks {
    left = expected.total_ticks - load.elapsed_ticks
    future.an_ended_cycle_stays_ended(furnace, left)
    future.ticks_add_up(furnace, 1, left - 1)
  }
}
