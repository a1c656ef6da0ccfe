// README.md's tables of inputs, as claims. They use its numbers, and none of the helpers in
// readings.stet.
part of readings

import ./future
import ./planner
import ./stated

// This is -1 if there's no such register.
spec fn register(controller: Controller, address: Size) -> Int {
  if input_register(controller, address) is some(value) { Int(value) } else { -1 }
}

// A time takes two registers, and stays at the top of their range.
spec fn shows_time(controller: Controller, address: Size, ticks: Int) -> Bool {
  register(controller, address) * 65_536 + register(controller, address + 1)
    == min(10 * ticks, 0xFFFF_FFFF)
}

spec fn shows_carbon(controller: Controller, address: Size, level: Int) -> Bool {
  register(controller, address) == level / 10_000
}

spec fn shows_temperature(controller: Controller, address: Size, temperature: Int) -> Bool {
  temperature <= 100 * register(controller, address) < temperature + 100
}

spec fn soak_seconds_left(load: Load) -> Int {
  if load.order.quench_tenths is none { return 0 }
  soaked = if load.ticks_to_cooling > 0 { 0 } else { load.soaked_ticks }
  max(load.order.soak_seconds.round_up(10) - 10 * soaked, 0)
}

// How far the chamber is above the load's quench temperature, once it's time to cool.
spec fn above_soak(furnace: Furnace) -> Int? {
  load = try furnace.load
  if load.ticks_to_cooling > 0 { return none }
  furnace.chamber.temperature - 100 * (try load.order.quench_tenths)
}

pub proof fn only_listed_inputs_exist(controller: Controller, address: Size) {
  require controller.is_forecast_true()

  claim (input_register(controller, address) is not none)
    == (address <= 26 or 100 <= address <= 219)
  claim (discrete_input(controller, address) is not none) == (address <= 4)
}

pub proof fn the_phase_is_shown(controller: Controller) {
  spec furnace = controller.furnace
  claim if furnace.load is some(load) {
    input_register(controller, 0) == match load.stage {
      :treating if stated.is_parked(furnace.load) => 11
      :treating if furnace.faults.heater or furnace.faults.gas_supply => 4
      :treating
        if load.order.is_skin_complete(load.profile)
          and soak_seconds_left(load) == 0
          and not furnace.oil.is_ready(furnace.faults) => 5
      :treating if furnace.chamber.atmosphere is :purging(_) => 4
      :treating if above_soak(furnace) is some(excess) and excess > 5_000 => 9
      :treating if above_soak(furnace) is some(excess) and excess >= -5_000 => 10
      :treating if furnace.chamber.atmosphere is :nitrogen => 1
      :treating if load.enrich_ticks_left > 0 => 2
      :treating => 3
      :quenching(_) => 6
      :finished => 7
      :aborted => 8
    }
  }
}

pub proof fn the_forecast_is_shown(controller: Controller) {
  require controller.is_forecast_true()

  claim if controller.furnace.load is some(load) and controller.forecast is some(forecast) {
    register(controller, 1) == match forecast.verdict {
      :meets_order => 1
      :too_deep => 2
      :quench_spoiled => 3
      :aborted => 4
    }
      and shows_time(controller, 2, forecast.total_ticks - load.elapsed_ticks)
      and register(controller, 10) == forecast.depth
      and shows_carbon(controller, 11, forecast.surface)
  }

  claim discrete_input(controller, 0) == (register(controller, 1) == 1)
}

pub proof fn the_load_is_shown(controller: Controller) {
  claim if controller.furnace.load is some(load) {
    shows_time(controller, 4, load.elapsed_ticks)
      and shows_time(
        controller,
        6,
        if load.stage is :treating { load.enrich_ticks_left } else { 0 },
      )
      and register(controller, 8) == load.profile.depth()
      and shows_carbon(controller, 9, load.profile.layers[0])
      and register(controller, 12) == min(load.interruptions, 65_535)
      and register(controller, 13) == load.order.starting_carbon
      and register(controller, 14) == load.order.depth
      and register(controller, 15) == load.order.allowance
      and register(controller, 21) == (load.order.quench_tenths else 0)
      and register(controller, 22) == load.order.soak_seconds
      and register(controller, 23) == (load.order.wait_seconds else 0)
  }

  claim if controller.furnace.load is some(load) {
    every at, level in load.profile.layers { shows_carbon(controller, 100 + at, level) }
  }
}

pub proof fn the_soak_is_shown(controller: Controller) {
  claim if controller.furnace.load is some(load) {
    if load.stage is :treating and load.order.quench_tenths is not none {
      register(controller, 24) == soak_seconds_left(load)
        and shows_time(controller, 25, load.ticks_to_cooling)
    } else {
      register(controller, 24) == 0 and shows_time(controller, 25, 0)
    }
  }
}

pub proof fn an_empty_furnace_shows_no_load(controller: Controller, address: Size) {
  require controller.is_forecast_true() and controller.furnace.load is none

  claim if address <= 15 or 21 <= address <= 26 or 100 <= address <= 219 {
    register(controller, address) == 0
  }
}

pub proof fn the_chamber_is_shown(controller: Controller) {
  spec chamber = controller.furnace.chamber
  claim shows_temperature(controller, 16, chamber.temperature)
  claim register(controller, 17) == 10 * chamber.safe_celsius
  claim shows_carbon(controller, 19, controller.furnace.potential() else 0)
  claim register(controller, 20)
    == if chamber.atmosphere is :purging(ticks) { 10 * ticks } else { 0 }
  claim discrete_input(controller, 1) == (chamber.atmosphere is :process_gas)
  claim discrete_input(controller, 2) == (register(controller, 20) > 0)
  claim discrete_input(controller, 3) == (register(controller, 16) > register(controller, 17))

  // The plant never sees gas flowing in a chamber that reads as too cool for it.
  claim if register(controller, 19) > 0 { register(controller, 16) > register(controller, 17) }
}

pub proof fn the_oil_is_shown(controller: Controller) {
  spec furnace = controller.furnace
  claim shows_temperature(controller, 18, furnace.oil.temperature)
  claim discrete_input(controller, 4)
    == (50_000 <= furnace.oil.temperature <= 80_000
      and not furnace.faults.agitator
      and not furnace.faults.oil_level)
}

// ## What the plant may rely on

spec fn is_as_ordered(load: Load) -> Bool {
  load.stage is :finished
    and not load.is_quench_spoiled
    and load.order.depth <= load.profile.depth() <= load.order.depth + load.order.allowance
    and 7_000_000 <= load.profile.layers[0] <= 9_000_000
}

// Once its cycle has ended, a load is reported as good if it's what was ordered, and never
// otherwise.
pub proof fn an_ended_load_is_reported_truly(controller: Controller) {
  require controller.is_forecast_true()

  claim if controller.furnace.load is some(load) and load.stage is :finished | :aborted {
    (register(controller, 1) == 1) == is_as_ordered(load)
  }

  // A spoiled quench is reported even if the load is also too deep.
  claim if controller.furnace.load is some(load) and load.stage is :finished {
    (register(controller, 1) == 3) == load.is_quench_spoiled
  }

  if controller.furnace.load is some(load) and controller.forecast is some(forecast) {
    future.an_ended_cycle_stays_ended(
      planner.repaired(controller.furnace),
      forecast.total_ticks - load.elapsed_ticks,
    )
  }
}

// Before then, a good outlook means that a repair now gives the load that was ordered.
pub proof fn a_good_outlook_comes_true(controller: Controller) {
  require controller.is_forecast_true()

  claim if register(controller, 1) == 1 {
    controller.furnace.load is some(load)
      and controller.forecast is some(forecast)
      and future.after(
        planner.repaired(controller.furnace),
        forecast.total_ticks - load.elapsed_ticks,
      ) is some(later)
      and later.load is some(ended)
      and is_as_ordered(ended)
  }
}

// The plant learns of a spoiled quench at once, and not only when it ends.
pub proof fn a_spoiled_quench_never_looks_good(controller: Controller) {
  require controller.is_forecast_true()

  claim if controller.furnace.load?.is_quench_spoiled == true { register(controller, 1) != 1 }

  if controller.furnace.load is some(load) and controller.forecast is some(forecast) {
    future.a_spoiled_quench_stays_spoiled(
      planner.repaired(controller.furnace),
      forecast.total_ticks - load.elapsed_ticks,
    )
  }
}
