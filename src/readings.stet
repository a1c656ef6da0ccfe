// The addresses that the plant may only read. README.md lists them.
part register_map

import ./carbon { Carbon, millipercent }
import ./chamber { Atmosphere }
import ./controller { Controller }
import ./furnace { Furnace }
import ./load { Load, Verdict }
import ./units { degree, Temperature, tick_seconds }

const first_profile_register = 100

pub fn discrete_input(controller: Controller, address: Size) -> Bool? {
  furnace = controller.furnace
  match address {
    0 => controller.forecast?.verdict == :meets_order
    1 => furnace.chamber.atmosphere is :process_gas
    2 => furnace.chamber.atmosphere is :purging(_)
    3 => furnace.chamber.is_above_safe_temperature()
    4 => furnace.oil.is_ready(furnace.faults)
    else => none
  }
}

// Whatever describes the load reads as 0 while the furnace is empty.
pub fn input_register(controller: Controller, address: Size) -> u16? {
  furnace = controller.furnace
  forecast = controller.forecast
  load = furnace.load
  match address {
    0 => phase(furnace).code
    1 => outlook_code(forecast?.verdict)
    2..=3 => seconds(ticks_to_finish(controller))[address - 2]
    4..=5 => seconds(load?.elapsed_ticks else 0)[address - 4]
    6..=7 => seconds(enrich_ticks_left(furnace))[address - 6]
    8 => u16(load?.profile.depth() else 0)
    9 => thousandths(load?.profile.surface() else 0)
    10 => u16(forecast?.depth else 0)
    11 => thousandths(forecast?.surface else 0)
    12 => u16(min(load?.interruptions else 0, 0xFFFF))
    13 => u16(load?.order.starting_carbon else 0)
    14 => u16(load?.order.depth else 0)
    15 => u16(load?.order.allowance else 0)
    16 => tenths(furnace.chamber.temperature)
    17 => tenths(furnace.chamber.safe_celsius * degree)
    18 => tenths(furnace.oil.temperature)
    19 => thousandths(furnace.potential() else 0)
    20 => purge_seconds_left(furnace.chamber.atmosphere)
    21 => u16(load?.order.quench_tenths else 0)
    22 => u16(load?.order.soak_seconds else 0)
    23 => u16(load?.order.wait_seconds else 0)
    24 => u16((load_to_soak(furnace)?.soak_ticks_left() else 0) * tick_seconds)
    25..=26 => seconds(load_to_soak(furnace)?.ticks_to_cooling else 0)[address - 25]
    else => layer_register(furnace, address - first_profile_register)
  }
}

fn layer_register(furnace: Furnace, layer: Int) -> u16? {
  if layer < 0 or layer >= carbon.layer_count { return none }
  load = furnace.load else return 0
  thousandths(load.profile.layers[layer])
}

table Phase       | code: u16 {
  empty           | 0
  heating         | 1
  enriching       | 2
  diffusing       | 3
  interrupted     | 4
  waiting_for_oil | 5
  quenching       | 6
  finished        | 7
  aborted         | 8
  cooling         | 9
  soaking         | 10
  parked          | 11
}

fn phase(furnace: Furnace) -> Phase {
  load = furnace.load else return :empty
  is_waiting = load.order.is_skin_complete(load.profile)
    and load.soak_ticks_left() == 0
    and not furnace.oil.is_ready(furnace.faults)
  match load.stage {
    :treating if load.is_parked() => :parked
    :treating if furnace.faults.interrupts_treatment() => :interrupted
    :treating if is_waiting => :waiting_for_oil
    :treating => match furnace.chamber.atmosphere {
      :purging(_) => :interrupted
      _ if furnace.is_soaking() => :soaking
      _ if furnace.chamber.temperature > load.wanted_temperature() => :cooling
      :nitrogen => :heating
      :process_gas => if load.enrich_ticks_left > 0 { :enriching } else { :diffusing }
    }
    :quenching(_) => :quenching
    :finished => :finished
    :aborted => :aborted
  }
}

fn outlook_code(verdict: Verdict?) -> u16 {
  match verdict else return 0 {
    :meets_order => 1
    :too_deep => 2
    :quench_spoiled => 3
    :aborted => 4
  }
}

fn ticks_to_finish(controller: Controller) -> Size {
  load = controller.furnace.load else return 0
  forecast = controller.forecast else panic("every load has a forecast")
  forecast.total_ticks - load.elapsed_ticks
}

fn enrich_ticks_left(furnace: Furnace) -> Size {
  if furnace.load is some(load) and load.stage is :treating { load.enrich_ticks_left } else { 0 }
}

// The load, if it's being treated and has a quench temperature.
fn load_to_soak(furnace: Furnace) -> read Load? {
  load = try furnace.load
  if load.stage is :treating and load.order.quench_tenths is not none { load } else { none }
}

fn purge_seconds_left(atmosphere: Atmosphere) -> u16 {
  if atmosphere is :purging(ticks) { u16(ticks * tick_seconds) } else { 0 }
}

// A time takes two registers, with the high word first. It stays at the top of their range after
// 136 years, which a fast simulation can reach.
fn seconds(ticks: Size) -> [u16; 2] {
  total = min(ticks * tick_seconds, 0xFFFF_FFFF)
  [u16(total >> 16), u16(total & 0xFFFF)]
}

fn thousandths(level: Carbon) -> u16 { u16(level / millipercent) }

// This rounds up, so that a chamber that's above the safe temperature never reads as being at it.
fn tenths(temperature: Temperature) -> u16 { u16(temperature.ceil_div(degree / 10)) }
