// The heated chamber and its gas valves. Other modules can ask for process gas, but only this one
// can admit it.
must not panic

import bytes { Bytes }
import ./units {
  degree, room_temperature, Temperature, ticks_per_hour, ticks_per_minute, working_temperature,
}

pub const purge_ticks = 15 * ticks_per_minute
const heating_per_tick = 6 * degree / ticks_per_minute
const cooling_time_constant = 4 * ticks_per_hour

// Below 750 degrees, process gas can collect unburnt and then explode.
pub type SafeCelsius = Int where 750 <= it < working_temperature / degree
const default_safe_celsius = 760

pub type PurgeTicks = Int where 1 <= it <= purge_ticks
pub type Atmosphere = nitrogen | process_gas | purging(ticks_left: PurgeTicks)

pub type Chamber {
  pub readonly safe_celsius: SafeCelsius = default_safe_celsius,
  pub readonly temperature: Temperature = room_temperature,
  pub readonly atmosphere: Atmosphere = :nitrogen,
}
  // Process gas never flows unless the chamber is above the safe temperature.
  claim if @atmosphere is :process_gas { @temperature > @safe_celsius * degree }
  // Process gas is only ever followed by a whole purge.
  claim every method {
    if old @atmosphere is :process_gas {
      @atmosphere is :process_gas or @atmosphere == :purging(purge_ticks)
    }
  }
  // Only time shortens a purge.
  claim every method except [tick] {
    if old @atmosphere is :purging(_) { @atmosphere == old @atmosphere }
  }

pub Chamber is Bytes

pub fn Chamber.new() -> Chamber { Chamber {} }

// `setpoint` is the temperature that the heater holds, or none if it's off.
pub fn Chamber.tick(edit self, setpoint: Temperature?) {
  claim if old @atmosphere is :purging(left) {
    if left == 1 { @atmosphere is :nitrogen } else { @atmosphere == :purging(left - 1) }
  }

  if @atmosphere is :purging(left) {
    @atmosphere = if left == 1 { :nitrogen } else { :purging(left - 1) }
  }

  // Cooling to a setpoint isn't losing heat, so long as that's above the safe temperature.
  target = setpoint else room_temperature
  if target <= @safe_celsius * degree { @shut_off_gas() }

  @temperature = if @temperature < target {
    min(@temperature + heating_per_tick, target)
  } else {
    max(units.cooled(@temperature, room_temperature, cooling_time_constant), target)
  }
}

// Admits process gas if it's safe to.
pub fn Chamber.request_gas(edit self) {
  if @atmosphere is :nitrogen and @is_above_safe_temperature() { @atmosphere = :process_gas }
}

pub fn Chamber.shut_off_gas(edit self) {
  if @atmosphere is :process_gas { @atmosphere = :purging(purge_ticks) }
}

pub fn Chamber.is_above_safe_temperature(self) -> Bool { @temperature > @safe_celsius * degree }

pub fn Chamber.set_safe_temperature(edit self, celsius: SafeCelsius) {
  @shut_off_gas()
  @safe_celsius = celsius
}

// A cold load takes half of the chamber's heat, and from then on they're at one temperature.
pub fn Chamber.take_cold_load(edit self) {
  proved require @atmosphere is :nitrogen

  @temperature = (@temperature + room_temperature) / 2
}
