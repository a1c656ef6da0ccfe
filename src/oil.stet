// The tank of quench oil.
must not panic

import ./faults { Faults }
import ./units { degree, room_temperature, Temperature, ticks_per_hour }

const setpoint = 60 * degree
const coldest_ready = 50 * degree
const hottest_ready = 80 * degree
const heat_of_a_load = 35 * degree
const control_per_tick = degree / 10  // how fast the tank's heater and cooler work
const cooling_time_constant = 8 * ticks_per_hour

pub data Oil { temperature: Temperature = setpoint }

pub fn Oil.is_ready(self, faults: Faults) -> Bool {
  coldest_ready <= @temperature <= hottest_ready and flows_over_load(faults)
}

pub fn flows_over_load(faults: Faults) -> Bool { not faults.agitator and not faults.oil_level }

pub fn Oil.receive_load(edit self) {
  require @temperature <= hottest_ready

  @temperature += heat_of_a_load
}

pub fn Oil.tick(edit self, faults: Faults) {
  if @temperature > setpoint {
    @temperature = max(@temperature - control_per_tick, setpoint)
  } else if faults.oil_heater {
    @temperature = units.cooled(@temperature, room_temperature, cooling_time_constant)
  } else {
    @temperature = min(@temperature + control_per_tick, setpoint)
  }
}
