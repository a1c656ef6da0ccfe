// The terms that the furnace's claims use, stated in README.md's own numbers. Most have a twin in
// the code, which they're named after and are there to check. So a term never calls its twin, and
// the two must never be merged.
import ./carbon { Carbon, millipercent, Profile }
import ./furnace { Furnace }
import ./load { Load }
import ./order { Order }
import ./units { degree, Temperature }

// ## Gas

// This checks `Order.allows_safe_temperature`.
pub spec fn allows_safe_temperature(order: Order, safe_celsius: Int) -> Bool {
  tenths = order.quench_tenths else return true
  tenths > 10 * safe_celsius
}

// ## The steel and its quench

// This checks `Order.is_skin_complete`.
pub spec fn is_skin_complete(load: Load) -> Bool {
  load.profile.depth() >= load.order.depth
    and 700 * millipercent <= load.profile.layers[0] <= 900 * millipercent
}

pub spec fn diffused(profile: Profile, temperature: Temperature, potential: Carbon?) -> Profile {
  var next = profile
  next.diffuse(temperature, potential)
  next
}

pub spec fn has_quenched(load: Load?) -> Bool { load is some(it) and it.has_reached_oil() }

// ## The soak

// This checks `Order.is_in_soak_band`.
pub spec fn is_in_soak_band(order: Order, temperature: Int) -> Bool {
  order.quench_tenths is some(tenths)
    and 100 * tenths - 5_000 <= temperature <= 100 * tenths + 5_000
}

pub spec fn is_chamber_in_soak_band(furnace: Furnace) -> Bool {
  furnace.load is some(load) and is_in_soak_band(load.order, furnace.chamber.temperature)
}

// This checks `Load.usable_soak_ticks`.
pub spec fn has_usable_soak_ticks(load: Load?) -> Bool {
  load is some(it) and it.ticks_to_cooling == 0 and it.soaked_ticks > 0
}

// This checks `Load.soak_ticks_left`.
pub spec fn has_no_soak_ticks_left(load: Load) -> Bool {
  load.order.quench_tenths is none
    or (load.ticks_to_cooling == 0 and 10 * load.soaked_ticks >= load.order.soak_seconds)
}

pub spec fn has_begun_soak(load: Load) -> Bool {
  load.soaked_ticks > 0 or load.soak_temperatures.size > 0
}

pub spec fn is_soak_recorded(load: Load?) -> Bool {
  it = load else return true
  it.stage is not :treating or it.soak_temperatures.size >= it.soaked_ticks
}

// ## Waiting and parking

// This checks `Load.is_held_up`.
pub spec fn is_held_up(furnace: Furnace) -> Bool {
  load = furnace.load else return false
  faults = furnace.faults
  is_oil_ready = 50 * degree <= furnace.oil.temperature <= 80 * degree
    and not faults.agitator
    and not faults.oil_level
  load.order.wait_seconds is not none
    and (faults.gas_supply or (load.profile.depth() >= load.order.depth and not is_oil_ready))
}

// This checks `Wait.has_reached_limit`.
pub spec fn has_reached_wait_limit(load: Load?) -> Bool {
  load is some(it)
    and it.stage is :treating
    and it.order.wait_seconds is some(limit)
    and 10 * it.wait.ticks >= limit
}

// This checks `Load.is_parked`.
pub spec fn is_parked(load: Load?) -> Bool {
  has_reached_wait_limit(load) and load?.wait.state == :parked
}
