// A load of gears, from the start of its cycle until it's unloaded.
import bytes { Bytes }
import ./carbon { Carbon, max_carbon, Profile }
import ./faults { Faults }
import ./load_v1 { LoadV1 }
import ./oil { Oil }
import ./order { ideal_surface, is_in_any_soak_band, longest_soak_ticks, Order }
import ./units { degree, Temperature, ticks_per_minute, working_temperature }
import ./wait { Wait }

pub const quench_ticks = 15 * ticks_per_minute

// This is too cool for carbon to spread, and below any safe temperature.
pub const parking_temperature = 700 * degree

// How much richer the gas is made for each part of carbon that the surface lacks.
const surface_gain = 10

pub type QuenchTicks = Int where 1 <= it <= quench_ticks
pub type Stage = treating | quenching(ticks_left: QuenchTicks) | finished | aborted
pub type Verdict = meets_order | too_deep | quench_spoiled | aborted

pub data Load {
  order: Order,
  profile: Profile,
  stage: Stage = :treating,
  enrich_ticks_left: Size = 0,  // This only counts down while gas flows.
  elapsed_ticks: Size = 0,
  interruptions: Size = 0,
  is_quench_spoiled: Bool = false,
  ticks_to_cooling: Size = 0,  // Until this runs out, it's heading for heat.
  // The unbroken time in the band that's now ordered. It stops at the longest soak, so that a load
  // that waits becomes idle.
  soaked_ticks: Size = 0,
  // The temperature as each tick began since a soak did, with the latest last, whatever was ordered
  // then. An amendment counts the soak again from these. Old data may lack the earliest.
  soak_temperatures: List<Temperature> = [],
  wait: Wait = Wait.new(),  // This means nothing once the load's treatment is over.
}

pub Load is Bytes {
  version = 2
  fn upgrade(take old: LoadV1) -> Load { old.upgraded() }
}

pub fn Load.new(order: Order) -> Load {
  Load { order, profile: Profile.uniform(order.starting_carbon) }
}

pub fn Load.is_running(self) -> Bool { @stage is :treating | :quenching(_) }

pub fn Load.has_reached_oil(self) -> Bool { @stage is :quenching(_) | :finished }

// Whether a load that has a wait limit is waiting for the gas or the oil.
pub fn Load.is_held_up(self, oil: Oil, faults: Faults) -> Bool {
  if @stage is not :treating or @order.wait_seconds is none { return false }
  faults.gas_supply or (not oil.is_ready(faults) and @order.has_depth(@profile))
}

pub fn Load.is_parked(self) -> Bool { @stage is :treating and @wait.state is :parked }

// The carbon potential that the load wants of the gas. Once enriching has stopped, that's just
// enough to keep the surface from going lean, however long the load has to wait for the oil.
pub fn Load.wanted_potential(self) -> Carbon {
  if @enrich_ticks_left > 0 { return max_carbon }
  shortfall = max(ideal_surface - @profile.surface(), 0)
  min(ideal_surface + surface_gain * shortfall, max_carbon)
}

// Whether the plan still sends the load toward the working temperature, before it cools to soak.
fn Load.is_heading_for_heat(self) -> Bool { @ticks_to_cooling > 0 }

pub fn Load.wanted_temperature(self) -> Temperature {
  if @is_parked() { return parking_temperature }
  if @is_heading_for_heat() { return working_temperature }
  @order.quench_temperature() else working_temperature
}

// A load isn't soaking as it passes its quench temperature on the way up.
pub fn Load.soaks_at(self, temperature: Temperature) -> Bool {
  not @is_heading_for_heat() and @order.is_in_soak_band(temperature)
}

// A load that's going back toward the working temperature has its whole soak to come. The time that
// it has soaked isn't lost until it leaves the band, since the plan may change before then.
pub fn Load.usable_soak_ticks(self) -> Size {
  if @is_heading_for_heat() { 0 } else { @soaked_ticks }
}

pub fn Load.soak_ticks_left(self) -> Size { max(@order.soak_ticks() - @usable_soak_ticks(), 0) }

pub fn Load.forget_soak(edit self) {
  @soaked_ticks = 0
  @soak_temperatures.clear()
}

// How long the load has soaked without a break in another order's band. `now` is its temperature.
fn Load.ticks_soaked_for(self, order: Order, now: Temperature) -> Size {
  if order.quench_tenths == @order.quench_tenths { return @soaked_ticks }
  if not order.is_in_soak_band(now) { return 0 }
  last_outside = @soak_temperatures.find_last_where(past => not order.is_in_soak_band(past)) else -1
  @soak_temperatures.size - 1 - last_outside
}

pub fn Load.change_order(edit self, order: Order, temperature: Temperature) {
  @soaked_ticks = @ticks_soaked_for(order, temperature)
  @order = order
}

// Counts a tick of treatment, given the temperatures that it began and ended at.
pub fn Load.count_tick(edit self, began_at: Temperature, ended_at: Temperature) {
  @count_soak(began_at, ended_at)
  if @ticks_to_cooling > 0 { @ticks_to_cooling -= 1 }
}

fn Load.count_soak(edit self, began_at: Temperature, ended_at: Temperature) {
  has_begun = @soaked_ticks > 0
    or not @soak_temperatures.is_empty()
    or (@soaks_at(began_at) and @soaks_at(ended_at))
  if not has_begun or not is_in_any_soak_band(ended_at) {
    @forget_soak()
    return
  }

  is_in_band = @order.is_in_soak_band(began_at) and @order.is_in_soak_band(ended_at)
  @soaked_ticks = if is_in_band { min(@soaked_ticks + 1, longest_soak_ticks) } else { 0 }
  @soak_temperatures.push(began_at)
  @soak_temperatures.remove_range(0, max(@soak_temperatures.size - longest_soak_ticks, 0))
}

// Returns none until the cycle has ended.
pub fn Load.verdict(self) -> Verdict? {
  match @stage {
    :treating | :quenching(_) => none
    :aborted => :aborted
    :finished if @is_quench_spoiled => :quench_spoiled
    :finished if @order.is_too_deep(@profile) => :too_deep
    :finished => :meets_order
  }
}
