// The whole machine, one tick at a time. Only this module can move a load or work the gas valves,
// so its claims hold whatever the planner or the plant asks for.
import bytes { Bytes }
import ./carbon { Carbon, millipercent }
import ./chamber { Chamber, SafeCelsius }
import ./faults { Faults }
import ./load { Load, quench_ticks }
import ./oil { flows_over_load, Oil }
import ./order { Amendment, Order }
import ./stated
import ./units { degree, Temperature }
import ./wait { Decision }

// Steel that's quenched from below this doesn't harden.
const hardening_temperature = 820 * degree

// The furnace isn't in a state to carry out a command.
pub data WrongState {}

// A load's quench temperature wouldn't be above the safe temperature.
pub data TooCoolForGas {}

pub type Furnace {
  pub readonly chamber: Chamber = Chamber.new(),
  pub readonly oil: Oil = Oil {},
  pub readonly faults: Faults = Faults {},
  pub readonly load: Load? = none,
}
  // ### Gas
  // The interlocks go by the safe temperature that was configured, and the faults that were set.
  claim every method except [set_safe_temperature] {
    @chamber.safe_celsius == old @chamber.safe_celsius
  }
  claim every method except [set_faults] { @faults == old @faults }

  // Process gas never flows while the heat is lost, or without a load that's being treated.
  claim if @chamber.atmosphere is :process_gas {
    not @faults.heater and @load is some(load) and load.stage is :treating
  }

  // Gas can flow at the quench temperature of a load that's being treated.
  claim if @load is some(load) and load.stage is :treating {
    stated.allows_safe_temperature(load.order, @chamber.safe_celsius)
  }

  // A command that stops the gas starts a purge of 15 minutes.
  claim every method except [tick] {
    if old @chamber.atmosphere is :process_gas {
      @chamber.atmosphere is :process_gas or @chamber.atmosphere == :purging(90)
    }
  }

  // No command cuts a purge short.
  claim every method except [tick] {
    if old @chamber.atmosphere is :purging(_) { @chamber.atmosphere == old @chamber.atmosphere }
  }

  // ### The load and its steel

  // Only these move a load.
  claim every pub method except [start, abort, unload, tick] { @load?.stage == old @load?.stage }

  // A load keeps its order until it's amended.
  claim every method except [amend] {
    if old @load is some(before) and @load is some(after) { after.order == before.order }
  }

  // Its total carbon only changes while process gas flows.
  claim every method {
    if old @load is some(before) and @load is some(after) {
      old @chamber.atmosphere is :process_gas
        or after.profile.layers.sum() == before.profile.layers.sum()
    }
  }

  // No command changes a load's steel, or undoes a spoiled quench.
  claim every pub method except [tick] {
    if old @load is some(before) and @load is some(after) {
      after.profile == before.profile and after.is_quench_spoiled == before.is_quench_spoiled
    }
  }

  // ### The quench

  // A load only moves to the quench when it's hot, and the oil is warm, stirred and deep enough.
  claim every method {
    if stated.has_quenched(@load) and not stated.has_quenched(old @load) {
      old @chamber.temperature >= 820 * degree
        and 50 * degree <= old @oil.temperature <= 80 * degree
        and not @faults.agitator
        and not @faults.oil_level
    }
  }

  // It only moves there once it has had its whole soak.
  claim every method {
    if stated.has_quenched(@load) and not stated.has_quenched(old @load) {
      old @load is some(load) and stated.has_no_soak_ticks_left(load)
    }
  }

  // Every load that has reached the oil has the wanted depth, and the right surface.
  claim if @load is some(load) and load.has_reached_oil() { stated.is_skin_complete(load) }

  // ### The soak

  // A soak is only counted within 5 degrees of the load's quench temperature.
  claim if @load is some(load) and load.stage is :treating and load.soaked_ticks > 0 {
    stated.is_in_soak_band(load.order, @chamber.temperature)
  }

  // No command changes a load's temperature, and only an amendment counts its soak again.
  claim every pub method except [tick] {
    old @load is none or @chamber.temperature == old @chamber.temperature
  }
  claim every pub method except [amend, forget_soak, tick] {
    if @load is some(after) { after.soaked_ticks == (old @load?.soaked_ticks else 0) }
  }

  // Each soaked tick has its temperature recorded, unless it's from old data. However the order is
  // amended, all of those are within 5 degrees of the quench temperature that it has now.
  claim if @load is some(load) {
    every at, past in load.soak_temperatures {
      if load.soak_temperatures.size - at <= load.soaked_ticks {
        stated.is_in_soak_band(load.order, past)
      }
    }
  }
  claim every pub method {
    if stated.is_soak_recorded(old @load) { stated.is_soak_recorded(@load) }
  }

  // No recorded time is left out of the soak, unless the chamber has been outside that band since.
  claim if @load is some(load) and load.stage is :treating {
    recorded = load.soak_temperatures
    load.soaked_ticks >= recorded.size
      or not stated.is_in_soak_band(load.order, @chamber.temperature)
      or not stated.is_in_soak_band(load.order, recorded[recorded.size - 1 - load.soaked_ticks])
  }

  // Only time changes that record, unless the whole soak is forgotten.
  claim every pub method except [forget_soak, tick] {
    if @load is some(after) {
      after.soak_temperatures == (old @load?.soak_temperatures else [])
    }
  }

  // ### Waiting and parking

  // A wait's state says truly whether its limit has run out.
  claim if @load is some(load) and load.stage is :treating {
    (load.wait.state is :within_limit) == not stated.has_reached_wait_limit(@load)
  }

  // A command that ends a hold-up ends the wait, and so any parking, at once. No other changes it.
  claim every pub method except [tick] {
    if old @load is some(before) and @load is some(after) and after.stage is :treating {
      after.wait.ticks
        == if stated.is_held_up(old self) and not stated.is_held_up(self) {
          0
        } else {
          before.wait.ticks
        }
    }
  }

  // Only these spare a load or park it, while its wait goes on.
  claim every pub method except [amend, decide_wait, tick] {
    if stated.has_reached_wait_limit(@load) {
      stated.is_parked(@load) == stated.is_parked(old @load)
    }
  }

  // A parked load gets no process gas.
  claim if stated.is_parked(@load) { @chamber.atmosphere is not :process_gas }

pub Furnace is Bytes

// A load is only judged good if it was quenched, and its skin is what was ordered.
pub proof fn good_loads_are_as_ordered(furnace: Furnace) {
  claim if furnace.load is some(load) and load.verdict() == :meets_order {
    load.stage is :finished
      and not load.is_quench_spoiled
      and stated.is_skin_complete(load)
      and load.profile.depth() <= load.order.depth + load.order.allowance
  }
}

// No gear leaves the oil with soft steel inside the depth that was ordered.
pub proof fn quenched_skins_are_hard(furnace: Furnace) {
  claim if furnace.load is some(load) and load.stage is :quenching(_) | :finished {
    every at, carbon in load.profile.layers {
      if 50 * at + 25 < load.order.depth { carbon >= 400 * millipercent }
    }
  }
}

pub fn Furnace.new() -> Furnace { Furnace {} }

// ## Questions

pub fn Furnace.is_treating(self) -> Bool { @load is some(load) and load.stage is :treating }

pub fn Furnace.is_parked(self) -> Bool { @load is some(load) and load.is_parked() }

pub fn Furnace.is_waiting_past_limit(self) -> Bool {
  @load is some(load) and load.stage is :treating and load.wait.goes_on_past_limit()
}

pub fn Furnace.is_wait_undecided(self) -> Bool {
  @load is some(load) and load.stage is :treating and load.wait.state is :undecided
}

pub fn Furnace.is_soaking(self) -> Bool {
  @load is some(load) and load.soaks_at(@chamber.temperature)
}

fn Furnace.is_held_up(self) -> Bool { @load is some(load) and load.is_held_up(@oil, @faults) }

// Whether a load could be quenched now, if its skin were complete.
pub fn Furnace.may_quench(self) -> Bool {
  @chamber.temperature >= hardening_temperature
    and @oil.is_ready(@faults)
    and @load?.soak_ticks_left() == 0
}

pub fn Furnace.allows_safe_temperature(self, celsius: SafeCelsius) -> Bool {
  load = @load else return true
  load.stage is not :treating or load.order.allows_safe_temperature(celsius)
}

// The carbon potential of the process gas, or none if it isn't flowing.
pub fn Furnace.potential(self) -> Carbon? {
  claim (result is not none) == (@chamber.atmosphere is :process_gas)

  if @chamber.atmosphere is :process_gas { @load?.wanted_potential() } else { none }
}

// ## Commands

// This opens the door, so it has to wait for the end of a purge.
pub fn Furnace.start(edit self, order: Order) {
  claim succeeds
    == (old @load is none
      and old @chamber.atmosphere is :nitrogen
      and stated.allows_safe_temperature(order, @chamber.safe_celsius))
  claim if fails { self == old self } else { @load?.wait.ticks == 0 }

  if not order.allows_safe_temperature(@chamber.safe_celsius) { fail TooCoolForGas {} }
  if @load is not none or @chamber.atmosphere is not :nitrogen { fail WrongState {} }
  @chamber.take_cold_load()
  @load = Load(order)
}

pub fn Furnace.amend(edit self, amendment: Amendment) {
  claim (fails WrongState) == (old @load?.stage != :treating)
  claim succeeds
    == (old @load?.stage == :treating
      and (amendment.quench_tenths is none
        or (amendment.quench_tenths is some(tenths) and tenths > 10 * @chamber.safe_celsius)))
  claim if fails { self == old self }

  // Soaked time that old data didn't record only counts at the same quench temperature.
  claim if old @load is some(before) and @load is some(after) {
    if after.order.quench_tenths == before.order.quench_tenths {
      after.soaked_ticks == before.soaked_ticks
    } else {
      after.soaked_ticks <= after.soak_temperatures.size
    }
  }

  edit load = @load else fail WrongState {}
  if load.stage is not :treating { fail WrongState {} }
  order = load.order.amended(amendment)
  if not order.allows_safe_temperature(@chamber.safe_celsius) { fail TooCoolForGas {} }

  was_held_up = load.is_held_up(@oil, @faults)
  load.change_order(order, @chamber.temperature)
  if was_held_up and not load.is_held_up(@oil, @faults) { load.wait.end() }
  load.wait.reopen(load.soaked_ticks)
}

// Gives up on the load, which cools under nitrogen and is never quenched.
pub fn Furnace.abort(edit self) {
  claim succeeds == (old @load?.stage == :treating)
  claim if fails { self == old self } else { @load?.stage == :aborted }

  edit load = @load else fail WrongState {}
  if load.stage is not :treating { fail WrongState {} }
  load.stage = :aborted
  @chamber.shut_off_gas()
}

// This opens the door too.
pub fn Furnace.unload(edit self) {
  claim succeeds
    == (old @load?.stage is some(:finished | :aborted) and old @chamber.atmosphere is :nitrogen)
  claim if fails { self == old self } else { @load is none }

  load = @load else fail WrongState {}
  if load.is_running() or @chamber.atmosphere is not :nitrogen { fail WrongState {} }
  @load = none
}

// ## The planner's settings

pub fn Furnace.enrich_for(edit self, ticks: Size) {
  if edit @load is some(load) { load.enrich_ticks_left = ticks }
}

// Any time above 0 sends the load toward the working temperature first.
pub fn Furnace.cool_after(edit self, ticks: Size) {
  if edit @load is some(load) { load.ticks_to_cooling = ticks }
}

// Spares or parks a load that's waiting past its limit, and leaves any other as it is.
pub fn Furnace.decide_wait(edit self, decision: Decision) {
  claim stated.is_parked(@load)
    == (stated.is_parked(old @load)
      or (stated.has_reached_wait_limit(old @load) and decision is :park))

  edit load = @load else return
  load.wait.decide(decision)
  if load.is_parked() { @chamber.shut_off_gas() }
}

pub fn Furnace.decide_wait_ahead(edit self, decision: Decision) {
  if edit @load is some(load) { load.wait.decide_ahead(decision) }
}

// ## Faults and restarts

pub fn Furnace.forget_soak(edit self) {
  claim if @load is some(load) { load.soaked_ticks == 0 and load.soak_temperatures.is_empty() }

  if edit @load is some(load) { load.forget_soak() }
}

pub fn Furnace.set_faults(edit self, faults: Faults) {
  claim @faults == faults

  // Losing heat or gas starts a purge at once.
  claim if (faults.heater or faults.gas_supply) and old @chamber.atmosphere is :process_gas {
    @chamber.atmosphere is :purging(_)
  }

  if faults.interrupts_treatment() {
    @chamber.shut_off_gas()
    is_new = @is_treating() and not @faults.interrupts_treatment()
    if is_new and edit @load is some(load) { load.interruptions += 1 }
  }

  was_held_up = @is_held_up()
  @faults = faults
  if was_held_up and not @is_held_up() and edit @load is some(load) { load.wait.end() }
}

pub fn Furnace.set_safe_temperature(edit self, celsius: SafeCelsius) {
  require @allows_safe_temperature(celsius)

  claim @chamber.safe_celsius == celsius

  @chamber.set_safe_temperature(celsius)
}

// ## Time

pub fn Furnace.count_time(edit self, ticks: Size) {
  if edit @load is some(load) and load.is_running() { load.elapsed_ticks += ticks }
}

pub fn Furnace.tick(edit self) {
  // ### Gas

  // Gas is admitted as soon as it's safe and there's a supply, unless the load is parked.
  claim if old @chamber.atmosphere is :nitrogen | :purging(1) {
    (@chamber.atmosphere is :process_gas)
      == (@is_treating()
        and not stated.is_parked(@load)
        and @chamber.temperature > @chamber.safe_celsius * degree
        and not @faults.heater
        and not @faults.gas_supply)
  }

  // Only a quench or parking makes a tick stop the gas, so cooling doesn't. A quench's tick is the
  // first of the purge's 90, and a load parks as its tick ends.
  claim if old @chamber.atmosphere is :process_gas {
    @chamber.atmosphere
      == if stated.has_quenched(@load) {
        :purging(89)
      } else if stated.is_parked(@load) {
        :purging(90)
      } else {
        :process_gas
      }
  }

  // A purge only runs down by one tick at a time.
  claim if old @chamber.atmosphere is :purging(left) and left > 1 {
    @chamber.atmosphere == :purging(left - 1)
  }

  // ### The load and its steel

  // Until the quench, every tick works on the profile, with the heat and gas that there really are.
  claim if old @load is some(before) {
    @load is some(after)
      and after.profile
        == if stated.has_quenched(@load) {
          before.profile
        } else {
          stated.diffused(before.profile, old @chamber.temperature, (old self).potential())
        }
  }

  // The cycle's time counts every tick until the load is finished or aborted.
  claim if old @load is some(before) and @load is some(after) {
    after.elapsed_ticks
      == before.elapsed_ticks + if before.stage is :finished | :aborted { 0 } else { 1 }
  }

  // ### The quench

  // A load whose skin and soak are complete is never kept from oil that's ready.
  claim if old @load is some(load)
      and load.stage is :treating
      and stated.is_skin_complete(load)
      and stated.has_no_soak_ticks_left(load)
      and old @chamber.temperature >= 820 * degree
      and 50 * degree <= old @oil.temperature <= 80 * degree
      and not @faults.agitator
      and not @faults.oil_level {
    stated.has_quenched(@load)
  }

  // A quench takes 15 minutes, and an aborted load never gets one.
  claim if old @load is some(before) and @load is some(after) {
    match before.stage {
      :treating => after.stage is :treating | :quenching(90)
      :quenching(1) | :finished => after.stage is :finished
      :quenching(left) => after.stage == :quenching(left - 1)
      :aborted => after.stage is :aborted
    }
  }

  // It's spoiled for good by a tick in which the oil is still or low, and by nothing else.
  claim if old @load is some(before) and @load is some(after) {
    after.is_quench_spoiled
      == (before.is_quench_spoiled
        or (before.stage is :quenching(_) and (@faults.agitator or @faults.oil_level)))
  }

  // ### The soak

  // A soak begins once it's time to cool. It grows by each tick that's spent at the quench
  // temperature, up to the longest that can be ordered, and any other tick starts it again.
  claim if old @load is some(before) and @load is some(after) and after.stage is :treating {
    if (before.ticks_to_cooling == 0 or stated.has_begun_soak(before))
        and stated.is_chamber_in_soak_band(old self)
        and stated.is_chamber_in_soak_band(self) {
      after.soaked_ticks == min(before.soaked_ticks + 1, 720)
    } else {
      after.soaked_ticks == 0
    }
  }

  // From then on the chamber's temperatures are recorded, until it's outside every possible band.
  claim if old @load is some(before) and @load is some(after) and after.stage is :treating {
    if (stated.has_begun_soak(before) or after.soaked_ticks > 0)
        and 825 * degree <= @chamber.temperature <= 905 * degree {
      after.soak_temperatures
        == (before.soak_temperatures + [old @chamber.temperature]).last_items(720)
    } else {
      after.soak_temperatures.is_empty()
    }
  }

  // ### Waiting and parking

  // A wait grows by each tick that's spent held up, until its limit.
  claim if old @load is some(before) and @load is some(after) and after.stage is :treating {
    if stated.is_held_up(old self) and stated.is_held_up(self) {
      after.wait.ticks
        == before.wait.ticks + if stated.has_reached_wait_limit(old @load) { 0 } else { 1 }
    } else {
      after.wait.ticks == 0
    }
  }

  // From then on a load is parked, unless it has soaked time and is spared. Time alone never
  // spares a parked load, and during a fault it never parks one that has soaked time.
  claim if stated.has_reached_wait_limit(@load) and old @load is some(before) {
    stated.is_parked(@load)
      == (not stated.has_usable_soak_ticks(@load)
        or stated.is_parked(old @load)
        or not (stated.has_reached_wait_limit(old @load)
          or before.wait.planned is :spare
          or @faults != Faults {}))
  }

  // A parked load's chamber gets nearer to 700 degrees, and then stays there.
  claim if stated.is_parked(old @load) and @is_treating() {
    if old @chamber.temperature > 700 * degree {
      @chamber.temperature < old @chamber.temperature
    } else {
      @chamber.temperature <= 700 * degree
    }
      and (@faults.heater
        or @chamber.temperature >= min(old @chamber.temperature + 1, 700 * degree))
  }

  // ### The tick itself

  began_at = @chamber.temperature
  was_held_up = @is_held_up()
  @count_time(1)
  @tick_load()
  @oil.tick(@faults)
  @chamber.tick(@setpoint())

  edit load = @load else return
  if load.stage is not :treating {
    load.soak_temperatures.clear()  // It can't be amended now, so there's no need to save these.
    return
  }

  load.count_tick(began_at, ended_at: @chamber.temperature)
  if was_held_up and load.is_held_up(@oil, @faults) {
    load.wait.count_tick(load.order.wait_seconds, @faults, load.usable_soak_ticks() > 0)
  } else {
    load.wait.end()
  }

  if load.is_parked() {
    @chamber.shut_off_gas()
  } else if not @faults.interrupts_treatment() {
    @chamber.request_gas()
  }
}

// The temperature that the heater holds, or none if it's off.
fn Furnace.setpoint(self) -> Temperature? {
  if @is_treating() and not @faults.heater { @load?.wanted_temperature() } else { none }
}

fn Furnace.tick_load(edit self) {
  potential = @potential()
  may_quench = @may_quench()
  edit load = @load else return
  if potential is not none and load.enrich_ticks_left > 0 { load.enrich_ticks_left -= 1 }

  match load.stage {
    :treating if may_quench and load.order.is_skin_complete(load.profile) => {
      load.stage = :quenching(quench_ticks)
      @oil.receive_load()
      @chamber.shut_off_gas()
    }
    :treating | :aborted => load.profile.diffuse(@chamber.temperature, potential)
    :quenching(left) => {
      if not flows_over_load(@faults) { load.is_quench_spoiled = true }
      load.stage = if left == 1 { :finished } else { :quenching(left - 1) }
    }
    :finished => {}
  }
}
