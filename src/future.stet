// What a furnace does when it's left alone, one plain tick after another. Only claims use this.
// Where a result is optional, it's none if the call would panic, as when a count overflows.
import ./furnace { Furnace }
import ./stated

pub spec fn after(furnace: Furnace, ticks: Int) -> Furnace? {
  if ticks <= 0 { return furnace }
  ticked(try after(furnace, ticks - 1))
}

pub fn ticked(furnace: Furnace) -> Furnace? {
  var next = copy furnace
  next.tick()
  next
}

// The furnace with only its count of time moved on.
pub fn aged(furnace: Furnace, ticks: Size) -> Furnace? {
  var next = copy furnace
  next.count_time(ticks)
  next
}

pub proof fn ticks_add_up(furnace: Furnace, first: Int, second: Int) {
  require first >= 0 and second >= 0

  claim if after(furnace, first) is some(midway) {
    after(furnace, first + second) == after(midway, second)
  }
}

pub proof fn an_ended_cycle_stays_ended(furnace: Furnace, ticks: Int) {
  claim if furnace.load is some(load)
      and not load.is_running()
      and after(furnace, ticks) is some(later) {
    later.load is some(ended)
      and not ended.is_running()
      and ended.elapsed_ticks == load.elapsed_ticks
  }
}

pub proof fn time_brings_no_load_or_fault(furnace: Furnace, ticks: Int) {
  claim if after(furnace, ticks) is some(later) {
    later.faults == furnace.faults and later.load?.order == furnace.load?.order
  }
}

pub proof fn a_load_waits_out_a_power_cut(furnace: Furnace, ticks: Size) {
  require furnace.faults.heater and furnace.faults.agitator

  claim if furnace.load is some(before)
      and before.stage is :treating
      and after(furnace, ticks) is some(later) {
    later.faults == furnace.faults
      and later.load is some(load)
      and load.stage is :treating
      and load.profile.layers.sum() == before.profile.layers.sum()
      and load.elapsed_ticks == before.elapsed_ticks + ticks
  }

  if ticks > 0 { a_load_waits_out_a_power_cut(furnace, ticks - 1) }
}

pub proof fn still_oil_spoils_a_quench(furnace: Furnace, ticks: Size) {
  require furnace.faults.agitator

  claim if furnace.load?.stage is some(:quenching(_))
      and ticks > 0
      and after(furnace, ticks) is some(later) {
    later.load?.is_quench_spoiled == true
  }

  if ticks > 1 { still_oil_spoils_a_quench(furnace, ticks - 1) }
}

pub proof fn a_spoiled_quench_stays_spoiled(furnace: Furnace, ticks: Int) {
  claim if furnace.load?.is_quench_spoiled == true and after(furnace, ticks) is some(later) {
    later.load?.is_quench_spoiled == true
  }
}

// A load that reaches the oil after `ticks` and one more was at its quench temperature throughout
// its soak time before that. `ago` is any of those ticks.
pub proof fn a_quench_follows_an_unbroken_soak(furnace: Furnace, ticks: Size, ago: Size) {
  require ago <= ticks

  claim if after(furnace, ticks) is some(last)
      and last.load is some(load)
      and load.stage is :treating
      and load.order.quench_tenths is not none
      and ticked(last) is some(next)
      and not next.is_treating()
      and 10 * ago <= load.order.soak_seconds.round_up(10) {
    after(furnace, ticks - ago) is some(earlier) and stated.is_chamber_in_soak_band(earlier)
  }

  soaked_ticks_were_spent_soaking(furnace, ticks, ago)
}

proof fn soaked_ticks_were_spent_soaking(furnace: Furnace, ticks: Size, ago: Size) {
  require ago <= ticks

  claim if after(furnace, ticks) is some(later)
      and later.load is some(load)
      and load.stage is :treating
      and load.soaked_ticks >= max(ago, 1) {
    after(furnace, ticks - ago) is some(earlier) and stated.is_chamber_in_soak_band(earlier)
  }

  if ago > 1 { soaked_ticks_were_spent_soaking(furnace, ticks - 1, ago - 1) }
}

pub spec fn stays_parked(furnace: Furnace, ticks: Int) -> Bool {
  after(furnace, ticks) is some(later)
    and stated.is_parked(later.load)
    and (ticks <= 0 or stays_parked(furnace, ticks - 1))
}

pub proof fn a_cooled_parked_load_rests(furnace: Furnace, ticks: Size) {
  require furnace.chamber.temperature < 727_000 and stays_parked(furnace, ticks)

  claim after(furnace, ticks) is some(later)
    and later.chamber.temperature < 727_000
    and later.load?.profile == furnace.load?.profile

  if ticks > 0 { a_cooled_parked_load_rests(furnace, ticks - 1) }
}

// Once a tick has changed nothing but the time, neither will the rest.
pub proof fn idle_stays_idle(furnace: Furnace, ticks: Size) {
  require ticked(furnace) is some(next) and aged(furnace, 1) == next
  require aged(furnace, ticks) is not none

  claim after(furnace, ticks) == aged(furnace, ticks)

  if ticks > 0 {
    idle_stays_idle(furnace, ticks - 1)
    tick_ignores_age(furnace, ticks - 1)
  }
}

proof fn tick_ignores_age(furnace: Furnace, ticks: Size) {
  require ticked(furnace) is some(next) and aged(furnace, 1) == next
  require ticks + 1 <= 1 << 56

  claim if aged(furnace, ticks) is some(older) and aged(furnace, ticks + 1) is some(oldest) {
    ticked(older) == oldest
  }
}
