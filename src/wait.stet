// A load's wait for the gas or the oil, and what becomes of it at its wait limit. Only the methods
// here move a wait from one state to another:
//
//   method      when                             from                 to
//   count_tick  the limit comes during a fault   within_limit         undecided
//               the limit comes with no fault    within_limit         spared or parked, as planned
//               the load has no soak to lose     undecided or spared  parked
//   decide      the planner makes a plan         undecided or spared  spared or parked
//   reopen      a soaked load is amended         spared or parked     undecided
//   end         the load is no longer held up    any                  within_limit
import bytes { Bytes }
import ./faults { Faults }
import ./order { WaitSeconds }
import ./units { tick_seconds }

pub type WaitState =
  | within_limit  // This includes a load that isn't held up at all.
  | undecided     // It's treated as usual until the planner has decided.
  | spared        // It's treated as usual, because parking would cost its soak and scrap it.
  | parked

pub type Decision = spare | park

pub type Wait {
  // This stops at the limit, so that a load that waits becomes idle.
  pub readonly ticks: Size = 0,
  pub readonly state: WaitState = :within_limit,
  // What to do if the limit comes with no fault, as it can while the oil warms up. A plan foresees
  // such a wait, so the planner decides it ahead of time.
  pub readonly planned: Decision = :park,
}

pub Wait is Bytes

pub fn Wait.new() -> Wait { Wait {} }

// Whether the limit has run out, and the load hasn't parked.
pub fn Wait.goes_on_past_limit(self) -> Bool { @state is :undecided | :spared }

fn Wait.has_reached_limit(self, limit: WaitSeconds?) -> Bool {
  limit is some(seconds) and @ticks >= seconds.ceil_div(tick_seconds)
}

table state_after(decision: Decision) -> WaitState {
  :spare => :spared
  :park  => :parked
}

// ## What moves a wait

// Counts a tick that was all spent held up. No plan foresees a fault that lasts, so a limit that
// comes during one needs a new decision.
pub fn Wait.count_tick(edit self, limit: WaitSeconds?, faults: Faults, has_soak_to_lose: Bool) {
  if @state is :within_limit {
    @ticks += 1
    if @has_reached_limit(limit) {
      @state = if faults == Faults {} { state_after(@planned) } else { :undecided }
    }
  }

  if not has_soak_to_lose { @decide(:park) }
}

pub fn Wait.decide(edit self, decision: Decision) {
  if @goes_on_past_limit() { @state = state_after(decision) }
}

pub fn Wait.decide_ahead(edit self, decision: Decision) { @planned = decision }

// An amendment may put back a slip that parked the load, so the planner has to decide again. Any
// soaked time is enough for that, even if the slip's plan was giving it up to go back to heat,
// since that plan is about to be replaced.
pub fn Wait.reopen(edit self, soaked_ticks: Size) {
  if @state is not :within_limit and soaked_ticks > 0 { @state = :undecided }
}

pub fn Wait.end(edit self) { self = Wait { planned: @planned } }

// ## Old data

// A wait used to be saved as a count and two flags.
pub fn Wait.from_flags(
  ticks: Size,
  limit: WaitSeconds?,
  is_spared: Bool,
  is_to_be_spared: Bool,
) -> Wait {
  var wait = Wait { ticks, planned: if is_to_be_spared { :spare } else { :park } }
  if wait.has_reached_limit(limit) {
    wait.state = if is_spared { :spared } else { :parked }
  }

  wait
}
