// What the plant asks for.

// In thousandths of a percent by weight. This covers the grades that are case hardened.
pub type StartingCarbon = Int where 50 <= it <= 300

// In micrometres. The deepest is half of the steel that's tracked.
pub type WantedDepth = Int where 200 <= it <= 3_000

// How much deeper than wanted the skin may be, in micrometres.
pub type Allowance = Int where 10 <= it <= 1_000

// The next load's order, which the plant may fill in one register at a time.
pub data OrderForm {
  starting_carbon: StartingCarbon? = none,
  depth: WantedDepth? = none,
  allowance: Allowance = 150,
}
