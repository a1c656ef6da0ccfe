// What the plant asks for, and how a carbon profile is judged against it.
import ./carbon { millipercent, Profile }
import ./chamber { SafeCelsius }
import ./units { degree, Temperature, tick_seconds }

// In thousandths of a percent by weight. This covers the grades that are case hardened.
pub type StartingCarbon = Int where 50 <= it <= 300

// In micrometres. The deepest is half of the steel that's tracked.
pub type WantedDepth = Int where 200 <= it <= 3_000

// How much deeper than wanted the skin may be, in micrometres.
pub type Allowance = Int where 10 <= it <= 1_000

// The temperature to soak at and quench from, in tenths of a degree Celsius.
pub type QuenchTenths = Int where coolest_quench_tenths <= it <= hottest_quench_tenths
const coolest_quench_tenths = 8_300
const hottest_quench_tenths = 9_000

pub type SoakSeconds = Int where 600 <= it <= longest_soak_seconds
const longest_soak_seconds = 7_200
pub const longest_soak_ticks = longest_soak_seconds / tick_seconds
const default_soak_seconds = 1_800

// How long a load may be held up before it parks.
pub type WaitSeconds = Int where 60 <= it <= 36_000

// The next load's order, which the plant may fill in one register at a time.
pub data OrderForm {
  starting_carbon: StartingCarbon? = none,
  depth: WantedDepth? = none,
  allowance: Allowance = 150,
  quench_tenths: QuenchTenths? = none,
  soak_seconds: SoakSeconds = default_soak_seconds,
  wait_seconds: WaitSeconds? = none,
}

pub data Order {
  starting_carbon: StartingCarbon,
  depth: WantedDepth,
  allowance: Allowance,
  quench_tenths: QuenchTenths? = none,  // Without this, the load isn't cooled or soaked.
  soak_seconds: SoakSeconds = default_soak_seconds,
  wait_seconds: WaitSeconds? = none,  // Without this, it never parks.
}

// The parts of an order that can be changed while its load is being treated.
pub data Amendment {
  depth: WantedDepth,
  allowance: Allowance,
  quench_tenths: QuenchTenths?,
  soak_seconds: SoakSeconds,
}

// Returns none while the form has a blank.
pub fn OrderForm.order(self) -> Order? {
  Order {
    starting_carbon: try @starting_carbon,
    depth: try @depth,
    allowance: @allowance,
    quench_tenths: @quench_tenths,
    soak_seconds: @soak_seconds,
    wait_seconds: @wait_seconds,
  }
}

// Returns none while the wanted depth is blank.
pub fn OrderForm.amendment(self) -> Amendment? {
  Amendment {
    depth: try @depth,
    allowance: @allowance,
    quench_tenths: @quench_tenths,
    soak_seconds: @soak_seconds,
  }
}

pub fn Order.amended(self, amendment: Amendment) -> Order {
  Order {
    ..self,
    depth: amendment.depth,
    allowance: amendment.allowance,
    quench_tenths: amendment.quench_tenths,
    soak_seconds: amendment.soak_seconds,
  }
}

pub fn Order.quench_temperature(self) -> Temperature? { (try @quench_tenths) * (degree / 10) }

// How close to its quench temperature a load has to stay while it soaks.
const soak_tolerance = 5 * degree

pub fn Order.is_in_soak_band(self, temperature: Temperature) -> Bool {
  quench = @quench_temperature() else return false
  (temperature - quench).abs() <= soak_tolerance
}

pub fn is_in_any_soak_band(temperature: Temperature) -> Bool {
  coolest_quench_tenths * (degree / 10) - soak_tolerance
    <= temperature
    <= hottest_quench_tenths * (degree / 10) + soak_tolerance
}

pub fn Order.soak_ticks(self) -> Size {
  if @quench_tenths is none { 0 } else { @soak_seconds.ceil_div(tick_seconds) }
}

// Gas has to flow during a soak, so the quench temperature has to be above the safe one.
pub fn Order.allows_safe_temperature(self, celsius: SafeCelsius) -> Bool {
  quench = @quench_temperature() else return true
  quench > celsius * degree
}

// A leaner surface doesn't harden fully, and a richer one keeps soft austenite after the quench.
const leanest_surface = 700 * millipercent
const richest_surface = 900 * millipercent
pub const ideal_surface = 800 * millipercent

pub fn Order.has_depth(self, profile: Profile) -> Bool { profile.depth() >= @depth }

pub fn Order.has_enough_carbon(self, profile: Profile) -> Bool {
  profile.surface() >= leanest_surface and @has_depth(profile)
}

// A skin that's too deep is complete too, since more time wouldn't mend it.
pub fn Order.is_skin_complete(self, profile: Profile) -> Bool {
  @has_enough_carbon(profile) and profile.surface() <= richest_surface
}

pub fn Order.is_too_deep(self, profile: Profile) -> Bool { profile.depth() > @depth + @allowance }
