// Time and temperature. The simulation's state is all integers, so a forecast and the real cycle
// take exactly the same steps.

// The simulation advances by ticks of this much furnace time.
pub const tick_seconds = 10
pub const ticks_per_minute = 60 / tick_seconds
pub const ticks_per_hour = 60 * ticks_per_minute

// How many seconds pass in the furnace for each real one.
pub type Speed = Int where 1 <= it <= 100_000

// Temperatures are in thousandths of a degree Celsius, so that rounding hardly speeds up cooling.
pub const degree = 1_000
pub const room_temperature = 20 * degree
pub const working_temperature = 925 * degree

pub type Temperature = Int where room_temperature <= it <= working_temperature

// One tick of Newton's law of cooling. The loss is rounded up, so that `floor` is reached.
pub fn cooled(temperature: Temperature, floor: Temperature, time_constant: Int) -> Temperature {
  require floor <= temperature and time_constant >= 1

  temperature - (temperature - floor).ceil_div(time_constant)
}
