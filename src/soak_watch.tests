// A plain model of a soak: what a plant could work out from the chamber's temperature, with no help
// from the load's own count or record.
import ./furnace { Furnace }

// ## What's drawn around a soak at 850 degrees

// A quench temperature whose band has 850 degrees well inside it.
pub type TenthsInBand = Int where 8_460 <= it <= 8_540

// One whose band usually has it, and may just miss it.
pub type TenthsAroundBand = Int where 8_440 <= it <= 8_560

// One whose band more often misses it, and may not even touch the first band.
pub type TenthsBeyondBand = Int where 8_380 <= it <= 8_620

pub type ShortSoak = Int where 600 <= it <= 1_200

// A few ticks, which may or may not take the chamber out of a band.
pub type Blip = Int where 0 <= it <= 12

// ## The model

pub type SoakWatch {
  pub readonly temperatures: List<Int> = [],  // as each tick began
  pub readonly ticks_since_soak_began: Size = 0,
}

pub fn SoakWatch.new() -> SoakWatch { SoakWatch {} }

// Takes the furnace as it was before one tick and after it.
pub fn SoakWatch.see_tick(edit self, before: Furnace, after: Furnace) {
  @temperatures.push(before.chamber.temperature)
  begins = before.load?.ticks_to_cooling == 0
    and is_in_band(before, before.chamber.temperature)
    and is_in_band(before, after.chamber.temperature)
  if begins or @ticks_since_soak_began > 0 { @ticks_since_soak_began += 1 }

  // A soak is over once the chamber is outside every band.
  if not 825_000 <= after.chamber.temperature <= 905_000 { @ticks_since_soak_began = 0 }
}

// This counts back to when the chamber was last outside the band that's now ordered.
pub fn SoakWatch.soaked_ticks(self, furnace: Furnace) -> Size {
  if not is_in_band(furnace, furnace.chamber.temperature) { return 0 }
  var soaked = 0
  for temperature in reverse @temperatures.last_items(min(@ticks_since_soak_began, 720)) {
    if not is_in_band(furnace, temperature) { break }
    soaked += 1
  }

  soaked
}

fn is_in_band(furnace: Furnace, temperature: Int) -> Bool {
  tenths = furnace.load?.order.quench_tenths else return false
  (temperature - 100 * tenths).abs() <= 5_000
}
