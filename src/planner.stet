// Works out the rest of a cycle by running copies of the furnace ahead, from the profile as it is
// now. Nobody knows how long a fault will last, so the copies have theirs repaired at once.
import ./carbon { Carbon, Depth }
import ./faults { Faults }
import ./furnace { Furnace }
import ./load { Load, Verdict }
import ./order { ideal_surface }
import ./units { ticks_per_hour }

// The slowest order takes under a week from cold, so only a bug could run a copy this far.
const horizon_ticks = 30 * 24 * ticks_per_hour

// How a cycle will end if nothing else goes wrong, or how it did end.
pub data Forecast { total_ticks: Size, depth: Depth, surface: Carbon, verdict: Verdict }

// Sets how much longer to enrich, and returns what will come of that, or none if there's no load.
pub fn plan(edit furnace: Furnace) -> Forecast? {
  if furnace.load is none { return none }
  if furnace.is_treating() { furnace.enrich_for(best_enrich_ticks(repaired(furnace))) }
  forecast(repaired(furnace))
}

fn repaired(take furnace: Furnace) -> Furnace {
  furnace.set_faults(Faults {})
  furnace
}

// Enriching is the quickest way to gain depth, but it leaves the surface too rich. The time to stop
// is when the surface will have fallen to its ideal just as the wanted depth is reached. A later
// stop always ends with a richer surface, so that time can be found by bisection.
fn best_enrich_ticks(furnace: Furnace) -> Size {
  // A shallow skin may be ready before its surface is ideal, and is then enriched to the end.
  most_needed = horizon_ticks - trial(furnace, horizon_ticks).enrich_ticks_left

  var low = 0, high = most_needed
  while low < high {
    middle = (low + high) / 2
    is_enough = trial(furnace, middle).profile.surface() >= ideal_surface
    if is_enough { high = middle } else { low = middle + 1 }
  }

  low
}

// Returns the load as it would be when it first has enough carbon.
fn trial(furnace: Furnace, enrich_ticks: Size) -> Load {
  var candidate = copy furnace
  candidate.enrich_for(enrich_ticks)
  run_until(candidate, load => load.order.has_enough_carbon(load.profile))
}

fn forecast(furnace: Furnace) -> Forecast {
  ended = run_until(furnace, load => not load.is_running())
  Forecast {
    total_ticks: ended.elapsed_ticks,
    depth: ended.profile.depth(),
    surface: ended.profile.surface(),
    verdict: ended.verdict() else panic("a load that isn't running has a verdict"),
  }
}

fn run_until(furnace: Furnace, is_done: fn(Load) -> Bool) -> Load {
  var ahead = copy furnace
  for _ in 0..horizon_ticks {
    load = ahead.load else panic("only a furnace with a load is planned")
    if is_done(load) { return load }
    ahead.tick()
  }

  panic("a furnace with no faults ends every cycle")
}
