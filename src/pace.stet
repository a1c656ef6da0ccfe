// Keeps the furnace's time in step with real time.
import tasks
import server/rules
import ./chamber { SafeCelsius }
import ./state { database, LastSave, State }
import ./units { Speed, tick_seconds }

const beat = 200ms

// Readings that are further behind than this would mislead the plant.
const max_lag = 5s

// A running furnace goes by the monotonic clock, so that setting the date can't spoil a load.
// `started` is when its clock reached `first_tick`.
pub type Pace { speed: Speed, started: MonotonicTime, first_tick: Size }

// A span of the furnace's time, as whole ticks and the start of another.
const tick_ms = 1_000 * tick_seconds
type SpareMs = Int where 0 <= it < tick_ms
data FurnaceTime { ticks: Size = 0, spare_ms: SpareMs = 0 }

fn furnace_time(real_time: Duration, speed: Speed) -> FurnaceTime {
  require real_time >= 0s

  // A tick is 10 furnace seconds, and no time is left out.
  claim result.ticks * 10_000 + result.spare_ms == real_time.ms() * speed

  total_ms = real_time.ms() * speed
  FurnaceTime { ticks: total_ms / tick_ms, spare_ms: total_ms % tick_ms }
}

// The real time that the spare part takes at this speed.
fn FurnaceTime.since_tick(self, speed: Speed) -> Duration { Duration.from_ms(@spare_ms / speed) }

fn Pace.run_time_at(self, time: MonotonicTime) -> FurnaceTime {
  furnace_time(max(time - @started, 0s), @speed)
}

fn Pace.tick_at(self, time: MonotonicTime) -> Size { @first_tick + @run_time_at(time).ticks }

// Returns none if the date was set back. The power was off, but there's no telling for how long.
fn downtime(last: LastSave, now: Moment) -> FurnaceTime? {
  claim (result is none) == (now < last.at)

  // An outage of no ticks doesn't spoil a quench, so it has to be known to be that short.
  claim if result?.ticks == 0 {
    0s <= now - last.at and (now - last.at).ms() * last.speed < 10_000
  }

  if now < last.at { none } else { furnace_time(now - last.at, last.speed) }
}

// Treats the time since the last saved tick as a power cut, and starts the furnace's clock. That
// starts partway through a tick, so that short outages add up. The furnace keeps its safe
// temperature unless it's given a new one.
pub fn power_on(speed: Speed, new_safe_celsius: SafeCelsius?) -> Pace {
  database.change(rules.no_caller(), (state, tx) => {
    off = if state.last_save is some(last) { downtime(last, tx.now) } else { FurnaceTime {} }
    since_tick = off?.since_tick(speed) else 0s
    started = Clock.monotonic() - since_tick
    safe_celsius = new_safe_celsius else state.controller.furnace.chamber.safe_celsius
    state.controller.power_on(off?.ticks, safe_celsius)
    state.last_save = LastSave { at: tx.now - since_tick, speed }
    Pace { speed, started, first_tick: state.controller.ticks }
  })
}

pub fn Pace.catch_up(self, edit state: State, now: Moment) {
  run_time = @run_time_at(Clock.monotonic())
  due = @first_tick + run_time.ticks - state.controller.ticks
  if due <= 0 { return }
  state.controller.advance(due)
  state.last_save = LastSave { at: now - run_time.since_tick(@speed), speed: @speed }
}

pub fn Pace.is_stale(self, state: State) -> Bool {
  state.controller.ticks < @tick_at(Clock.monotonic() - max_lag)
}

// Runs until the server stops. Ticks that can't be saved are made up once the disk works again.
pub fn Pace.keep_time(self) {
  var is_failing = false
  while tasks.sleep(beat) is :woke {
    if database.state().controller.ticks >= @tick_at(Clock.monotonic()) { continue }
    database.change(rules.no_caller(), (state, tx) => @catch_up(edit state, tx.now)) catch e {
      if not is_failing and not tasks.is_canceled() { Log.line("can't save the furnace: {e}") }
      is_failing = true
      continue
    }

    is_failing = false
  }
}
