// Keeps the furnace's time in step with real time.
import tasks
import server/rules
import ./chamber { SafeCelsius }
import ./state { database, LastSave, State }
import ./units { Speed, tick_seconds }

const beat = 200ms

// Readings that are further behind than this would mislead the plant.
const max_lag = 5s

// A running furnace goes by the monotonic clock, so that setting the date can't spoil a load.
pub type Pace { speed: Speed, started: MonotonicTime, first_tick: Size }

fn ticks_in(real_time: Duration, speed: Speed) -> Size {
  require real_time >= 0s

  // These are the whole ticks of 10 furnace seconds.
  claim result * 10_000 <= real_time.ms() * speed < (result + 1) * 10_000

  real_time.ms() * speed / (1_000 * tick_seconds)
}

fn Pace.tick_at(self, time: MonotonicTime) -> Size {
  @first_tick + ticks_in(max(time - @started, 0s), @speed)
}

// Treats the time since the last save as a power cut, and starts the furnace's clock.
pub fn power_on(speed: Speed, safe_celsius: SafeCelsius) -> Pace {
  first_tick = database.change(rules.no_caller(), (state, tx) => {
    // If the date was set back, there's no telling how long the power was off.
    ticks_off = state.last_save.map(last => ticks_in(max(tx.now - last.at, 0s), last.speed))
    state.controller.power_on(ticks_off else 0, safe_celsius)
    state.last_save = LastSave { at: tx.now, speed }
    state.controller.ticks
  })

  Pace { speed, started: Clock.monotonic(), first_tick }
}

pub fn Pace.catch_up(self, edit state: State, now: Moment) {
  due = @tick_at(Clock.monotonic()) - state.controller.ticks
  if due <= 0 { return }
  state.controller.advance(due)
  state.last_save = LastSave { at: now, speed: @speed }
}

pub fn Pace.is_stale(self, state: State) -> Bool {
  state.controller.ticks < @tick_at(Clock.monotonic() - max_lag)
}

// Runs until the server stops. Ticks that can't be saved are made up once the disk works again.
pub fn Pace.keep_time(self) {
  var is_failing = false
  while tasks.sleep(beat) is :woke {
    if database.state().controller.ticks >= @tick_at(Clock.monotonic()) { continue }
    database.change(rules.no_caller(), (state, tx) => @catch_up(edit state, tx.now)) catch e {
      if not is_failing and not tasks.is_canceled() { Log.line("can't save the furnace: {e}") }
      is_failing = true
      continue
    }

    is_failing = false
  }
}
