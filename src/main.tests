// These tests run the real main on a simulated network, disk and clock. They use the numbers in
// README.md, and none of the server's own encoding.
import tasks
import server/scenarios {
  checkpoint, close, kill, move_clock, power_loss, run_command, send_sigterm, set_disk_fault, start,
  start_command, wait, write_bytes,
}
import ./soak_watch { TenthsInBand }

with scenarios

// ## Starting the server, and talking to it

// Each second is ten minutes in the furnace.
fn with_server(scenario: fn()) {
  scenarios.run(
    main,
    settings: ["--listen", "127.0.0.1:8090", "--speed", "600", "--safe-temperature", "800"],
    scenario,
  )
}

fn start_at(speed: Int, safe_celsius: Int = 800) {
  start([
    "--listen",
    "127.0.0.1:8090",
    "--speed",
    "{speed}",
    "--safe-temperature",
    "{safe_celsius}",
  ])
}

fn start_without_safe_temperature() { start(["--listen", "127.0.0.1:8090", "--speed", "600"]) }

type Reply = done | values(List<Int>) | exception(u8) | silence

fn words(values: [Int]) -> List<u8> {
  var bytes = List<u8>()
  for value in values { bytes.put_be16(u16(value)) }

  bytes
}

// Sends a request on the named connection, which stays open.
fn call(client: Str, function: u8, fields: [u8]) -> Reply {
  request = concat([words([7, 0, fields.size + 2]), [1, function], fields])
  reply = write_bytes(client, request, 10s).bytes()
  if reply.is_empty() { return :silence }
  if reply[7] == function + 0x80 { return :exception(reply[8]) }
  match function {
    1 | 2 => :values(reply[9..].map(byte => Int(byte)))
    3 | 4 => :values(reply[9..].chunks(2).map(pair => Int(pair[0]) * 256 + pair[1]))
    else => :done
  }
}

fn holding(client: Str, first: Int, count: Int) -> Reply { call(client, 3, words([first, count])) }

fn write(client: Str, first: Int, values: [Int]) -> Reply {
  call(client, 16, concat([words([first, values.size]), [u8(2 * values.size)], words(values)]))
}

fn inputs(client: Str, first: Int, count: Int) -> List<Int> {
  :values(values) = call(client, 4, words([first, count])) else panic("the read failed")
  values
}

fn input(client: Str, address: Int) -> Int { inputs(client, address, 1)[0] }

fn status_bits(client: Str) -> Reply { call(client, 2, words([0, 5])) }

fn set_coil(client: Str, address: Int, is_on: Bool) -> Reply {
  call(client, 5, words([address, if is_on { 0xFF00 } else { 0 }]))
}

// The length of the whole cycle in seconds, as it's now expected.
fn expected_total(client: Str) -> Int {
  times = inputs(client, 2, 4)
  (times[0] + times[2]) * 65_536 + times[1] + times[3]
}

fn order_of_load(client: Str) -> List<Int> { inputs(client, 13, 3) + inputs(client, 21, 3) }

// Starts a load, and waits until it has been enriching for over an hour.
fn start_enriching(client: Str) {
  expect write(client, 0, [200, 600, 150, 1]) == :done
  wait(20s)
  expect input(client, 0) == 2
}

// Starts a load, and returns within two minutes of its reaching the oil.
fn start_quenching(client: Str) {
  start_enriching(client)
  while input(client, 0) != 6 {}
}

// Each step of a scene takes a little time too, so this checks that the cycle has run for
// `seconds` more, and for less than `margin` beyond that.
fn expect_time_passes(seconds: Int, margin: Int, step: fn()) {
  before = input("timer", 5)
  close("timer")
  step()
  expect seconds <= input("timer", 5) - before < seconds + margin
}

// ## Requests and connections

test "an unknown function or address gets an exception" {
  with_server(() => {
    expect call("a", 8, words([0, 0])) == :exception(1)
    expect holding("a", 65_535, 2) == :exception(2)
    for function in [1, 2] {
      expect call("a", u8(function), words([0, 6])) == :exception(2)
    }

    for address in [27, 99, 220] { expect call("a", 4, words([address, 1])) == :exception(2) }
    expect set_coil("a", 5, true) == :exception(2)
  })
}

test "frames may be split or joined, and each reply names its transaction and unit" {
  with_server(() => {
    requests = words([0x1234, 0, 6, 0xFF03, 2, 1, 0x1235, 0, 6, 0x0006, 1, 900])
    expect write_bytes("a", requests[..9], 1s).bytes().is_empty()
    expect write_bytes("a", requests[9..], 1s).bytes()
      == concat([[0x12, 0x34, 0, 0, 0, 5, 0xFF, 3, 2, 0, 150], requests[12..]])
  })
}

test "a reply doesn't wait for the writes that were sent after its request" {
  with_server(() => {
    start_at(1)
    set_disk_fault(:slow(1s))
    writes = [0, 1, 2, 3, 4].flat_map(at => words([at, 0, 6, 0x0106, 0, 200 + at]))
    expect write_bytes("a", writes, 3s).bytes().starts_with(writes[..12])
  })
}

test "a bad header closes the connection, and what follows it isn't run" {
  with_server(() => {
    reply = write_bytes("stranger", words([1, 9, 6, 0x0106, 1, 900, 2, 0, 6, 0x0106, 1, 900]), 1s)
    expect reply.bytes().is_empty() and reply.is_closed()
    expect holding("a", 1, 1) == :values([0])
  })
}

test "a connection is closed after ten idle minutes" {
  with_server(() => {
    start_at(1)
    expect write("a", 0, [200]) == :done
    expect not write_bytes("a", [], 595s).is_closed()
    expect write_bytes("a", [], 10s).is_closed()
  })
}

test "a shutdown doesn't wait for an idle client" {
  with_server(() => {
    expect write("a", 0, [200]) == :done
    since = checkpoint()
    send_sigterm()
    expect since.exit_codes() == [0]
    expect checkpoint().at - since.at < 1000
  })
}

// ## The form and the commands

test "clients share the order form, which survives a power failure" {
  with_server(() => {
    expect holding("a", 0, 3) == :values([0, 0, 150])
    expect write("a", 0, [0, 0, 150]) == :done
    expect write("a", 0, [200, 800]) == :done
    expect call("b", 6, words([2, 100])) == :done

    power_loss()
    start([])
    expect holding("c", 0, 3) == :values([200, 800, 100])
  })
}

test "a write that's refused partway changes nothing" {
  with_server(() => {
    expect write("a", 0, [200, 3_001]) == :exception(3)
    expect write("a", 0, [200, 800, 100, 0, 0, 600, 0, 0]) == :exception(2)
    expect holding("a", 0, 3) == :values([0, 0, 150])
  })
}

test "one write gives an order and starts it, and the registers show the load" {
  with_server(() => {
    expect inputs("a", 0, 21) == List.filled(16, 0) + [200, 8_000, 600, 0, 0]
    expect write("a", 0, [180, 1_000, 100, 1]) == :done
    expect inputs("a", 0, 2) == [1, 1]
    expect inputs("a", 8, 8) == [0, 180, 1_000, 800, 0, 180, 1_000, 100]
    expect inputs("a", 100, 120) == List.filled(120, 180)
    expect status_bits("a") == :values([0b10001])

    // The form is for the next load, and doesn't change this one's order.
    expect write("a", 0, [250, 500]) == :done
    expect inputs("a", 13, 2) == [180, 1_000]
  })
}

test "a start uses the values that follow the command in its request" {
  with_server(() => {
    expect holding("a", 4, 3) == :values([0, 1_800, 0])
    expect inputs("a", 21, 6) == List.filled(6, 0)
    expect write("a", 0, [200, 1_000, 150, 1, 8_500, 605, 61]) == :done
    expect holding("a", 0, 7) == :values([200, 1_000, 150, 0, 8_500, 605, 61])

    expect write("a", 4, [0, 7_200, 0]) == :done
    expect inputs("a", 21, 3) == [8_500, 605, 61]
  })
}

test "a quench temperature, a soak time and a wait limit each have their range" {
  (address, low, high) = each((4, 8_300, 9_000), (5, 600, 7_200), (6, 60, 36_000))
  with_server(() => {
    for value in [low, high] { expect write("a", address, [value]) == :done }
    for value in [low - 1, high + 1] { expect write("a", address, [value]) == :exception(3) }
    expect holding("a", address, 1) == :values([high])
    expect write("a", address, [0]) == if address == 5 { :exception(3) } else { :done }
  })
}

test "a command needs a whole order and the right state" {
  with_server(() => {
    for command in [1, 4, 5] { expect write("a", 3, [command]) == :exception(3) }
    for command in [2, 3] { expect write("a", 3, [command]) == :exception(1) }
    expect write("a", 0, [200, 1_000, 150, 1]) == :done
    expect write("a", 3, [3]) == :exception(1)

    expect write("a", 3, [2]) == :done
    expect inputs("a", 0, 4) == [8, 4, 0, 0]
    expect write("a", 3, [3]) == :done
    expect inputs("a", 0, 16) == List.filled(16, 0)
  })
}

test "when clients start loads at once, one succeeds, and the load has its order" {
  with_server(() => {
    replies = simulate(only: [], () => {
      tasks.map_index(3, i => write("client-{i}", 0, [200 + i, 300 + i, 150, 1]))
    })

    winner = replies.find(:done) else panic("nobody started a load")
    expect replies.count(reply => reply == :exception(1)) == 2
    expect inputs("a", 13, 2) == [200 + winner, 300 + winner]
    expect holding("a", 0, 2) == :values([200 + winner, 300 + winner])
  })
}

// ## A whole cycle

test "a cycle goes through its phases, and ends when it was expected to" {
  with_server(() => {
    expect write("a", 0, [200, 600, 150, 1]) == :done
    total = expected_total("a")
    var phases = List<Int>()
    while phases.last() != 7 {
      status = inputs("a", 0, 21)
      expect status[19] == 0 or status[16] > 8_000
      phases.push(status[0])
      wait(500ms)
    }

    phases.dedup()
    expect phases == [1, 2, 3, 6, 7]
    expect inputs("a", 1, 5) == [1, 0, 0, 0, total]
    expect input("a", 8) == 600

    profile = inputs("a", 100, 120)
    expect profile.reversed().is_sorted() and profile[11] > 400 and profile[12] < 400
  })
}

test "a load with a quench temperature cools and soaks, and ends when it was expected to" {
  with_server(() => {
    expect write("a", 0, [200, 1_000, 150, 1, 8_500, 1_800, 0]) == :done
    expect inputs("a", 21, 4) == [8_500, 1_800, 0, 1_800]
    total = expected_total("a")
    var phases = List<Int>()
    while phases.last() != 7 {
      phases.push(input("a", 0))
      wait(500ms)
    }

    phases.dedup()
    expect phases == [1, 2, 3, 9, 10, 6, 7]
    expect inputs("a", 1, 5) == [1, 0, 0, 0, total]
    expect inputs("a", 21, 6) == [8_500, 1_800, 0, 0, 0, 0]
  })
}

// Checks that a register counts down in step with the cycle's time, and that `phase` ends with it.
fn expect_countdown(client: Str, address: Int, phase: Int) {
  var status = inputs(client, 0, 21)
  ends_at = status[5] + status[address]
  expect status[0] == phase
  while status[0] == phase {
    expect status[address] > 0 and status[5] + status[address] == ends_at
    status = inputs(client, 0, 21)
  }

  expect status[address] == 0 and status[5] >= ends_at
}

test "the enriching time that's left runs out when enriching stops" {
  with_server(() => {
    start_enriching("a")
    expect_countdown("a", 7, phase: 2)
  })
}

test "the purge time that's left runs out when the gas comes back" {
  with_server(() => {
    start_enriching("a")
    expect set_coil("a", 1, true) == :done
    expect set_coil("a", 1, false) == :done
    expect_countdown("a", 20, phase: 4)
    expect input("a", 19) == 1_150
  })
}

// ## Faults

test "coils set and clear faults" {
  with_server(() => {
    expect call("a", 15, [0, 1, 0, 3, 1, 0b101]) == :done
    expect call("a", 1, words([0, 5])) == :values([0b01010])
    expect call("a", 1, words([1, 3])) == :values([0b101])
    expect status_bits("a") == :values([0])
    expect set_coil("a", 3, false) == :done
    expect call("a", 1, words([0, 5])) == :values([0b00010])
    expect status_bits("a") == :values([0b10000])
  })
}

test "each coil stages the fault that it's listed for" {
  // These are the phase, and whether the chamber is at heat, the oil is warm and the oil is ready.
  (address, expected) = each(
    (0, (4, false, true, true)),
    (1, (4, true, true, true)),
    (2, (2, true, false, true)),
    (3, (2, true, true, false)),
    (4, (2, true, true, false)),
  )
  with_server(() => {
    start_enriching("a")
    expect set_coil("a", address, true) == :done
    wait(5s)
    r = inputs("a", 0, 21)
    is_oil_ready = call("a", 2, words([4, 1])) == :values([1])
    expect (r[0], r[16] == 9_250, r[18] == 600, is_oil_ready) == expected
  })
}

test "losing heat starts a purge at once, and puts back the finish" {
  with_server(() => {
    start_enriching("a")
    undisturbed = expected_total("a")
    expect status_bits("a") == :values([0b11011])
    expect set_coil("a", 0, true) == :done
    expect status_bits("a") == :values([0b11101])
    expect input("a", 0) == 4 and input("a", 19) == 0 and input("a", 20) > 0

    wait(12s)
    expect set_coil("a", 0, false) == :done
    expect status_bits("a") == :values([0b10001])
    total = expected_total("a")
    expect total > undisturbed + 7_200

    wait(30s)
    expect inputs("a", 0, 6) == [7, 1, 0, 0, 0, total]
    expect input("a", 8) == 600 and input("a", 12) == 1
  })
}

test "a load waits for the oil, and the registers show when it can no longer meet its order" {
  with_server(() => {
    start_enriching("a")
    expect set_coil("a", 3, true) == :done
    wait(10s)
    expect inputs("a", 0, 2) == [5, 1]

    wait(20s)
    expect inputs("a", 0, 2) == [5, 2]
    expect status_bits("a") == :values([0b01010])
    expect set_coil("a", 3, false) == :done
    wait(2s)
    expect inputs("a", 0, 2) == [7, 2]
  })
}

test "no load is quenched while the plant reports still or low oil" {
  with_server(() => {
    address = each(3, 4)
    start_enriching("a")
    expect set_coil("a", address, true) == :done
    wait(10s)
    expect input("a", 0) == 5

    expect set_coil("a", address, false) == :done
    wait(3s)
    expect inputs("a", 0, 2) == [7, 1]
  })
}

test "a quench that the oil's faults spoil is reported as spoiled, from then on" {
  with_server(() => {
    address = each(3, 4)
    start_quenching("a")
    expect set_coil("a", address, true) == :done
    expect set_coil("a", address, false) == :done
    expect inputs("a", 0, 2) == [6, 3]

    wait(2s)
    expect inputs("a", 0, 2) == [7, 3]
    expect call("a", 2, words([0, 1])) == :values([0])
  })
}

// ## Options, and the safe temperature

test "by default it runs in real time with 760 degrees as safe, and each folder is its own furnace" {
  with_server(() => {
    expect write("a", 0, [200]) == :done
    start(["--listen", "127.0.0.1:8090", "--data", "other"])
    expect holding("b", 0, 1) == :values([0]) and input("b", 17) == 7_600
    expect write("b", 0, [250, 600, 150, 1]) == :done
    wait(65s)
    expect input("b", 5) == 60

    start(["--listen", "127.0.0.1:8090"])
    expect holding("c", 0, 1) == :values([200])
  })
}

test "a restart takes up a new safe temperature" {
  with_server(() => {
    expect write("before", 0, [200, 600, 150, 1]) == :done
    start_at(600, safe_celsius: 900)
    while input("after", 19) == 0 {}
    temperatures = inputs("after", 16, 2)
    expect 9_000 < temperatures[0] < 9_250 and temperatures[1] == 9_000
  })
}

test "a restart without the option keeps the safe temperature that the furnace last ran with" {
  with_server(() => {
    start_at(600, safe_celsius: 900)
    expect write("before", 0, [200, 1_000, 150, 1, 0, 1_800, 0]) == :done
    while input("before", 16) < 7_800 {}

    start_without_safe_temperature()
    expect input("after", 17) == 9_000
    while input("after", 19) == 0 {}
    expect input("after", 16) > 9_000

    start_at(600, safe_celsius: 800)
    start_without_safe_temperature()
    expect input("last", 17) == 8_000
  })
}

test "a safe temperature that's refused isn't kept, and amendments go by the one that is" {
  with_server(() => {
    start_at(1, safe_celsius: 840)
    expect write("before", 0, [200, 1_000, 150, 1, 8_500, 1_800, 0]) == :done
    send_sigterm()
    expect run_command("--listen 127.0.0.1:8090 --safe-temperature 850").exit_code == 2

    start_without_safe_temperature()
    expect input("after", 17) == 8_400
    expect write("after", 0, [200, 1_000, 150, 4, 8_400, 1_800, 0]) == :exception(3)
    expect write("after", 0, [200, 1_000, 150, 4, 8_401, 1_800, 0]) == :done
  })
}

data Restart { safe_celsius: SafeCelsius?, follows_crash: Bool }

test "however it's restarted, gas only flows above the safe temperature that was last given" (
  restarts: [Restart; 4],
) {
  set_time_limit(120s)
  with_server(() => {
    expect write("before", 0, [200, 3_000, 150, 1]) == :done
    wait(12s)
    var last_given = 800
    for step, restart in restarts {
      if restart.follows_crash { power_loss() } else { send_sigterm() }
      if restart.safe_celsius is some(celsius) {
        start_at(600, celsius)
        last_given = celsius
      } else {
        start_without_safe_temperature()
      }

      for _ in 0..4 {
        status = inputs("plant-{step}", 0, 20)
        expect status[17] == 10 * last_given
        expect status[19] == 0 or status[16] > 10 * last_given
        wait(500ms)
      }
    }
  })
}

test "a start is refused unless its quench temperature is above the safe temperature" {
  with_server(() => {
    start_at(1, safe_celsius: 850)
    before = inputs("a", 0, 27)
    expect write("a", 0, [200, 1_000, 150, 1, 8_500, 1_800, 0]) == :exception(3)
    expect inputs("a", 0, 27) == before
    expect holding("a", 0, 7) == :values([0, 0, 150, 0, 0, 1_800, 0])
    expect write("a", 0, [200, 1_000, 150, 1, 8_510, 1_800, 0]) == :done
  })
}

test "the server won't start with a safe temperature that would keep gas from a load's soak" {
  with_server(() => {
    start_at(1, safe_celsius: 850)
    expect write("a", 0, [200, 1_000, 150, 1, 8_510, 1_800, 0]) == :done
    expect_time_passes(100, 20, () => {
      send_sigterm()
      refused = run_command("--listen 127.0.0.1:8090 --speed 100000 --safe-temperature 851")
      expect refused.exit_code == 2 and refused.stdout.is_empty()
      expect refused.stderr.contains("below the quench temperature")
      wait(100s)
      start_at(1, safe_celsius: 850)
    })

    expect input("b", 12) == 1 and input("b", 21) == 8_510

    // Neither the form nor a load whose treatment is over stands in the way.
    expect write("b", 3, [2]) == :done
    start_at(1, safe_celsius: 851)
    expect input("c", 17) == 8_510
  })
}

// ## The clock, and downtime

test "downtime is a power cut, and the load still meets its order" {
  with_server(() => {
    start_enriching("before")
    depth = input("before", 8)
    if each(true, false) { power_loss() } else { send_sigterm() }
    wait(12s)
    start([])
    expect input("after", 16) < 8_000 and input("after", 19) == 0
    expect input("after", 8) > depth and input("after", 12) == 1

    wait(30s)
    expect inputs("after", 0, 2) == [7, 1] and input("after", 8) == 600
  })
}

test "downtime passes at the speed that the furnace last ran at" {
  with_server(() => {
    start_enriching("a")
    expect_time_passes(6_000, 300, () => {
      power_loss()
      wait(10s)
      start_at(1)
    })

    // This run is too short for a tick, so only its start can have saved its speed.
    expect_time_passes(100, 20, () => {
      power_loss()
      wait(100s)
      start_at(30)
    })

    expect_time_passes(1_200, 50, () => {
      wait(20s)
      power_loss()
      wait(20s)
      start_at(1)
    })
  })
}

// At these speeds a tick takes seconds, so a run or an outage can be shorter than one.
type SlowSpeed = Int where 1 <= it <= 5
type Millis = Int where 0 <= it <= 15_000
data Run { speed: SlowSpeed, up: Millis, down: Millis, ends_cleanly: Bool }

test "every second reaches the furnace once, however its time is cut up by restarts" (
  runs: [Run; 10],
) {
  set_time_limit(120s)
  with_server(() => {
    start_at(1)
    expect write("before", 0, [200, 600, 150, 1]) == :done
    var expected_ms = 0
    for run in runs {
      began = checkpoint().at
      start_at(run.speed)
      wait(Duration.from_ms(run.up))
      if run.ends_cleanly { send_sigterm() } else { power_loss() }
      wait(Duration.from_ms(run.down))
      expected_ms += (checkpoint().at - began) * run.speed
    }

    // The register moves by ticks of 10 s, and the other 2 s are for the scene's own steps.
    start_at(1)
    expect (input("after", 5) * 1_000 - expected_ms).abs() < 12_000
  })
}

test "downtime counts as one tick if the date was set back" {
  with_server(() => {
    start_enriching("a")
    expect_time_passes(10, 290, () => {
      power_loss()
      move_clock(-1h)
      wait(10s)
      start_at(1)
    })

    // The gas stopped, and the purge has run for that tick.
    expect inputs("timer", 19, 2) == [0, 890]
  })
}

test "a start that can't listen doesn't change the downtime's speed, or count as an interruption" {
  with_server(() => {
    start_at(1)
    expect write("a", 0, [200, 600, 150, 1]) == :done
    expect_time_passes(100, 20, () => {
      send_sigterm()
      other = start_command("--listen 127.0.0.1:8091 --data other")
      wait(1s)
      expect run_command("--listen 127.0.0.1:8091 --speed 100000").exit_code == 1
      other.signal(:term)
      wait(100s)
      start_at(1)
    })

    expect input("timer", 12) == 1
  })
}

test "setting the date doesn't move a running furnace" {
  with_server(() => {
    start_enriching("a")
    elapsed = input("a", 5)
    move_clock(each(-1h, 1h))
    wait(1s)
    expect 480 <= input("a", 5) - elapsed <= 840
  })
}

// ## Parking, and waiting past the limit

test "a parked load is still parked after a restart, with the same profile and order" {
  with_server(() => {
    expect write("before", 0, [200, 600, 100, 1, 8_500, 1_800, 600]) == :done
    wait(24s)
    expect set_coil("before", 4, true) == :done
    wait(30s)
    profile = inputs("before", 100, 120)
    expect input("before", 0) == 11 and input("before", 16) == 7_000

    if each(true, false) { power_loss() } else { send_sigterm() }
    wait(2s)
    start([])
    expect input("after", 0) == 11 and inputs("after", 100, 120) == profile
    expect inputs("after", 13, 3) == [200, 600, 100]
    expect inputs("after", 21, 4) == [8_500, 1_800, 600, 1_800]
    expect holding("after", 4, 3) == :values([8_500, 1_800, 600])

    expect set_coil("after", 4, false) == :done
    total = expected_total("after")
    wait(10s)
    expect inputs("after", 0, 6) == [7, 1, 0, 0, 0, total]
  })
}

const thin_order: List<Int> = [200, 600, 50, 1, 8_500, 7_200, 600]

// Each second is then ten in the furnace. This returns at 22,000 s, with the oil low since 21,000.
fn start_waiting_past_limit(client: Str) {
  start_at(10)
  expect write("starter", 0, thin_order) == :done
  wait(2_100s)
  expect set_coil(client, 4, true) == :done
  wait(100s)
  expect input(client, 0) == 5 and (input(client, 5) - 22_000).abs() <= 20
}

test "a load that's waiting past its limit can be aborted, and the next one starts afresh" {
  with_server(() => {
    start_waiting_past_limit("a")
    expect write("a", 3, [2]) == :done
    expect inputs("a", 0, 2) == [8, 4] and input("a", 20) == 900
    expect write("a", 3, [3]) == :exception(1)

    wait(90s)
    expect write("a", 3, [3]) == :done
    expect write("a", 0, thin_order) == :done
    expect inputs("a", 0, 2) == [1, 1] and input("a", 12) == 0 and input("a", 24) == 7_200
  })
}

test "a load that's waiting past its limit waits on through a quick restart, and meets its order" {
  with_server(() => {
    start_waiting_past_limit("before")
    kill()
    wait(1s)
    start([])
    expect input("after", 0) == 5 and input("after", 24) == 0
    expect input("after", 12) == 1 and input("after", 20) > 0

    while input("after", 5) < 23_400 {
      expect input("after", 0) == 5
      wait(2s)
    }

    expect set_coil("after", 4, false) == :done
    while input("after", 0) != 7 {
      expect input("after", 0) != 11
      wait(2s)
    }

    expect (input("after", 5) - 24_310).abs() <= 300
    expect (input("after", 8) - 635).abs() <= 10 and input("after", 1) == 1
  })
}

// ## Restarts during a soak or a quench

test "a soak goes on through a restart that's too short to cool it" {
  with_server(() => {
    expect write("before", 0, [200, 600, 100, 1, 8_500, 7_200, 0]) == :done
    while input("before", 24) > 3_600 {}
    start_at(1)
    left = input("during", 24)
    power_loss()
    wait(20s)
    start([])
    expect 3_000 < left - 30 <= input("after", 24) <= left - 20
  })
}

test "a soak starts again if the machine comes back with an earlier date" {
  with_server(() => {
    expect write("before", 0, [300, 400, 50, 1, 8_500, 1_800, 0]) == :done
    while input("before", 24) > 760 {}
    power_loss()
    wait(17s)
    move_clock(-1h)
    start_at(1)
    expect input("after", 24) == 1_800
    for tenths in [8_510, 8_500] {
      expect write("after", 0, [300, 400, 50, 4, tenths, 1_800, 0]) == :done
      expect input("after", 24) == 1_800
    }

    total = input("after", 5) + 2_710
    expect expected_total("after") == total
    start_at(600)
    wait(5s)
    expect inputs("last", 0, 6) == [7, 1, 0, 0, 0, total]
    expect (input("last", 8) - 438).abs() <= 10
  })
}

type SoakMillis = Int where 0 <= it <= 5_000
type MinutesBack = Int where 1 <= it <= 1_000_000

// The oil is low, so the outage can come after the whole soak too. A slip hides the soak meanwhile.
test "after an outage of unknown length, no amendment gets a load to the oil without a new soak" (
  soak_ms: SoakMillis,
  has_slipped: Bool,
  ends_cleanly: Bool,
  minutes_back: MinutesBack,
  tenths: [TenthsInBand; 2],
) {
  set_time_limit(120s)
  with_server(() => {
    expect write("before", 0, [300, 300, 50, 1, 8_500, 1_800, 0]) == :done
    while input("before", 0) != 10 { wait(500ms) }
    expect set_coil("before", 4, true) == :done
    wait(Duration.from_ms(soak_ms))
    start_at(1)
    if has_slipped { expect write("during", 3, [4, 0]) == :done }

    if ends_cleanly { send_sigterm() } else { power_loss() }
    wait(20s)
    move_clock(Duration.from_seconds(-60 * minutes_back))
    start_at(1)
    back_at = input("after", 5)
    for quench_tenths in tenths {
      expect write("after", 3, [4, quench_tenths]) == :done
      expect input("after", 24) == 1_800
    }

    expect set_coil("after", 4, false) == :done
    expect expected_total("after") > back_at + 1_800 + 900
  })
}

test "a restart during a quench spoils it" {
  with_server(() => {
    start_quenching("before")
    if each(true, false) { power_loss() } else { send_sigterm() }
    wait(each(100ms, 10s))
    start([])
    expect input("after", 1) == 3

    wait(2s)
    expect inputs("after", 0, 2) == [7, 3]
    expect call("after", 2, words([0, 1])) == :values([0])
  })
}

test "a power cut spoils a quench even if the machine comes back with an earlier date" {
  with_server(() => {
    start_quenching("before")
    power_loss()
    wait(10s)
    move_clock(-1h)
    start([])
    expect input("after", 1) == 3
  })
}

test "a minute without power spoils a quench, even if the server keeps coming back for a moment" {
  with_server(() => {
    start_enriching("a")
    expect set_coil("a", 3, true) == :done
    while input("a", 0) != 5 {}
    start_at(1)
    expect set_coil("b", 3, false) == :done
    wait(11s)
    expect inputs("b", 0, 2) == [6, 1]

    for _ in 0..10 {
      power_loss()
      wait(6s)
      start([])
    }

    expect inputs("c", 0, 2) == [6, 3]
  })
}

// ## When saving fails

test "while the disk is full, old readings aren't served, and afterward the time is made up" {
  with_server(() => {
    start_enriching("a")
    total = expected_total("a")
    set_disk_fault(:full)
    expect set_coil("a", 0, true) == :exception(4)
    wait(20s)
    expect status_bits("a") == :exception(4)

    set_disk_fault(:ok)
    wait(2s)
    expect inputs("a", 0, 6) == [7, 1, 0, 0, 0, total]
  })
}

test "readings are served until they're five seconds behind" {
  with_server(() => {
    set_disk_fault(:full)
    wait(4_500ms)
    expect input("a", 0) == 0
    wait(600ms)
    expect status_bits("a") == :exception(4)
  })
}

test "the server doesn't start if it can't save" {
  with_server(() => {
    send_sigterm()
    set_disk_fault(:full)
    ended = run_command("--listen 127.0.0.1:8090")
    expect ended.exit_code == 1 and ended.stdout.is_empty()
  })
}

test "a fault doesn't reach back into time that had passed before it was written" {
  with_server(() => {
    start_quenching("a")
    set_disk_fault(:full)
    wait(2s)
    set_disk_fault(:ok)
    expect set_coil("a", 3, true) == :done
    expect inputs("a", 0, 2) == [7, 1]
  })
}

fn try_to_start() -> Reply {
  reply = write("writer", 0, [200, 300, 150, 1])
  wait(300ms)
  reply
}

// A start that got no reply may still be on its way to the disk, and land between two reads. So the
// form is read between two reads of the order, and has to agree with one of them.
fn expect_start_is_whole(reply: Reply) {
  before = inputs("reader", 13, 2)
  form = holding("reader", 0, 2)
  after = inputs("reader", 13, 2)
  expect before == [200, 300] or (before == [0, 0] and reply != :done)
  expect after == before or after == [200, 300]
  expect form == :values(before) or form == :values(after)
}

test "whatever fails, a start happens whole or not at all, and a confirmed one is kept" {
  set_time_limit(120s)
  with_server(() => expect_start_is_whole(simulate(() => try_to_start())))
}

test "a start whose connection is reset during a slow save still lands whole" {
  with_server(() => {
    reply = simulate(
      replay: "random_fault(step, 1), random_fault(step, 2), random_fault(step, 7), order(4231845472), dice(252655)",
      () => try_to_start(),
    )
    expect reply == :silence
    expect_start_is_whole(reply)
    expect inputs("reader", 13, 2) == [200, 300]
  })
}

// ## Amendments

const first_order: List<Int> = [200, 1_000, 150, 1, 8_500, 1_800, 0]

test "the form only reaches a load with command 4, and the load then ends as expected" {
  with_server(() => {
    expect write("a", 0, first_order) == :done
    undisturbed = expected_total("a")
    wait(30s)
    expect write("a", 0, [200, 1_200, 150, 0, 8_500, 1_800, 0]) == :done
    expect input("a", 14) == 1_000 and expected_total("a") == undisturbed

    expect call("a", 6, words([3, 4])) == :done
    expect input("a", 14) == 1_200 and holding("a", 3, 1) == :values([0])
    expect inputs("a", 19, 2) == [1_150, 0]
    total = expected_total("a")
    expect (total - 39_680).abs() <= 300

    wait(40s)
    expect inputs("a", 0, 6) == [7, 1, 0, 0, 0, total]
    expect 1_200 <= input("a", 8) <= 1_205 and input("a", 12) == 0
  })
}

test "an amendment leaves the starting carbon and the wait limit, and survives a restart" {
  with_server(() => {
    expect write("a", 0, first_order) == :done
    wait(30s)
    expect write("a", 0, [0, 1_200, 150, 4, 8_500, 1_800, 600]) == :done
    expect order_of_load("a") == [200, 1_200, 150, 8_500, 1_800, 0]
    expect holding("a", 0, 7) == :values([0, 1_200, 150, 0, 8_500, 1_800, 600])

    if each(true, false) { power_loss() } else { send_sigterm() }
    start([])
    expect order_of_load("b") == [200, 1_200, 150, 8_500, 1_800, 0]
    expect holding("b", 0, 7) == :values([0, 1_200, 150, 0, 8_500, 1_800, 600])
  })
}

test "soaked time still counts at a nearby quench temperature after a restart" {
  with_server(() => {
    expect write("before", 0, [200, 600, 100, 1, 8_500, 7_200, 0]) == :done
    while input("before", 24) > 3_600 {}
    start_at(1)
    left = input("after", 24)
    expect write("after", 3, [4, 8_510]) == :done
    expect left <= 3_600 and inputs("after", 21, 4) == [8_510, 7_200, 0, left]
  })
}

// The furnace has to be slow enough that no tick falls between these steps.
fn expect_refusal(client: Str, values: [Int], exception: u8) {
  load = inputs(client, 0, 27) + inputs(client, 100, 120)
  form = holding(client, 0, 7)
  expect write(client, 0, values) == :exception(exception)
  expect inputs(client, 0, 27) + inputs(client, 100, 120) == load
  expect holding(client, 0, 7) == form
}

test "only a load that's being treated can be amended, and a blank depth is refused first" {
  phase = each(0, 6, 7, 8)
  with_server(() => {
    if phase != 0 { expect write("before", 0, first_order) == :done }
    if phase == 8 { expect write("before", 3, [2]) == :done }
    while input("before", 0) != phase { wait(500ms) }

    start_at(1, safe_celsius: 840)
    expect input("a", 0) == phase
    expect_refusal("a", [200, 1_200, 150, 4, 8_500, 1_800, 0], exception: 1)
    expect_refusal("a", [200, 1_200, 150, 4, 8_400, 1_800, 0], exception: 1)
    expect_refusal("a", [200, 0, 150, 4, 8_500, 1_800, 0], exception: 3)
  })
}

test "an amendment needs a wanted depth, and a quench temperature above the safe temperature" {
  with_server(() => {
    start_at(1, safe_celsius: 840)
    expect write("a", 0, first_order) == :done
    expect_refusal("a", [200, 0, 150, 4, 8_500, 1_800, 0], exception: 3)
    expect_refusal("a", [200, 1_200, 150, 5, 8_500, 1_800, 0], exception: 3)
    expect_refusal("a", [200, 1_200, 150, 4, 8_400, 1_800, 0], exception: 3)
    expect write("a", 0, [200, 1_200, 150, 4, 8_401, 1_800, 0]) == :done

    // A restart goes by the amended temperature too.
    send_sigterm()
    expect run_command("--listen 127.0.0.1:8090 --safe-temperature 841").exit_code == 2
  })
}

test "when clients amend a load at once, each succeeds, and the load has the whole of one" {
  with_server(() => {
    expect write("a", 0, [200, 600, 150, 1]) == :done
    replies = simulate(only: [], () => {
      tasks.map_index(3, i => {
        write("client-{i}", 0, [250, 300 + i, 100 + i, 4, 8_500 + i, 600 + i, 60])
      })
    })

    last = input("a", 14) - 300
    expect replies == [:done, :done, :done] and 0 <= last < 3
    expect order_of_load("a") == [200, 300 + last, 100 + last, 8_500 + last, 600 + last, 0]
    expect holding("a", 0, 7)
      == :values([250, 300 + last, 100 + last, 0, 8_500 + last, 600 + last, 60])
  })
}

// ## A plain model of the writes

type Address = Int where 0 <= it <= 7
type Value = blank | low | fine | high | hot
type Command = Int where 0 <= it <= 5

type Action =
  | fill_in(Address, Value)
  | order_and_command(Value, Value, Command)
  | command_and_rest(Command, Value, Value, Value)
  | command(Command)
  | coils(Address, Bool, Bool)
  | power_loss

// At speed 1 the chamber stays cold, so there's never a purge or a quench to wait for.
type Model {
  form: List<Int> = [0, 0, 150, 0, 0, 1_800, 0],
  order: List<Int> = List.filled(6, 0),
  is_aborted: Bool = false,
  coils: List<Bool> = List.filled(5, false),
}

table number(value: Value) -> Int {
  :blank => 0
  :low   => 50
  :fine  => 300
  :high  => 1_001
  :hot   => 8_500
}

fn Model.write(edit self, first: Int, values: [Int]) -> Reply {
  if first + values.size > 7 { return :exception(2) }
  var registers = copy @form
  for offset, value in values { registers[first + offset] = value }

  [carbon, depth, allowance, command, quench, soak, limit] = registers else panic("there are seven")
  if carbon != 0 and not 50 <= carbon <= 300 { return :exception(3) }
  if depth != 0 and not 200 <= depth <= 3_000 { return :exception(3) }
  if not 10 <= allowance <= 1_000 or command > 4 { return :exception(3) }
  if quench != 0 and not 8_300 <= quench <= 9_000 { return :exception(3) }
  if not 600 <= soak <= 7_200 { return :exception(3) }
  if limit != 0 and not 60 <= limit <= 36_000 { return :exception(3) }

  is_empty = @order[0] == 0
  match command {
    1 if carbon == 0 or depth == 0 => return :exception(3)
    1 if is_empty => @order = [carbon, depth, allowance, quench, soak, limit]
    2 if not is_empty and not @is_aborted => @is_aborted = true
    3 if @is_aborted => {
      @order = List.filled(6, 0)
      @is_aborted = false
    }
    4 if depth == 0 => return :exception(3)
    4 if not is_empty and not @is_aborted => {
      @order = [@order[0], depth, allowance, quench, soak, @order[5]]
    }
    0 => {}
    else => return :exception(1)
  }

  @form = [carbon, depth, allowance, 0, quench, soak, limit]
  :done
}

fn Model.set_coils(edit self, first: Int, values: [Bool]) -> Reply {
  if first + values.size > 5 { return :exception(2) }
  for offset, value in values { @coils[first + offset] = value }

  :done
}

fn packed(bits: [Bool]) -> Int {
  List.filled_by(bits.size, at => if bits[at] { 1 << at } else { 0 }).sum()
}

fn expect_write(client: Str, edit model: Model, first: Int, values: [Int]) {
  expect write(client, first, values) == model.write(first, values)
}

fn expect_server_follows_model(actions: [Action]) {
  with_server(() => {
    start_at(1)
    var model = Model {}
    for step, action in actions {
      writer = "writer-{step}"
      match action {
        :fill_in(address, value) => expect_write(writer, edit model, address, [number(value)])
        :order_and_command(depth, allowance, command) => {
          expect_write(writer, edit model, 0, [
            200 + step,
            number(depth),
            number(allowance),
            command,
          ])
        }
        :command_and_rest(command, quench, soak, limit) => {
          expect_write(writer, edit model, 3, [
            command,
            number(quench),
            number(soak),
            number(limit),
          ])
        }
        :command(command) => expect_write(writer, edit model, 3, [command])
        :coils(first, one, other) => {
          fields = concat([words([first, 2]), [1, u8(packed([one, other]))]])
          expect call(writer, 15, fields) == model.set_coils(first, [one, other])
        }
        :power_loss => {
          power_loss()
          start([])
        }
      }

      reader = "reader-{step}"
      expect holding(reader, 0, 7) == :values(model.form)
      expect call(reader, 1, words([0, 5])) == :values([packed(model.coils)])
      expect order_of_load(reader) == model.order
      expect (input(reader, 0) == 8) == model.is_aborted
    }
  })
}

test "confirmed writes outlast power failures, and refused ones change nothing" (
  actions: [Action; 12],
) {
  set_time_limit(120s)
  expect_server_follows_model(actions)
}

test "a start, a fault, an amendment, an abort and an unload each outlast a power failure" {
  actions: List<Action> = [
    :command_and_rest(0, :hot, :high, :fine),
    :order_and_command(:fine, :low, 1),
    :coils(3, true, true),
    :fill_in(1, :high),
    :command_and_rest(4, :blank, :high, :blank),
    :command(2),
    :command(3),
  ]
  expect_server_follows_model(actions.flat_map(action => [action, :power_loss]))
}
