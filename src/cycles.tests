// Whole cycles as the plant reads them, with exact timing. Times are the cycle's.
import ./controller { Controller }
import ./faults { Faults }
import ./order { Amendment, Order }
import ./readings { input_register }
import ./samples { gears, running_for, soaked_gears, started, thin_gears, ticks_in }

// ## Reading and running a cycle

fn Controller.input(self, address: Size) -> Int {
  Int(input_register(self, address) else panic("no such register"))
}

fn Controller.inputs(self, first: Size, count: Size) -> List<Int> {
  List.filled_by(count, offset => @input(first + offset))
}

fn Controller.time(self, address: Size) -> Duration {
  Duration.from_seconds(@input(address) * 65_536 + @input(address + 1))
}

fn Controller.now(self) -> Duration { @time(4) }

fn Controller.expected_finish(self) -> Duration { @now() + @time(2) }

fn Controller.run_for(edit self, time: Duration) { @advance(ticks_in(time)) }

fn Controller.run_until(edit self, time: Duration) { @run_for(time - @now()) }

fn Controller.profile(self) -> List<Int> { @inputs(100, 120) }

// Runs until a phase shows, and returns those that showed on the way.
fn Controller.run_to_phase(edit self, last: Int) -> List<Int> {
  var phases: List<Int> = [@input(0)]
  while @input(0) != last {
    expect @input(0) != 7
    @advance(1)
    phases.push(@input(0))
  }

  phases.dedup()
  phases
}

// Runs to the finish, checks that it came when it was expected, and returns the phases on the way.
fn Controller.finish(edit self) -> List<Int> {
  expected = @expected_finish()
  phases = @run_to_phase(7)
  expect @now() == expected
  phases
}

fn is_about(time: Duration, expected: Duration) -> Bool { expected - 5m <= time <= expected + 5m }

fn Controller.has_depth_of_about(self, expected: Int) -> Bool { (@input(8) - expected).abs() <= 10 }

// ## With no soak

test "an order with the first values isn't cooled or soaked" {
  var controller = started(gears)
  expect controller.inputs(21, 6) == [0, 1_800, 0, 0, 0, 0]
  expect controller.finish() == [1, 2, 3, 6, 7]
  expect controller.now() == 30_120s
}

test "a load with no wait limit stays at heat, and goes too deep" {
  var controller = started(gears)
  controller.run_until(7.5h)
  controller.set_faults(Faults { agitator: true })
  controller.run_until(31.5h)
  expect controller.input(0) == 5 and controller.input(16) == 9_250

  controller.set_faults(Faults {})
  _ = controller.finish()
  expect controller.has_depth_of_about(1_939) and controller.input(1) == 2
}

test "a load that's too deep and then has its quench spoiled is reported as spoiled" {
  var controller = started(Order { ..gears, depth: 600, allowance: 10 })
  controller.set_faults(Faults { oil_level: true })
  controller.run_until(20_000s)
  controller.set_faults(Faults {})
  _ = controller.run_to_phase(6)
  expect controller.has_depth_of_about(695) and controller.input(1) == 2

  controller.set_faults(Faults { agitator: true })
  expect controller.finish() == [6, 7] and is_about(controller.now(), 20_910s)
  expect controller.input(1) == 3
}

// ## Cooling and soaking

test "the countdowns to cooling and through the soak are exact, and the gas never stops" {
  var controller = started(soaked_gears)
  finish = controller.expected_finish()
  cooling = controller.time(25)
  expect is_about(cooling, 27_690s) and is_about(finish, 31_560s)

  expect controller.run_to_phase(2) == [1, 2]
  while controller.input(0) != 9 {
    expect controller.now() + controller.time(25) == cooling
    expect controller.input(24) == 1_800 and controller.input(19) > 0
    controller.advance(1)
  }

  expect controller.now() == cooling and controller.time(25) == 0s
  expect controller.run_to_phase(10) == [9, 10]
  soak = controller.now()
  expect (soak - cooling).seconds() / 60 == 19 and 8_545 <= controller.input(16) <= 8_550

  var temperature = 0
  while controller.input(0) == 10 {
    expect controller.input(24) == max(soak + 1_800s - controller.now(), 0s).seconds()
    expect controller.input(19) > 0
    temperature = controller.input(16)
    controller.advance(1)
  }

  expect temperature == 8_500 and controller.finish() == [6, 7] and controller.now() == finish
  expect 1_000 <= controller.input(8) <= 1_005
  expect controller.input(12) == 0 and controller.input(1) == 1
}

fn with_soak_left(seconds: Int) -> Controller {
  var controller = started(soaked_gears)
  while controller.input(24) > seconds { controller.advance(1) }

  controller
}

fn after_losing_heat_late_in_the_soak(time: Duration) -> Controller {
  var controller = with_soak_left(600)
  controller.set_faults(Faults { heater: true })
  controller.run_for(time)
  expect controller.input(0) == 4
  controller.set_faults(Faults {})
  controller
}

test "a soak goes on through a loss of heat that leaves it within 5 degrees" {
  var controller = after_losing_heat_late_in_the_soak(60s)
  expect controller.input(16) > 8_450 and controller.input(20) > 0 and controller.input(24) == 540
  expect controller.finish() == [4, 6, 7] and is_about(controller.now(), 31_560s)
  expect controller.input(12) == 1 and controller.input(1) == 1
}

test "a soak starts again after a longer loss of heat" {
  var controller = after_losing_heat_late_in_the_soak(600s)
  expect controller.input(16) / 10 == 816 and controller.input(24) == 1_800
  expect controller.finish() == [4, 10, 6, 7] and is_about(controller.now(), 33_650s)
  expect controller.has_depth_of_about(1_019)
  expect controller.input(12) == 1 and controller.input(1) == 1
}

test "a skin that its soak makes too deep says so at once, and still gets the whole soak" {
  var controller = started(Order {
    starting_carbon: 300,
    depth: 200,
    allowance: 10,
    quench_tenths: 9_000,
    soak_seconds: 7_200,
  })

  expect controller.input(1) == 2
  expect controller.run_to_phase(10) == [1, 3, 10]
  soak = controller.now()
  expect controller.run_to_phase(6) == [10, 6] and controller.now() == soak + 7_210s
  expect controller.finish() == [6, 7] and controller.input(1) == 2
}

test "waiting for oil doesn't show until the soak is complete" {
  var controller = started(Order { ..soaked_gears, starting_carbon: 300, depth: 200 })
  _ = controller.run_to_phase(10)
  controller.set_faults(Faults { oil_level: true })
  controller.run_for(1_790s)
  expect controller.input(0) == 10 and controller.input(8) > 200 and controller.input(9) > 700

  controller.run_for(10s)
  expect controller.input(0) == 5
}

test "an aborted load shows no soak or cooling to come" {
  var controller = started(soaked_gears)
  controller.abort()
  expect controller.inputs(21, 6) == [8_500, 1_800, 0, 0, 0, 0]
}

// ## Parking

// The load has just been held up, and has a wait limit of 600 s.
fn Controller.expect_to_park_after_phase(edit self, phase: Int) {
  expect @input(0) == phase
  @run_for(590s)
  expect @input(0) == phase
  @run_for(10s)
  expect @input(0) == 11 and @input(19) == 0
}

test "a load that waits for the oil parks, and is saved" {
  var controller = started(Order { ..gears, wait_seconds: 600 })
  controller.run_until(7.5h)
  controller.set_faults(Faults { agitator: true })
  expect controller.run_to_phase(5) == [3, 5]
  controller.expect_to_park_after_phase(5)
  expect controller.input(20) == 900

  controller.run_until(10h)
  profile = controller.profile()
  while controller.now() < 31.5h {
    expect controller.input(0) == 11 and controller.input(16) == 7_000
    expect controller.profile() == profile and controller.input(19) == 0
    controller.run_for(30m)
  }

  controller.set_faults(Faults {})
  expect controller.input(0) == 1
  _ = controller.finish()
  expect controller.has_depth_of_about(1_046)
  expect controller.input(12) == 0 and controller.input(1) == 1
}

test "a load that waits for the gas parks, and then goes back to 925 degrees" {
  var controller = started(Order { ..soaked_gears, wait_seconds: 600 })
  controller.run_until(6h)
  controller.set_faults(Faults { gas_supply: true })
  controller.expect_to_park_after_phase(4)
  controller.run_until(18h)
  expect controller.input(0) == 11 and controller.has_depth_of_about(835)

  finish = controller.expected_finish()
  controller.set_faults(Faults {})
  expect controller.run_to_phase(2) == [1, 2] and controller.input(16) == 7_610
  expect controller.run_to_phase(9) == [2, 3, 9] and controller.input(16) == 9_250
  expect controller.finish() == [9, 10, 6, 7]
  expect controller.now() == finish and is_about(finish, 74_920s)
  expect 1_000 <= controller.input(8) <= 1_005
  expect controller.input(12) == 1 and controller.input(1) == 1
}

test "a load that parks after its soak gets the whole soak again" {
  set_time_limit(120s)
  var controller = started(Order { ..soaked_gears, depth: 600, allowance: 100, wait_seconds: 600 })
  controller.run_until(4h)
  controller.set_faults(Faults { oil_level: true })
  expect controller.run_to_phase(11).last_items(3) == [10, 5, 11]
  controller.run_until(52h)
  expect controller.has_depth_of_about(625) and controller.input(24) == 1_800

  controller.set_faults(Faults {})
  _ = controller.run_to_phase(10)
  soak = controller.now()
  controller.run_for(1_800s)
  expect controller.input(0) == 10 and controller.input(16) == 8_500
  expect controller.finish() == [10, 6, 7] and controller.now() == soak + 1_810s + 900s
  expect controller.has_depth_of_about(656) and controller.input(1) == 1
}

test "a load that parked before its soak stays parked as it cools through the band" {
  var controller = started(Order { ..thin_gears, wait_seconds: 60 })
  _ = controller.run_to_phase(9)
  controller.set_faults(Faults { gas_supply: true })
  expect controller.run_to_phase(11) == [4, 11]
  while controller.input(16) > 8_400 {
    controller.run_for(60s)
    expect controller.input(0) == 11
  }
}

// ## Waiting past the limit

test "a load doesn't park late in its soak if that would scrap it, and a repair saves it" {
  (wait_seconds, faults, from, to, finish, depth) = each(
    (600, Faults { oil_level: true }, 21_000s, 21_900s, 22_820s, 613),
    (60, Faults { gas_supply: true }, 20_520s, 20_700s, 22_020s, 600),
  )

  var controller = running_for(from, Order { ..thin_gears, wait_seconds })
  controller.set_faults(faults)
  while controller.now() < to {
    controller.advance(1)
    expect controller.input(0) != 11
  }

  controller.set_faults(Faults {})
  expect not controller.finish().has(11) and is_about(controller.now(), finish)
  expect depth <= controller.input(8) <= depth + 5 and controller.input(1) == 1
}

test "in a long fault, a soaked load parks once it's too deep, or at its limit if it has room" {
  (allowance, parks_at, depth, outlook) = each((50, 24_640s, 736, 2), (150, 21_710s, 711, 1))
  var controller = running_for(21_000s, Order { ..thin_gears, allowance, wait_seconds: 600 })
  controller.set_faults(Faults { oil_level: true })
  var in_one_step = copy controller
  expect controller.run_to_phase(11) == [10, 5, 11] and is_about(controller.now(), parks_at)
  expect allowance == 150 or controller.input(8) == 651
  expect controller.inputs(19, 2) == [0, 900]

  controller.run_until(10h)
  in_one_step.run_until(10h)
  expect in_one_step == controller

  controller.set_faults(Faults {})
  _ = controller.finish()
  expect is_about(controller.now(), 45_560s)
  expect controller.has_depth_of_about(depth) and controller.input(1) == outlook
}

// Its limit ran out about five minutes ago.
fn waiting_past_its_limit() -> Controller {
  var controller = running_for(21_000s, Order { ..thin_gears, wait_seconds: 600 })
  controller.set_faults(Faults { oil_level: true })
  controller.run_until(22_000s)
  expect controller.inputs(0, 2) == [5, 1] and controller.input(19) > 0
  controller
}

test "a load that's waiting past its limit parks as soon as it loses its soak" {
  var controller = waiting_past_its_limit()
  controller.set_faults(Faults { oil_level: true, heater: true })
  while controller.input(24) == 0 {
    expect controller.input(0) == 4
    controller.advance(1)
  }

  expect controller.input(0) == 11
}

test "it waits on through a short power cut, but not through one that may have broken its soak" {
  (ticks_off, phase): (Size?, Int) = each((0, 5), (3, 5), (60, 11), (none, 11))
  var controller = waiting_past_its_limit()
  controller.power_on(ticks_off, 760)
  expect controller.input(0) == phase
}

// ## Amending an order

const unchanged = Amendment {
  depth: 1_000,
  allowance: 150,
  quench_tenths: 8_500,
  soak_seconds: 1_800,
}

test "a load that's amended to be deeper carries on, with no purge, and ends as then expected" {
  var controller = running_for(5h, soaked_gears)
  profile = controller.profile()
  controller.amend(Amendment { ..unchanged, depth: 1_200 })
  expect controller.input(14) == 1_200
  expect controller.profile() == profile and controller.now() == 5h

  finish = controller.expected_finish()
  while controller.input(0) != 6 {
    expect controller.input(19) > 0 and controller.input(20) == 0
    expect controller.expected_finish() == finish
    controller.advance(1)
  }

  expect controller.finish() == [6, 7] and controller.now() == finish and is_about(finish, 39_680s)
  expect 1_200 <= controller.input(8) <= 1_205
  expect controller.input(12) == 0 and controller.input(1) == 1
}

test "a load that's already past its amended depth is judged by its amended allowance" {
  (allowance, outlook) = each((100, 2), (300, 1))
  var controller = running_for(6h, soaked_gears)
  expect controller.has_depth_of_about(775)
  controller.amend(Amendment { ..unchanged, depth: 700, allowance })
  expect controller.input(1) == outlook
  expect controller.finish() == [9, 10, 6, 7] and is_about(controller.now(), 25_470s)
  expect controller.has_depth_of_about(824) and controller.input(1) == outlook
}

test "a load soaks at its amended quench temperature" {
  var controller = running_for(5h, soaked_gears)
  controller.amend(Amendment { ..unchanged, quench_tenths: 8_300 })
  expect controller.input(21) == 8_300
  _ = controller.run_to_phase(10)
  controller.run_for(600s)
  expect controller.input(16) == 8_300
  expect controller.finish() == [10, 6, 7] and is_about(controller.now(), 31_940s)
}

test "an amendment can take the cooling and the soak away" {
  var controller = running_for(5h, soaked_gears)
  controller.amend(Amendment { ..unchanged, quench_tenths: none })
  expect controller.inputs(21, 6) == [0, 1_800, 0, 0, 0, 0]
  expect controller.finish() == [2, 3, 6, 7] and is_about(controller.now(), 30_120s)
}

test "an amendment can add the cooling and the soak" {
  var controller = running_for(5h, gears)
  controller.amend(unchanged)
  expect controller.finish() == [2, 3, 9, 10, 6, 7] and is_about(controller.now(), 31_560s)
}

test "an interrupted load can be amended, and that isn't another interruption" {
  var controller = running_for(5h, soaked_gears)
  controller.set_faults(each(Faults { heater: true }, Faults { gas_supply: true }))
  controller.run_for(300s)
  controller.amend(Amendment { ..unchanged, depth: 1_200 })
  expect controller.input(0) == 4 and controller.input(12) == 1 and controller.input(20) == 600

  finish = controller.expected_finish()
  controller.set_faults(Faults {})
  expect controller.finish() == [4, 2, 3, 9, 10, 6, 7] and controller.now() == finish
  expect controller.input(8) == 1_200 and controller.input(12) == 1
}

// ## Amending a soak's time

test "time that has been soaked counts toward a longer soak" {
  var controller = with_soak_left(600)
  controller.amend(Amendment { ..unchanged, soak_seconds: 3_600 })
  expect controller.input(22) == 3_600 and controller.input(24) == 2_400
  expect controller.finish() == [10, 6, 7] and is_about(controller.now(), 33_360s)
  expect controller.has_depth_of_about(1_018) and controller.input(1) == 1
}

test "time that has been soaked counts toward a shorter soak, even though the depth is to come" {
  (left_before, soak_seconds, left) = each((600, 600, 0), (900, 900, 0), (1_500, 1_500, 1_200))
  var controller = with_soak_left(left_before)
  finish = controller.expected_finish()
  controller.set_faults(each(Faults {}, Faults { oil_level: true }))
  controller.amend(Amendment { ..unchanged, soak_seconds })
  expect controller.input(24) == left

  // A fault that lasts makes the furnace plan again.
  controller.run_for(10s)
  controller.set_faults(Faults {})
  expect controller.input(24) == max(left - 10, 0)
  expect controller.finish() == [10, 6, 7] and controller.now() == finish
}

test "a load whose soak is shortened goes back toward 925 degrees if that's quicker" {
  var controller =
    running_for(27_780s, Order { ..gears, quench_tenths: 8_300, soak_seconds: 7_200 })
  expect controller.input(0) == 10
  controller.amend(Amendment { ..unchanged, quench_tenths: 8_300, soak_seconds: 600 })
  expect controller.input(24) == 600 and controller.time(25) > 0s

  _ = controller.run_to_phase(9)
  expect controller.input(16) == 9_250
  expect controller.run_to_phase(10) == [9, 10] and controller.input(24) == 600
  expect controller.finish() == [10, 6, 7] and is_about(controller.now(), 32_250s)
  expect 1_000 <= controller.input(8) <= 1_005 and controller.input(1) == 1
}

test "a shorter soak is done again if the depth is further off than that takes" {
  (first_seconds, left, soak_seconds) = each((1_800, 1_500, 600), (7_200, 6_000, 1_800))
  var controller = started(Order { ..soaked_gears, soak_seconds: first_seconds })
  while controller.input(24) > left { controller.advance(1) }
  finish = controller.expected_finish()
  controller.amend(Amendment { ..unchanged, soak_seconds })
  expect controller.input(24) == soak_seconds and controller.time(25) > 0s
  expect controller.finish().last_items(4) == [9, 10, 6, 7] and controller.now() < finish
}

test "a whole soak stays whole however its time is amended, if it has been that long in the band" {
  var controller = with_soak_left(600)
  controller.set_faults(Faults { oil_level: true })
  controller.run_for(1h)
  for soak_seconds in [3_600, 600, 1_800, 4_800] {
    controller.amend(Amendment { ..unchanged, soak_seconds })
    expect controller.input(0) == 5 and controller.input(24) == 0
  }

  controller.amend(Amendment { ..unchanged, soak_seconds: 7_200 })
  expect controller.input(0) == 10 and controller.input(24) == 2_400
}

test "time in the band beyond the soak time counts toward a longer soak" {
  var controller = running_for(4h, soaked_gears)
  controller.set_faults(Faults { oil_level: true })
  controller.run_until(10h)
  controller.amend(Amendment { ..unchanged, soak_seconds: 3_600 })
  expect controller.input(24) == 0 and controller.input(0) == 5

  controller.set_faults(Faults {})
  expect controller.finish().last_items(2) == [6, 7] and is_about(controller.now(), 36_910s)
  expect controller.has_depth_of_about(1_050) and controller.input(1) == 1
}

test "a soaking load that's amended to be much deeper goes back to 925 degrees, and soaks again" {
  var controller = with_soak_left(600)
  controller.amend(Amendment { ..unchanged, depth: 1_500 })
  expect controller.input(24) == 1_800
  expect controller.run_to_phase(9) == [2, 3, 9] and controller.input(16) == 9_250
  expect controller.finish() == [9, 10, 6, 7]
  expect controller.input(8) == 1_500 and controller.input(1) == 1
}

// ## Amending a soak's temperature

test "even a whole soak starts again at a quench temperature that the load isn't near" {
  (quench_tenths, phase) = each((8_300, 9), (8_449, 9), (8_551, 3), (9_000, 3))
  var controller = with_soak_left(600)
  controller.set_faults(Faults { oil_level: true })
  controller.run_for(1h)
  controller.amend(Amendment { ..unchanged, quench_tenths })
  controller.set_faults(Faults {})
  expect controller.input(24) == 1_800 and controller.run_to_phase(10) == [phase, 10]

  soak = controller.now()
  expect controller.finish() == [10, 6, 7] and controller.now() == soak + 1_810s + 900s
}

test "soaked time counts at a nearby quench temperature, from when it was within 5 degrees of it" {
  // The load took 90 s to cool from 855 to 850 degrees.
  (quench_tenths, left) = each((8_550, 600), (8_501, 600), (8_480, 640), (8_450, 690))
  var controller = with_soak_left(600)
  controller.amend(Amendment { ..unchanged, quench_tenths })
  expect controller.input(0) == 10 and controller.input(24) == left
  expect controller.finish() == [10, 6, 7] and controller.input(1) == 1
}

test "small amendments can't carry a soak to a temperature that it wasn't spent near" {
  var controller = with_soak_left(600)
  for quench_tenths in [8_540, 8_580] {
    controller.amend(Amendment { ..unchanged, quench_tenths })
    controller.run_for(100s)
  }

  // It has been at 853 degrees or more since 30 s after the first of them.
  expect controller.input(0) == 10 and controller.input(24) == 1_800 - 170
}

// ## Slips that are put back

const thin_again = Amendment { ..unchanged, depth: 600, allowance: 50, soak_seconds: 7_200 }

// Returns the load once the slip has been put back, and the soak time that was left before it.
fn after_slip(slip: Amendment, time: Duration) -> (Controller, Int) {
  var controller = running_for(20_520s, thin_gears)
  left = controller.input(24)
  controller.amend(slip)
  controller.run_for(time)
  controller.amend(thin_again)
  (controller, left)
}

test "a slip that's put back before the chamber leaves the band costs nothing" {
  (slip, time) = each(
    (Amendment { ..thin_again, quench_tenths: 8_600 }, 30s),
    (Amendment { ..thin_again, quench_tenths: 8_300 }, 30s),
    (Amendment { ..thin_again, quench_tenths: none }, 30s),
    (Amendment { ..thin_again, depth: 900 }, 30s),
    (Amendment { ..thin_again, soak_seconds: 720 }, 30s),
    (Amendment { ..thin_again, soak_seconds: 720 }, 300s),
  )

  (after, left) = after_slip(slip, time)
  var controller = copy after
  expect left == 570 and controller.input(24) == left - time.seconds()
  expect controller.finish() == [10, 6, 7] and is_about(controller.now(), 22_020s)
  expect 600 <= controller.input(8) <= 605 and controller.input(1) == 1
}

test "a slip that takes the chamber out of the band starts the soak again" {
  var controller = after_slip(Amendment { ..thin_again, quench_tenths: 8_600 }, 300s).0
  expect controller.input(16) == 8_600 and controller.input(24) == 7_200
  expect controller.finish() == [9, 10, 6, 7] and is_about(controller.now(), 29_020s)
  expect controller.has_depth_of_about(689) and controller.input(1) == 2
}

test "a soak that one amendment hides comes back with the next, if no tick comes between them" {
  var controller = started(Order { ..thin_gears, allowance: 300, soak_seconds: 600 })
  controller.set_faults(Faults { oil_level: true })
  controller.run_until(30_000s)
  for (quench_tenths, left) in [(8_540, 0), (8_560, 7_200), (8_500, 0)] {
    controller.amend(Amendment { ..thin_again, allowance: 300, quench_tenths })
    expect controller.input(24) == left
  }

  controller.set_faults(Faults {})
  _ = controller.finish()
  expect is_about(controller.now(), 30_910s)
  expect controller.has_depth_of_about(737) and controller.input(1) == 1
}

// ## Amending a load that's held up

test "an amendment that holds a load up starts its wait, and another doesn't start it again" {
  var controller = running_for(6h, Order { ..soaked_gears, wait_seconds: 600 })
  controller.set_faults(Faults { oil_level: true })
  controller.run_for(30m)
  for depth in [700, 600] {
    controller.amend(Amendment { ..unchanged, depth })
    controller.run_for(290s)
  }

  controller.run_for(10s)
  expect controller.input(0) == 9
  controller.run_for(10s)
  expect controller.input(0) == 11
}

test "a slip may park a load that's waiting past its limit, and putting it back saves the soak" {
  var controller = waiting_past_its_limit()
  controller.amend(
    each(
      Amendment { ..thin_again, allowance: 10 },
      Amendment { ..thin_again, allowance: 500 },
      Amendment { ..thin_again, quench_tenths: 8_600 },
      Amendment { ..thin_again, quench_tenths: none },
    )
  )

  expect controller.input(0) == 11 and controller.inputs(19, 2) == [0, 900]
  controller.run_for(30s)
  controller.amend(thin_again)
  controller.run_for(600s)
  expect controller.inputs(0, 2) == [5, 1] and controller.input(24) == 0

  controller.set_faults(Faults {})
  expect controller.finish().last_items(2) == [6, 7] and controller.input(1) == 1
}

test "a load that's waiting past its limit parks at once if an amendment takes its soak away" {
  var controller = running_for(20_000s, Order { ..thin_gears, wait_seconds: 60 })
  controller.set_faults(Faults { gas_supply: true })
  controller.run_until(20_300s)
  expect controller.input(0) == 4
  controller.amend(Amendment { ..thin_again, depth: 900 })
  expect controller.input(0) == 11 and controller.input(24) == 7_200

  controller.run_until(27_000s)
  controller.set_faults(Faults {})
  _ = controller.finish()
  expect is_about(controller.now(), 43_050s)
  expect 900 <= controller.input(8) <= 905 and controller.input(1) == 1
}

fn parked_for_low_oil() -> Controller {
  order = Order { ..soaked_gears, depth: 600, allowance: 100, wait_seconds: 600 }
  var controller = running_for(4h, order)
  controller.set_faults(Faults { oil_level: true })
  controller.run_until(30h)
  expect controller.input(0) == 11 and controller.has_depth_of_about(625)
  controller
}

test "a parked load resumes at once if it doesn't have its amended depth" {
  var controller = parked_for_low_oil()
  controller.amend(Amendment { ..unchanged, depth: 900, allowance: 100 })
  expect controller.input(0) == 1

  controller.run_until(31h)
  controller.set_faults(Faults {})
  expect controller.finish() == [2, 3, 9, 10, 6, 7] and is_about(controller.now(), 120_620s)
  expect 900 <= controller.input(8) <= 905
  expect controller.input(12) == 0 and controller.input(1) == 1
}

test "a parked load stays parked if it's still held up after an amendment" {
  (depth, gas_supply) = each((610, false), (900, true))
  var controller = parked_for_low_oil()
  profile = controller.profile()
  controller.set_faults(Faults { oil_level: true, gas_supply })
  controller.amend(Amendment { ..unchanged, depth })
  expect controller.input(0) == 11

  controller.run_for(1h)
  expect controller.input(0) == 11 and controller.profile() == profile
}
