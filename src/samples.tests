// The orders and starting points that the tests share.
import ./controller { Controller }
import ./order { Order }
import ./units { tick_seconds }

pub const gears = Order { starting_carbon: 200, depth: 1_000, allowance: 150 }
pub const shallow_gears = Order { ..gears, depth: 600 }
pub const soaked_gears = Order { ..gears, quench_tenths: 8_500 }

// A second soak would make these too deep.
pub const thin_gears = Order { ..soaked_gears, depth: 600, allowance: 50, soak_seconds: 7_200 }

pub fn ticks_in(time: Duration) -> Size { time.seconds() / tick_seconds }

pub fn started(order: Order) -> Controller {
  var controller = Controller()
  controller.start(order)
  controller
}

pub fn running_for(time: Duration, order: Order) -> Controller {
  var controller = started(order)
  controller.advance(ticks_in(time))
  controller
}
