// The addresses that the plant may write. README.md lists them.
import ./carbon { millipercent }
import ./faults { Faults }
import ./furnace { TooCoolForGas, WrongState }
import ./modbus { Exception }
import ./order {
  Allowance, OrderForm, QuenchTenths, SoakSeconds, StartingCarbon, WaitSeconds, WantedDepth,
}
import ./state { State }
import ./stated

// A case's position is its address.
type HoldingRegister =
  | starting_carbon
  | wanted_depth
  | allowance
  | command
  | quench_temperature
  | soak_time
  | wait_limit

type Coil = heater | gas_supply | oil_heater | agitator | oil_level

// A case's position is its code.
type Command = nothing | start | abort | unload | amend

// The coils as README.md lists them.
spec fn listed_coil(state: State, address: Int) -> Bool? {
  faults = state.controller.furnace.faults
  match address {
    0 => faults.heater
    1 => faults.gas_supply
    2 => faults.oil_heater
    3 => faults.agitator
    4 => faults.oil_level
    else => none
  }
}

pub fn coil(state: State, address: Size) -> Bool? {
  claim result == listed_coil(state, address)

  fault_for(state.controller.furnace.faults, try Coil.all.get(address))
}

fn fault_for(faults: Faults, which: Coil) -> edit Bool {
  match which {
    :heater => faults.heater
    :gas_supply => faults.gas_supply
    :oil_heater => faults.oil_heater
    :agitator => faults.agitator
    :oil_level => faults.oil_level
  }
}

// The holding registers as README.md lists them.
spec fn listed_register(state: State, address: Int) -> Int? {
  match address {
    0 => state.form.starting_carbon else 0
    1 => state.form.depth else 0
    2 => state.form.allowance
    3 => 0
    4 => state.form.quench_tenths else 0
    5 => state.form.soak_seconds
    6 => state.form.wait_seconds else 0
    else => none
  }
}

spec fn is_in_range(address: Int, value: Int) -> Bool {
  match address {
    0 => value == 0 or 50 <= value <= 300
    1 => value == 0 or 200 <= value <= 3_000
    2 => 10 <= value <= 1_000
    4 => value == 0 or 8_300 <= value <= 9_000
    5 => 600 <= value <= 7_200
    6 => value == 0 or 60 <= value <= 36_000
    else => false
  }
}

spec fn gives_command(write: modbus.Write, code: u16) -> Bool {
  write is :registers(first, values) and first <= 3 and values.get(3 - first) == code
}

pub fn holding_register(state: State, address: Size) -> u16? {
  claim if result is some(value) {
    listed_register(state, address) == Int(value)
  } else {
    address > 6
  }

  match try HoldingRegister.all.get(address) {
    :starting_carbon => u16(state.form.starting_carbon else 0)
    :wanted_depth => u16(state.form.depth else 0)
    :allowance => u16(state.form.allowance)
    :command => 0
    :quench_temperature => u16(state.form.quench_tenths else 0)
    :soak_time => u16(state.form.soak_seconds)
    :wait_limit => u16(state.form.wait_seconds else 0)
  }
}

// If this fails, discard the state, since part of the write may have been done.
pub fn apply(edit state: State, write: modbus.Write) {
  // A write to coils that exist is accepted. It sets those faults, and leaves the others alone.
  claim if write is :coils(first, values) { fails == (first + values.size > 5) }

  claim if succeeds and write is :coils(first, values) {
    every at in 0..5 {
      if first <= at < first + values.size {
        listed_coil(state, at) == values[at - first]
      } else {
        listed_coil(state, at) == listed_coil(old state, at)
      }
    }
  }

  // A write to the form alone is accepted if its values are in range, and doesn't touch the
  // furnace.
  claim if write is :registers(first, values)
      and (first + values.size <= 3 or (first > 3 and first + values.size <= 7)) {
    state.controller == old state.controller
      and succeeds == every offset, value in values { is_in_range(first + offset, value) }
  }

  // Nor does a write to the form that spans the command, and gives none.
  claim if gives_command(write, 0) { state.controller == old state.controller }

  // The form holds what was last written to it.
  claim if succeeds and write is :registers(first, values) {
    every at in 0..7 {
      if at != 3 and first <= at < first + values.size {
        listed_register(state, at) == Int(values[at - first])
      } else {
        listed_register(state, at) == listed_register(old state, at)
      }
    }
  }

  // A start loads fresh steel, with the order that's on the form once the rest has been written.
  claim if succeeds and gives_command(write, 1) {
    state.controller.furnace.load is some(load)
      and load.stage is :treating
      and load.order.starting_carbon == state.form.starting_carbon
      and load.order.depth == state.form.depth
      and load.order.allowance == state.form.allowance
      and load.order.quench_tenths == state.form.quench_tenths
      and load.order.soak_seconds == state.form.soak_seconds
      and load.order.wait_seconds == state.form.wait_seconds
      and load.profile.layers.all(carbon => carbon == load.order.starting_carbon * millipercent)
  }

  // Only command 4 changes the order of a load that has started, and no write changes its steel.
  claim if old state.controller.furnace.load is some(before)
      and state.controller.furnace.load is some(after) {
    after.profile == before.profile and (after.order == before.order or gives_command(write, 4))
  }

  // Command 4 takes four values from the form once the rest has been written, and keeps what was
  // done.
  claim if succeeds and gives_command(write, 4) {
    old state.controller.furnace.load is some(before)
      and before.stage is :treating
      and state.controller.furnace.load is some(after)
      and after.stage is :treating
      and after.order.depth == state.form.depth
      and after.order.allowance == state.form.allowance
      and after.order.quench_tenths == state.form.quench_tenths
      and after.order.soak_seconds == state.form.soak_seconds
      and after.order.starting_carbon == before.order.starting_carbon
      and after.order.wait_seconds == before.order.wait_seconds
      and after.elapsed_ticks == before.elapsed_ticks
      and after.interruptions == before.interruptions
      and (state.controller.furnace.chamber == old state.controller.furnace.chamber
        or ((old state).controller.furnace.is_waiting_past_limit()
          and stated.is_parked(state.controller.furnace.load)))
  }

  match write {
    :coils(first, values) => {
      var faults = copy state.controller.furnace.faults
      for offset, which in addressed(Coil.all, first, values.size) {
        fault_for(edit faults, which) = values[offset]
      }

      state.controller.set_faults(faults)
    }
    :registers(first, values) => {
      var command = Command.nothing
      for offset, register in addressed(HoldingRegister.all, first, values.size) {
        write_register(edit state.form, edit command, register, values[offset])
      }

      // This comes last, so that a command uses the values that follow it in its request.
      run(edit state, command) catch failure {
        fail match failure {
          WrongState(_) => Exception.illegal_function  // This is the standard's answer.
          TooCoolForGas(_) => Exception.illegal_data_value
          Exception(exception) => exception
        }
      }
    }
  }
}

fn addressed<T>(all: [T], first: Size, count: Size) -> [T] {
  if first + count > all.size { fail Exception.illegal_data_address }
  all[first..first + count]
}

fn write_register(
  edit form: OrderForm,
  edit command: Command,
  register: HoldingRegister,
  value: Int,
) {
  // A blank reads as 0, so accepting 0 lets a client write back the block that it read.
  match register {
    :starting_carbon if value == 0 => form.starting_carbon = none
    :starting_carbon => form.starting_carbon = valid(StartingCarbon.of(value))
    :wanted_depth if value == 0 => form.depth = none
    :wanted_depth => form.depth = valid(WantedDepth.of(value))
    :allowance => form.allowance = valid(Allowance.of(value))
    :command => command = valid(Command.all.get(value))
    :quench_temperature if value == 0 => form.quench_tenths = none
    :quench_temperature => form.quench_tenths = valid(QuenchTenths.of(value))
    :soak_time => form.soak_seconds = valid(SoakSeconds.of(value))
    :wait_limit if value == 0 => form.wait_seconds = none
    :wait_limit => form.wait_seconds = valid(WaitSeconds.of(value))
  }
}

fn run(edit state: State, command: Command) {
  match command {
    :nothing => {}
    :start => state.controller.start(valid(state.form.order()))
    :abort => state.controller.abort()
    :unload => state.controller.unload()
    :amend => state.controller.amend(valid(state.form.amendment()))
  }
}

fn valid<T: Plain>(value: T?) -> T { value else fail Exception.illegal_data_value }
