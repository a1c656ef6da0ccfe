// The addresses that the plant may write. README.md lists them.
import ./faults { Faults }
import ./furnace { WrongState }
import ./modbus { Exception }
import ./order { Allowance, StartingCarbon, WantedDepth }
import ./state { State }

// A case's position is its address.
type HoldingRegister = starting_carbon | wanted_depth | allowance | command
type Coil = heater | gas_supply | oil_heater | agitator | oil_level

// A case's position is its code.
type Command = nothing | start | abort | unload

pub fn coil(state: State, address: Size) -> Bool? {
  fault_for(state.controller.furnace.faults, try Coil.all.get(address))
}

fn fault_for(faults: Faults, which: Coil) -> edit Bool {
  match which {
    :heater => faults.heater
    :gas_supply => faults.gas_supply
    :oil_heater => faults.oil_heater
    :agitator => faults.agitator
    :oil_level => faults.oil_level
  }
}

pub fn holding_register(state: State, address: Size) -> u16? {
  match try HoldingRegister.all.get(address) {
    :starting_carbon => u16(state.form.starting_carbon else 0)
    :wanted_depth => u16(state.form.depth else 0)
    :allowance => u16(state.form.allowance)
    :command => 0
  }
}

// If this fails, discard the state, since part of the write may have been done.
pub fn apply(edit state: State, write: modbus.Write) {
  match write {
    :coils(first, values) => {
      var faults = copy state.controller.furnace.faults
      for offset, which in addressed(Coil.all, first, values.size) {
        fault_for(edit faults, which) = values[offset]
      }

      state.controller.set_faults(faults)
    }
    :registers(first, values) => {
      for offset, register in addressed(HoldingRegister.all, first, values.size) {
        write_register(edit state, register, values[offset])
      }
    }
  }
}

fn addressed<T>(all: [T], first: Size, count: Size) -> [T] {
  if first + count > all.size { fail Exception.illegal_data_address }
  all[first..first + count]
}

fn write_register(edit state: State, register: HoldingRegister, value: Int) {
  // A blank reads as 0, so accepting 0 lets a client write back the block that it read.
  match register {
    :starting_carbon if value == 0 => state.form.starting_carbon = none
    :starting_carbon => state.form.starting_carbon = valid(StartingCarbon.of(value))
    :wanted_depth if value == 0 => state.form.depth = none
    :wanted_depth => state.form.depth = valid(WantedDepth.of(value))
    :allowance => state.form.allowance = valid(Allowance.of(value))
    :command => run(edit state, valid(Command.all.get(value))) catch WrongState(_) {
      fail Exception.illegal_function  // This is the standard's answer for the wrong state.
    }
  }
}

fn run(edit state: State, command: Command) {
  match command {
    :nothing => {}
    :start => state.controller.start(valid(state.form.order()))
    :abort => state.controller.abort()
    :unload => state.controller.unload()
  }
}

fn valid<T: Plain>(value: T?) -> T { value else fail Exception.illegal_data_value }
