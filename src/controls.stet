// The addresses that the plant may write. README.md lists them.
import ./modbus { Exception }
import ./order { Allowance, StartingCarbon, WantedDepth }
import ./state { State }

// A case's position is its address.
type HoldingRegister = starting_carbon | wanted_depth | allowance

pub fn holding_register(state: State, address: Int) -> u16? {
  match try HoldingRegister.all.get(address) {
    :starting_carbon => u16(state.form.starting_carbon else 0)
    :wanted_depth => u16(state.form.depth else 0)
    :allowance => u16(state.form.allowance)
  }
}

// If this fails, discard the state, since part of the write may have been done.
pub fn apply(edit state: State, write: modbus.Write) {
  match write {
    :registers(first, values) => {
      for offset, register in addressed(HoldingRegister.all, first, values.size) {
        write_register(edit state, register, values[offset])
      }
    }
  }
}

fn addressed<T>(all: [T], first: Size, count: Size) -> [T] {
  if first + count > all.size { fail Exception.illegal_data_address }
  all[first..first + count]
}

fn write_register(edit state: State, register: HoldingRegister, value: Int) {
  // A blank reads as 0, so accepting 0 lets a client write back the block that it read.
  match register {
    :starting_carbon if value == 0 => state.form.starting_carbon = none
    :starting_carbon => state.form.starting_carbon = valid(StartingCarbon.of(value))
    :wanted_depth if value == 0 => state.form.depth = none
    :wanted_depth => state.form.depth = valid(WantedDepth.of(value))
    :allowance => state.form.allowance = valid(Allowance.of(value))
  }
}

fn valid<T: Plain>(value: T?) -> T { value else fail Exception.illegal_data_value }
