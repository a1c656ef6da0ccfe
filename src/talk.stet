// Handles one connection. A write is confirmed only once it's on disk, and all that one reply shows
// comes from the same moment.
import error
import net
import server/listener
import server/rules
import server/saved_state
import ./controls
import ./modbus { Exception }
import ./pace { Pace }
import ./readings
import ./state { database, State }

pub const options: listener.Options = listener.Options {
  files_per_connection: 0,
  idle_timeout: 10m,
  request_read_timeout: 30s,
  shutdown_timeout: 4s,
}

pub fn handle_connection(edit connection: listener.Connection, pace: Pace) {
  loop {
    connection.mark_idle()  // A shutdown doesn't wait for a connection that is between requests.

    // After a bad header there's no way to find the next frame, so the connection is closed.
    header = modbus.parse_header(connection.read_exact(modbus.header_size)) else return
    body = connection.read_exact(header.body_size)
    function = body[0]
    reply = respond(pace, function, body[1..]) catch exception {
      modbus.exception_reply(function, exception)
    }

    connection.send(modbus.frame(header.transaction, header.unit, reply))
    connection.flush()  // Otherwise it would wait for any writes that have arrived behind it.
  }
}

// Modbus has no message for the end of a connection.
pub fn send_goodbye(_socket: net.Conn, _reason: listener.EndReason) {}

fn respond(pace: Pace, function: u8, fields: [u8]) -> List<u8> {
  // A write is only confirmed once the store has saved it.
  claim before modbus.write_reply(_, _) { save returned _ }

  match modbus.parse_request(function, fields) {
    :read(request) => {
      state = database.state()
      if pace.is_stale(state) { fail Exception.server_device_failure }
      read_reply(state, function, request)
    }
    :write(request) => {
      save(pace, request)
      modbus.write_reply(function, fields)
    }
  }
}

fn read_reply(state: State, function: u8, request: modbus.Read) -> List<u8> {
  controller = state.controller
  match request {
    :coils(span) => modbus.bits_reply(function, collect(span, at => controls.coil(state, at)))
    :discrete_inputs(span) => {
      modbus.bits_reply(function, collect(span, at => readings.discrete_input(controller, at)))
    }
    :input_registers(span) => {
      modbus.registers_reply(function, collect(span, at => readings.input_register(controller, at)))
    }
    :holding_registers(span) => {
      modbus.registers_reply(function, collect(span, at => controls.holding_register(state, at)))
    }
  }
}

// Returns the value at each address, and fails if any of them has none.
fn collect<T: Plain>(span: modbus.Span, value_at: fn(Size) -> T?) -> List<T> {
  var values = List<T>()
  for address in Int(span.first)..Int(span.first) + span.count {
    values.push(value_at(address) else fail Exception.illegal_data_address)
  }

  values
}

fn save(pace: Pace, write: modbus.Write) {
  claim if succeeds { saved_state.Database.change returned _ }

  database.change(rules.no_caller(), (state, tx) => {
    pace.catch_up(edit state, tx.now)  // The write mustn't affect time that has already passed.
    controls.apply(edit state, write)
  }) catch error.Error(failure) {
    Log.line("can't save a write: {failure}")
    fail Exception.server_device_failure
  }
}
