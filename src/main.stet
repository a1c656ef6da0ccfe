// A simulated gear hardening furnace, commanded over Modbus TCP. README.md lists its registers.
import cli
import net
import system
import tasks
import server/config
import server/listener
import server/saved_state
import ./chamber { SafeCelsius }
import ./furnace { TooCoolForGas }
import ./pace { Pace, power_on }
import ./state { database }
import ./talk
import ./units { Speed }

// Simulates a gear hardening furnace, which is commanded over Modbus TCP.
data Options is cli.Cli {
  listen: net.Address,             // where plant software connects
  data: cli.File?,                 // the folder to save in (data by default)
  safe_temperature: SafeCelsius?,  // gas only flows above this, in Celsius (as last run, or 760)
  speed: Speed = 1,                // furnace seconds for each real second
}

fn serve(address: net.Address, pace: Pace) {
  has_listened = listener.serve(
    address.host,
    address.port,
    talk.options,
    port => Console.line("listening on {address.line_with_port(port)}"),
    connection => talk.handle_connection(edit connection, pace),
    talk.send_goodbye,
    background: () => pace.keep_time(),
  )
  if not has_listened { tasks.quit(1) }
}

// The exit code is 2 for a bad option, 3 if the data is in use, 4 if it's damaged, and 1 for any
// other failure.
fn main() {
  system.private_file_modes()  // so that this machine's other users can't read what it saves
  options = cli.read<Options>("furnace")
  folder: Path = options.data?.path() else "data"
  with saved_state.Store = database.open_in(folder) {
    // This comes first, so that a start that can't listen leaves the saved furnace as it was.
    config.reserve_port(options.listen.host, options.listen.port)
    pace = power_on(options.speed, options.safe_temperature) catch TooCoolForGas(_) {
      fail cli.invalid(
        "furnace",
        "--safe-temperature must be below the quench temperature of the load that's being treated",
      )
    }

    database.upkeep().run(() => serve(options.listen, pace))
  }
}
