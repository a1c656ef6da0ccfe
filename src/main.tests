// These tests run the real main on a simulated network, disk and clock. They use the numbers in
// README.md, and none of the server's own encoding.
import server/scenarios { checkpoint, power_loss, send_sigterm, start, write_bytes }

with scenarios

type Reply = done | values(List<Int>) | exception(u8) | silence

fn with_server(scenario: fn()) {
  scenarios.run(main, settings: ["--listen", "127.0.0.1:8090"], scenario)
}

fn words(values: [Int]) -> List<u8> {
  var bytes = List<u8>()
  for value in values { bytes.put_be16(u16(value)) }

  bytes
}

// Sends a request on the named connection, which stays open.
fn call(client: Str, function: u8, fields: [u8]) -> Reply {
  request = concat([words([7, 0, fields.size + 2]), [1, function], fields])
  reply = write_bytes(client, request, 10s).bytes()
  if reply.is_empty() { return :silence }
  if reply[7] == function + 0x80 { return :exception(reply[8]) }
  match function {
    3 => :values(reply[9..].chunks(2).map(pair => Int(pair[0]) * 256 + pair[1]))
    else => :done
  }
}

fn holding(client: Str, first: Int, count: Int) -> Reply { call(client, 3, words([first, count])) }

fn write(client: Str, first: Int, values: [Int]) -> Reply {
  call(client, 16, concat([words([first, values.size]), [u8(2 * values.size)], words(values)]))
}

test "clients share the order form, which survives a power failure" {
  with_server(() => {
    expect holding("a", 0, 3) == :values([0, 0, 150])
    expect write("a", 0, [0, 0, 150]) == :done
    expect write("a", 0, [200, 800]) == :done
    expect call("b", 6, words([2, 100])) == :done

    power_loss()
    start([])
    expect holding("c", 0, 3) == :values([200, 800, 100])
  })
}

test "a write that's refused partway changes nothing" {
  with_server(() => {
    expect write("a", 0, [200, 3_001]) == :exception(3)
    expect write("a", 0, [200, 800, 100, 0, 0]) == :exception(2)
    expect holding("a", 0, 3) == :values([0, 0, 150])
  })
}

test "an unknown function or address gets an exception" {
  with_server(() => {
    expect call("a", 8, words([0, 0])) == :exception(1)
    expect holding("a", 65_535, 2) == :exception(2)
  })
}

test "frames may be split or joined, and each reply names its transaction and unit" {
  with_server(() => {
    requests = words([0x1234, 0, 6, 0xFF03, 2, 1, 0x1235, 0, 6, 0x0006, 1, 900])
    expect write_bytes("a", requests[..9], 1s).bytes().is_empty()
    expect write_bytes("a", requests[9..], 1s).bytes()
      == concat([[0x12, 0x34, 0, 0, 0, 5, 0xFF, 3, 2, 0, 150], requests[12..]])
  })
}

test "a bad header closes the connection, and what follows it isn't run" {
  with_server(() => {
    reply = write_bytes("stranger", words([1, 9, 6, 0x0106, 1, 900, 2, 0, 6, 0x0106, 1, 900]), 1s)
    expect reply.bytes().is_empty() and reply.is_closed()
    expect holding("a", 1, 1) == :values([0])
  })
}

test "a shutdown doesn't wait for an idle client" {
  with_server(() => {
    expect write("a", 0, [200]) == :done
    since = checkpoint()
    send_sigterm()
    expect since.exit_codes() == [0]
    expect checkpoint().at - since.at < 1000
  })
}
