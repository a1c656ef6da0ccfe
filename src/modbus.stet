// The Modbus TCP wire format. It knows nothing about the furnace.
must not panic

pub const header_size = 7

// These limits come from the Modbus application protocol, version 1.1b3.
const max_body_size = 253
const max_bits_read = 2_000
const max_coils_written = 1_968
const max_registers_read = 125
const max_registers_written = 123

pub table Exception     | code: u8 {
  illegal_function      | 1
  illegal_data_address  | 2
  illegal_data_value    | 3
  server_device_failure | 4
}

// A body is a function code and its data, which the standard calls a PDU.
pub type BodySize = Int where 1 <= it <= max_body_size
pub data Header { transaction: u16, unit: u8, body_size: BodySize }

// A run of addresses.
pub data Span { first: u16, count: u16 }

pub type Read =
  | coils(Span)
  | discrete_inputs(Span)
  | holding_registers(Span)
  | input_registers(Span)

pub type Write = coils(first: u16, values: List<Bool>) | registers(first: u16, values: List<u16>)
pub type Request = read(Read) | write(Write)

// Returns none if the bytes aren't a Modbus header.
pub fn parse_header(bytes: [u8]) -> Header? {
  protocol = try bytes.be16(2)
  if protocol != 0 { return none }

  // The length counts the unit's byte too.
  body_size = try BodySize.of(Int(try bytes.be16(4)) - 1)
  Header { transaction: try bytes.be16(0), unit: try bytes.get(6), body_size }
}

// The 16-bit number at this offset, with its high byte first.
spec fn word(bytes: [u8], at: Int) -> Int {
  256 * Int(bytes.get(at) else 0) + Int(bytes.get(at + 1) else 0)
}

spec fn is_well_formed(function: u8, fields: [u8]) -> Bool {
  count = word(fields, 2)
  has_byte_count = fields.size >= 5 and fields[4] == fields.size - 5
  match function {
    1 | 2 => fields.size == 4 and 1 <= count <= 2_000
    3 | 4 => fields.size == 4 and 1 <= count <= 125
    5 => fields.size == 4 and (count == 0 or count == 0xFF00)
    6 => fields.size == 4
    15 => has_byte_count and 1 <= count <= 1_968 and fields[4] == (count + 7) / 8
    16 => has_byte_count and 1 <= count <= 123 and fields[4] == 2 * count
    else => false
  }
}

spec fn is_sent_as(request: Request, function: u8, fields: [u8]) -> Bool {
  address = word(fields, 0)
  number = word(fields, 2)
  match request {
    :read(:coils(span)) => function == 1 and span.first == address and span.count == number
    :read(:discrete_inputs(span)) =>
      function == 2 and span.first == address and span.count == number
    :read(:holding_registers(span)) =>
      function == 3 and span.first == address and span.count == number
    :read(:input_registers(span)) =>
      function == 4 and span.first == address and span.count == number
    :write(:coils(first, values)) if function == 5 =>
      first == address and values == [number == 0xFF00]
    :write(:registers(first, values)) if function == 6 =>
      first == address and values.size == 1 and values[0] == number
    :write(:coils(first, values)) => function == 15
      and first == address
      and values.size == number
      and every at, value in values { value == has_bit(fields, 5, at) }
    :write(:registers(first, values)) => function == 16
      and first == address
      and values.size == number
      and every at, value in values { value == word(fields, 5 + 2 * at) }
  }
}

// Bits are packed from this offset on, with each byte's lowest bit first.
spec fn has_bit(bytes: [u8], offset: Int, bit: Size) -> Bool {
  (((bytes.get(offset + bit / 8) else 0) >> (bit % 8)) & 1) == 1
}

pub fn parse_request(function: u8, fields: [u8]) -> Request {
  claim succeeds == is_well_formed(function, fields)
  claim if succeeds { is_sent_as(result, function, fields) }

  request: Request? = match function {
    1 => parse_read(fields, max_bits_read).map(span => Request.read(:coils(span)))
    2 => parse_read(fields, max_bits_read).map(span => Request.read(:discrete_inputs(span)))
    3 => parse_read(fields, max_registers_read).map(span => Request.read(:holding_registers(span)))
    4 => parse_read(fields, max_registers_read).map(span => Request.read(:input_registers(span)))
    5 => parse_coil(fields)
    6 => parse_register(fields)
    15 => parse_coils(fields)
    16 => parse_registers(fields)
    else => fail Exception.illegal_function
  }

  request else fail Exception.illegal_data_value
}

fn parse_span(fields: [u8], max_count: Int) -> Span? {
  span = Span { first: try fields.be16(0), count: try fields.be16(2) }
  if 1 <= span.count <= max_count { span } else { none }
}

fn parse_read(fields: [u8], max_count: Int) -> Span? {
  if fields.size == 4 { parse_span(fields, max_count) } else { none }
}

fn parse_coil(fields: [u8]) -> Request? {
  value = try fields.be16(2)
  if fields.size != 4 or (value != 0 and value != 0xFF00) { return none }
  :write(:coils(try fields.be16(0), [value != 0]))
}

fn parse_coils(fields: [u8]) -> Request? {
  span = try parse_span(fields, max_coils_written)
  count = Int(span.count)
  bytes = try payload(fields, count.ceil_div(8))
  :write(:coils(span.first, List.filled_by(count, at => ((bytes[at / 8] >> (at % 8)) & 1) == 1)))
}

fn parse_register(fields: [u8]) -> Request? {
  if fields.size != 4 { return none }
  :write(:registers(try fields.be16(0), [try fields.be16(2)]))
}

fn parse_registers(fields: [u8]) -> Request? {
  span = try parse_span(fields, max_registers_written)
  bytes = try payload(fields, 2 * Int(span.count))
  var values = List<u16>()
  for at in 0..bytes.size by 2 { values.push(try bytes.be16(at)) }

  :write(:registers(span.first, values))
}

// Returns the values of a multiple write, if both they and their byte count have this size.
fn payload(fields: [u8], size: Int) -> [u8]? {
  byte_count = try fields.get(4)
  if byte_count == size and fields.size - 5 == size { fields[5..] } else { none }
}

pub fn bits_reply(function: u8, bits: [Bool]) -> List<u8> {
  require bits.size <= max_bits_read

  claim result.size == 2 + (bits.size + 7) / 8
    and result[0] == function
    and result[1] == result.size - 2
  claim every at, bit in bits { has_bit(result, 2, at) == bit }

  var packed = List.filled(bits.size.ceil_div(8), u8(0))
  for at, bit in bits {
    if bit { packed[at / 8] |= 1 << (at % 8) }
  }

  concat([[function, u8(packed.size)], packed])
}

pub fn registers_reply(function: u8, values: [u16]) -> List<u8> {
  require values.size <= max_registers_read

  claim result.size == 2 + 2 * values.size
    and result[0] == function
    and result[1] == result.size - 2
  claim every at, value in values { word(result, 2 + 2 * at) == value }

  var body: List<u8> = [function, u8(2 * values.size)]
  for value in values { body.put_be16(value) }

  body
}

// Every write is confirmed by repeating its address, and its value or count.
pub fn write_reply(function: u8, fields: [u8]) -> List<u8> {
  concat([[function], fields.first_items(4)])
}

pub fn exception_reply(function: u8, exception: Exception) -> List<u8> {
  [function | 0x80, exception.code]
}

pub fn frame(transaction: u16, unit: u8, body: [u8]) -> List<u8> {
  require 1 <= body.size <= max_body_size

  // A client can match the reply to its request, and find where the next one begins.
  claim parse_header(result) == Header { transaction, unit, body_size: body.size }
  claim result[header_size..] == body

  var bytes = List<u8>()
  bytes.put_be16(transaction)
  bytes.put_be16(0)
  bytes.put_be16(u16(body.size + 1))
  bytes.push(unit)
  bytes.extend(body)
  bytes
}
