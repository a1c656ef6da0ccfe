// These requests and replies are the examples in the Modbus application protocol.
expect parse_request(3, [0, 0x6B, 0, 3]) == :read(:holding_registers(Span { first: 107, count: 3 }))
expect registers_reply(3, [555, 0, 100]) == [3, 6, 2, 0x2B, 0, 0, 0, 0x64]
expect parse_request(6, [0, 1, 0, 3]) == :write(:registers(1, [3]))
expect parse_request(16, [0, 1, 0, 2, 4, 0, 0x0A, 1, 2]) == :write(:registers(1, [10, 258]))
expect write_reply(16, [0, 1, 0, 2, 4, 0, 0x0A, 1, 2]) == [16, 0, 1, 0, 2]
expect parse_request(5, [0, 0xAC, 0xFF, 0]) == :write(:coils(172, [true]))
expect parse_request(15, [0, 0x13, 0, 10, 2, 0xCD, 1]) == :write(:coils(19, bits("1011001110")))
expect bits_reply(1, bits("1011001111010110101")) == [1, 3, 0xCD, 0x6B, 5]
expect exception_reply(1, :illegal_data_address) == [0x81, 2]

fn bits(digits: Str) -> List<Bool> { digits.bytes.map(digit => digit == '1') }

test "a header needs protocol 0, and a body of 1 to 253 bytes" {
  expect parse_header([1, 2, 0, 0, 0, 254, 9])
    == Header { transaction: 258, unit: 9, body_size: 253 }
  expect parse_header([1, 2, 0, 0, 0, 255, 9]) is none
  expect parse_header([1, 2, 0, 0, 0, 1, 9]) is none
  expect parse_header([1, 2, 0, 1, 0, 6, 9]) is none
}

test "a request for registers is refused if its counts are wrong" {
  expect parse_request(3, [0, 0, 0, each(0, 126)]) fails :illegal_data_value
  expect parse_request(each(3, 6), [0, 0, 0]) fails :illegal_data_value
  expect parse_request(each(3, 6), [0, 0, 0, 1, 0]) fails :illegal_data_value
  expect parse_request(16, [0, 0, 0, 2, 2, 0, 1]) fails :illegal_data_value
  expect parse_request(16, [0, 0, 0, 1, 2, 0, 1, 0]) fails :illegal_data_value
}

test "a request for coils is refused if its value or its counts are wrong" {
  expect parse_request(each(1, 2), [0, 0, 0x07, 0xD1]) fails :illegal_data_value
  expect parse_request(5, [0, 0, 0, 1]) fails :illegal_data_value
  expect parse_request(15, [0, 0, 0, 9, 1, 0xFF]) fails :illegal_data_value
}

expect parse_request(43, []) fails :illegal_function
expect exception_reply(0x83, :illegal_function) == [0x83, 1]
