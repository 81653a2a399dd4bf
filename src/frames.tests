type Payload = List<u8> where it.size > 0

test "data is read back exactly, and only once it has all arrived" (
  id: u32,
  bytes: Payload,
  rest: [u8],
) {
  wire = encode(:data(SessionId(id), bytes))
  expect decode(concat([wire, rest])) == (FromRobot.data(SessionId(id), bytes), wire.size)
  for size in 0..wire.size { expect decode(wire[..size]) is none }
}

test "a malformed frame is refused" {
  header = each(
    "",
    "PONG 1",
    "DATA 1 0",
    "DATA 1 16385",
    "DATA 1 -1",
    "DATA x 1",
    "ACK 1 99999999999999999999",
    "CLOSE",
    "OPEN 1",
  )
  expect decode("{header}\n") fails Violation {}
}

test "no input makes the reader panic" (input: [u8]) {
  _ = decode(input) catch _ { none }
}
