// Builds packets for the tests. It's written from X.690 and RFC 1157, and shares no code with the
// decoder.

// With `padding` above 0, the length has the long form, with that many bytes less one of zeros.
pub fn element(tag: u8, content: [u8], padding: Size = 0) -> List<u8> {
  if content.size < 128 and padding == 0 { return concat([[tag, u8(content.size)], content]) }
  var length = List.filled(max(padding - 1, 0), u8(0))
  if content.size > 255 { length.push(u8(content.size / 256)) }
  length.push(u8(content.size % 256))
  concat([[tag, u8(0x80 + length.size)], length, content])
}

// Returns the shortest two's complement form.
pub fn number(value: Int) -> List<u8> {
  low = u8.wrap(value)
  if -128 <= value <= 127 { [low] } else { concat([number(value >> 8), [low]]) }
}

// 1.3.6.1.4.1.32473 is the enterprise that's set aside for examples.
pub const enterprise: [u8; 8] = [0x2b, 6, 1, 4, 1, 0x81, 0xfd, 0x59]

// Its name is 1.3.1.
pub fn binding(value: [u8]) -> List<u8> { element(0x30, concat([element(6, [0x2b, 1]), value])) }

pub data Packet {
  version: Int = 0,
  pdu_tag: u8 = 0xa4,
  agent: List<u8> = [10, 0, 0, 7],
  generic: Int = 6,
  specific: Int = 0,
  ticks: Int = 0,
  bindings: List<u8> = [],
  padding: Size = 0,
}

pub fn Packet.bytes(self) -> List<u8> {
  fields = concat([
    element(6, enterprise, @padding),
    element(0x40, @agent, @padding),
    element(2, number(@generic), @padding),
    element(2, number(@specific), @padding),
    element(0x43, number(@ticks), @padding),
    element(0x30, @bindings, @padding),
  ])
  message = concat([
    element(2, number(@version), @padding),
    element(4, "hunter2", @padding),
    element(@pdu_tag, fields, @padding),
  ])
  element(0x30, message, @padding)
}
