// Builds packets for the tests. It's written from X.690 and RFC 1157, and shares no code with the
// decoder.
import addr

// With `padding` above 0, the length has the long form, with that many bytes less one of zeros.
pub fn element(tag: u8, content: [u8], padding: Size = 0) -> List<u8> {
  if content.size < 128 and padding == 0 { return concat([[tag, u8(content.size)], content]) }
  var length = List.filled(max(padding - 1, 0), u8(0))
  if content.size > 255 { length.push(u8(content.size / 256)) }
  length.push(u8(content.size % 256))
  concat([[tag, u8(0x80 + length.size)], length, content])
}

// Returns the shortest two's complement form.
pub fn number(value: Int) -> List<u8> {
  low = u8.wrap(value)
  if -128 <= value <= 127 { [low] } else { concat([number(value >> 8), [low]]) }
}

// 1.3.6.1.4.1.32473 is the enterprise that's set aside for examples.
pub const enterprise: [u8; 8] = [0x2b, 6, 1, 4, 1, 0x81, 0xfd, 0x59]

// Its name is 1.3.1.
pub fn binding(value: [u8]) -> List<u8> { element(0x30, concat([element(6, [0x2b, 1]), value])) }

// These are RFC 1157's generic trap numbers.
const cold_start_number = 0
const warm_start_number = 1
const link_up_number = 3
const enterprise_specific_number = 6

pub data Packet {
  version: Int = 0,
  pdu_tag: u8 = 0xa4,
  agent: List<u8> = [10, 0, 0, 7],
  generic: Int = enterprise_specific_number,
  specific: Int = 0,
  ticks: Int = 0,
  bindings: List<u8> = [],
  padding: Size = 0,
}

fn of_kind(generic: Int, timestamp: Duration) -> Packet {
  Packet { generic, ticks: timestamp / 10ms }
}

pub fn cold_start(timestamp: Duration) -> Packet { of_kind(cold_start_number, timestamp) }

pub fn warm_start(timestamp: Duration) -> Packet { of_kind(warm_start_number, timestamp) }

pub fn link_up(timestamp: Duration) -> Packet { of_kind(link_up_number, timestamp) }

// An ordinary trap, of the vendor's own.
pub fn status(timestamp: Duration) -> Packet { of_kind(enterprise_specific_number, timestamp) }

pub fn Packet.from(self, agent: Str) -> Packet {
  Packet { ..self, agent: (addr.parse(agent) else panic("it's an address")).bytes() }
}

// Gives it one binding, which has this encoded value.
pub fn Packet.with_value(self, value: [u8]) -> Packet {
  Packet { ..self, bindings: binding(value) }
}

pub fn Packet.bytes(self) -> List<u8> {
  fields = concat([
    element(6, enterprise, @padding),
    element(0x40, @agent, @padding),
    element(2, number(@generic), @padding),
    element(2, number(@specific), @padding),
    element(0x43, number(@ticks), @padding),
    element(0x30, @bindings, @padding),
  ])
  message = concat([
    element(2, number(@version), @padding),
    element(4, "hunter2", @padding),
    element(@pdu_tag, fields, @padding),
  ])
  element(0x30, message, @padding)
}
