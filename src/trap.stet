// Decodes the SNMPv1 Trap message of RFC 1157, and describes it in one line.
must not panic

import addr
import codec
import ./ber { Reader }

const version_1 = 0
const trap_pdu_tag: u8 = 0xa4

// These are RFC 1155's types.
const ip_address_tag: u8 = 0x40
const counter_tag: u8 = 0x41
const gauge_tag: u8 = 0x42
const time_ticks_tag: u8 = 0x43
const opaque_tag: u8 = 0x44

// A trap's generic type. Its number in a packet is its position here.
pub table Kind           | label: Str {
  cold_start             | "coldStart"
  warm_start             | "warmStart"
  link_down              | "linkDown"
  link_up                | "linkUp"
  authentication_failure | "authenticationFailure"
  egp_neighbor_loss      | "egpNeighborLoss"
  enterprise_specific    | "enterpriseSpecific"
}

pub type Value =
  | integer(Int)
  | octets(List<u8>)
  | null
  | oid(List<u32>)
  | ip_address(addr.Addr)
  | counter(u32)
  | gauge(u32)
  | time_ticks(u32)
  | opaque(List<u8>)
  | unknown(tag: List<u8>, content: List<u8>)  // of another type, or not what its type allows

pub data Binding { name: List<u32>, value: Value }

// The community is left out, since it serves as a password.
pub data Trap {
  enterprise: List<u32>,
  agent: addr.Addr,
  kind: Kind,
  specific: Int,
  ticks: u32,  // hundredths of a second since the device last initialized
  bindings: List<Binding>,
}

pub table NotATrap | message: Literal {
  other_version    | "it isn't SNMP version 1"
  other_message    | "it's an SNMP message, but not a trap"
  unknown_kind     | "its generic trap number isn't from 0 to 6"
  bad_value        | "an address or a null has the wrong size"
}

pub fn decode(datagram: [u8]) -> Trap fails ber.Malformed | NotATrap {
  claim never panics
  claim terminates

  var outer = Reader(datagram)
  var message = Reader(outer.next_of(ber.sequence_tag))
  outer.finish()

  if ber.integer(message.next_of(ber.integer_tag)) != version_1 { fail NotATrap.other_version }
  _community = message.next_of(ber.octets_tag)
  pdu = message.next()
  message.finish()
  if pdu.tag != trap_pdu_tag { fail NotATrap.other_message }

  var fields = Reader(pdu.content)
  enterprise = ber.oid(fields.next_of(ber.oid_tag))
  agent = ip_address(fields.next_of(ip_address_tag))
  kind = Kind.all.get(ber.integer(fields.next_of(ber.integer_tag))) else fail NotATrap.unknown_kind
  specific = ber.integer(fields.next_of(ber.integer_tag))
  ticks = ber.unsigned(fields.next_of(time_ticks_tag))
  bindings = decode_bindings(fields.next_of(ber.sequence_tag))
  fields.finish()

  Trap { enterprise, agent, kind, specific, ticks, bindings }
}

fn decode_bindings(content: [u8]) -> List<Binding> {
  var list = Reader(content), bindings = List<Binding>()
  while not list.rest.is_empty() {
    var pair = Reader(list.next_of(ber.sequence_tag))
    name = ber.oid(pair.next_of(ber.oid_tag))
    value = decode_value(pair.next_with_any_tag())
    pair.finish()
    bindings.push(Binding { name, value })
  }

  bindings
}

fn decode_value(element: ber.Element) -> Value {
  // What a value holds never costs us the trap.
  claim fails == element.is_constructed()

  if element.is_constructed() { fail ber.Malformed.unexpected_tag }
  known_value(element.tag, element.content) catch _ {
    :unknown(concat([[element.tag], element.rest_of_tag]), element.content)
  }
}

// Fails if the type is unknown, or doesn't allow these contents.
fn known_value(tag: u8, content: [u8]) -> Value {
  match tag {
    ber.integer_tag => :integer(ber.integer(content))
    ber.octets_tag => :octets(content)
    ber.null_tag => if content.is_empty() { :null } else { fail NotATrap.bad_value }
    ber.oid_tag => :oid(ber.oid(content))
    trap.ip_address_tag => :ip_address(ip_address(content))
    trap.counter_tag => :counter(ber.unsigned(content))
    trap.gauge_tag => :gauge(ber.unsigned(content))
    trap.time_ticks_tag => :time_ticks(ber.unsigned(content))
    trap.opaque_tag => :opaque(content)
    else => fail ber.Malformed.unexpected_tag
  }
}

fn ip_address(content: [u8]) -> addr.Addr {
  if content.size == 4 and content.be32(0) is some(number) { return :v4(number) }
  fail NotATrap.bad_value
}

// Describes all but the agent and the timestamp. The text is printable ASCII, so a packet can't
// forge a line of a listing, or send commands to the technician's terminal.
pub fn Trap.summary(self) -> Text {
  var text = "{@kind.label}({@specific}) {dotted(@enterprise)}"
  for binding in @bindings {
    text.add(" {dotted(binding.name)}={describe(binding.value)}")
  }

  text
}

fn dotted(arcs: [u32]) -> Text {
  var text = ""
  for index, arc in arcs {
    if index > 0 { text.push('.') }
    text.add_int(arc)
  }

  text
}

fn describe(value: Value) -> Text {
  match value {
    :integer(number) => "{number}"
    :octets(bytes) if bytes.all(is_plain) => "\"{bytes.utf8_lossy()}\""
    :octets(bytes) => "hex:{codec.hex(bytes)}"
    :null => "null"
    :oid(arcs) => "oid:{dotted(arcs)}"
    :ip_address(address) => "ip:{address}"
    :counter(number) => "counter:{number}"
    :gauge(number) => "gauge:{number}"
    :time_ticks(number) => "ticks:{number}"
    :opaque(bytes) => "opaque:{codec.hex(bytes)}"
    :unknown(tag, content) => "tag{codec.hex(tag)}:{codec.hex(content)}"
  }
}

fn is_plain(byte: u8) -> Bool { byte is ' '..='~' and byte != '"' }
