import ./packets { Packet, binding, element, number }

// A linkDown from 192.168.1.20, with ifIndex.2 = 2, laid out by hand from RFC 1157.
fn sample() -> List<u8> {
  hex = "303a"
    + "020100"
    + "04067075626c6963"
    + "a42d"
    + "06082b0601040181fd59"
    + "4004c0a80114"
    + "020102"
    + "020100"
    + "430301e240"
    + "3010"
    + "300e"
    + "06092b0601020102020101"
    + "020102"
  codec.from_hex(hex) else panic("it's hex")
}

test "a trap is decoded" {
  trap = decode(sample())
  expect "{trap.agent}" == "192.168.1.20" and trap.kind is :link_down and trap.ticks == 123_456
  expect trap.summary() == "linkDown(0) 1.3.6.1.4.1.32473 1.3.6.1.2.1.2.2.1.1=2"
}

fn shown(value: [u8]) -> Text {
  describe(decode(Packet { bindings: binding(value) }.bytes()).bindings[0].value)
}

test "each type of value is decoded and shown" {
  expect shown([2, 2, 0xfe, 0x0c]) == "-500"
  expect shown(element(4, "grid fault")) == `"grid fault"`
  expect shown(element(4, "a\nend")) == "hex:610a656e64"
  expect shown(element(4, `a" b`)) == "hex:61222062"
  expect shown([5, 0]) == "null"
  expect shown([6, 2, 0x2b, 6]) == "oid:1.3.6"
  expect shown([0x40, 4, 10, 0, 0, 1]) == "ip:10.0.0.1"
  expect shown([0x41, 5, 0, 0xff, 0xff, 0xff, 0xff]) == "counter:4294967295"
  expect shown([0x42, 1, 9]) == "gauge:9"
  expect shown([0x43, 2, 1, 0]) == "ticks:256"
  expect shown([0x44, 2, 0x9f, 0x78]) == "opaque:9f78"
  expect shown([0x46, 1, 5]) == "tag46:05"
}

test "a value that its type doesn't allow is shown as an unknown one" {
  expect shown([5, 1, 0]) == "tag05:00"
  expect shown([0x40, 5, 10, 0, 0, 1, 0]) == "tag40:0a00000100"
  expect shown([2, 0]) == "tag02:"
  expect shown([2, 9, 1, 0, 0, 0, 0, 0, 0, 0, 0]) == "tag02:010000000000000000"
  expect shown([6, 2, 0x2b, 0x81]) == "tag06:2b81"
  expect shown([0x42, 0]) == "tag42:"
  expect shown([0x43, 5, 1, 0, 0, 0, 0]) == "tag43:0100000000"
}

test "a long tag is only taken for a binding's value" {
  expect shown([0x9f, 0x81, 0x02, 1, 7]) == "tag9f8102:07"
  expect decode(Packet { pdu_tag: 0xbf }.bytes()) fails ber.Malformed.unexpected_tag
  bindings = element(0x30, [0x1f, 6, 1, 0x2b, 5, 0])
  expect decode(Packet { bindings }.bytes()) fails ber.Malformed.unexpected_tag
}

test "a bad value is refused" {
  expect shown([0x30, 0]) fails ber.Malformed.unexpected_tag
  expect shown([0x7f, 0x21, 0]) fails ber.Malformed.unexpected_tag
  expect shown([0x5f, 0x21]) fails ber.Malformed.truncated
  expect shown([0x5f, 0x21, 2, 7]) fails ber.Malformed.truncated
  expect shown([0x5f, 0x21, 0x80, 0, 0]) fails ber.Malformed.indefinite_length
  expect shown([5, 0, 5, 0]) fails ber.Malformed.trailing_bytes
  expect shown([]) fails ber.Malformed.truncated
}

test "a value can't reach into the binding after it" {
  bindings = concat([binding([4, 3, 'a']), binding([5, 0])])
  expect decode(Packet { bindings }.bytes()) fails ber.Malformed.truncated

  open_tag = concat([binding([0x5f, 0x81]), binding([5, 0])])
  expect decode(Packet { bindings: open_tag }.bytes()) fails ber.Malformed.unexpected_tag
}

test "what isn't an SNMPv1 trap is refused" {
  expect decode(Packet { version: 1 }.bytes()) fails NotATrap.other_version
  expect decode(Packet { pdu_tag: 0xa0 }.bytes()) fails NotATrap.other_message
  expect decode(Packet { generic: each(-1, 7) }.bytes()) fails NotATrap.unknown_kind
  expect decode(Packet { agent: [10, 0, 0] }.bytes()) fails NotATrap.bad_value
  expect decode(Packet { ticks: 1 << 32 }.bytes()) fails ber.Malformed.bad_number
  expect decode(concat([sample(), [0]])) fails ber.Malformed.trailing_bytes
}

test "a trap that's cut short anywhere is refused" {
  expect decode(sample()[..each(0..sample().size)]) fails ber.Malformed.truncated
}

type Padding = Size where it <= 100

test "what's encoded is decoded again" (
  kind: Kind,
  specific: Int,
  ticks: u32,
  value: Int,
  octets: List<u8>,
  padding: Padding,
) {
  bindings = concat([binding(element(2, number(value))), binding(element(4, octets, padding))])
  trap = decode(Packet { generic: Int(kind), specific, ticks, bindings, padding }.bytes())
  expect (trap.kind, trap.specific, trap.ticks) == (kind, specific, ticks)
  expect trap.bindings.map(it => it.value) == [:integer(value), :octets(octets)]
  expect trap.summary().bytes.all(byte => byte is ' '..='~')
}

type TagClass = u8 where it <= 3
type TagNumber = u8 where it <= 6
type TagDigit = u8 where it <= 127

// Every type that's known has one of the short tags.
type Tag = short(TagClass, TagNumber) | long(TagClass, List<TagDigit>, TagDigit)

fn Tag.bytes(self) -> List<u8> {
  match self {
    :short(class, number) => [64 * class + number]
    :long(class, digits, last) => concat([[64 * class + 31], digits.map(it => it + 128), [last]])
  }
}

test "a trap is kept whatever a primitive value's tag and contents are" (
  tag: Tag,
  content: List<u8>,
  padding: Padding,
) {
  value = concat([tag.bytes(), element(0, content, padding)[1..]])
  bindings = concat([binding(value), binding([2, 1, 9])])
  trap = decode(Packet { generic: 0, ticks: 100, bindings }.bytes())
  expect (trap.kind, trap.ticks, trap.bindings[1].value) == (:cold_start, 100, :integer(9))

  text = describe(trap.bindings[0].value)
  if tag is :long(_, _, _) or text.starts_with("tag") {
    expect text == "tag{codec.hex(tag.bytes())}:{codec.hex(content)}"
  }
}
