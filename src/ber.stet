// Reads the part of BER (X.690) that SNMPv1 uses, which has definite lengths. Nothing here
// recurses, or allocates by a length that the packet claims.
must not panic

pub table Malformed | message: Literal {
  truncated         | "a value runs past the end of what contains it"
  indefinite_length | "a length is indefinite or reserved"
  unexpected_tag    | "a value has the wrong type"
  trailing_bytes    | "there are extra bytes after the last value"
  bad_number        | "a number is empty or out of range"
  bad_oid           | "an object identifier is malformed"
}

pub const integer_tag: u8 = 0x02
pub const octets_tag: u8 = 0x04
pub const null_tag: u8 = 0x05
pub const oid_tag: u8 = 0x06
pub const sequence_tag: u8 = 0x30

// `tag` is the first byte of its tag, which is usually the only one.
pub data Element { tag: u8, rest_of_tag: [u8], content: [u8] }

fn begins_a_long_tag(byte: u8) -> Bool { (byte & 0x1f) == 0x1f }

pub fn Element.is_constructed(self) -> Bool { (@tag & 0x20) != 0 }

// Reads elements one after another. To read those inside one, make a Reader of its content.
pub type Reader { pub readonly rest: [u8] }

pub fn Reader.new(bytes: [u8]) -> Reader { Reader { rest: bytes } }

// Refuses a tag of several bytes, since no type of SNMPv1's has one.
pub fn Reader.next(edit self) -> Element fails Malformed {
  claim if succeeds {
    @rest.size + result.content.size + 2 <= old @rest.size
      and (old @rest).ends_with(result.content + @rest)
  }

  if @rest is [tag, _, ..] and begins_a_long_tag(tag) { fail :unexpected_tag }
  @next_with_any_tag()
}

pub fn Reader.next_with_any_tag(edit self) -> Element fails Malformed {
  // An element's content lies within the input, after its header, and reading goes on just past it.
  claim if succeeds {
    @rest.size + result.content.size + 2 <= old @rest.size
      and (old @rest).ends_with(result.content + @rest)
  }

  [tag, _, ..] = @rest else fail :truncated
  rest_of_tag = if begins_a_long_tag(tag) { long_tag(@rest[1..]) } else { @rest[..0] }
  after_tag = @rest[1 + rest_of_tag.size..]
  first = after_tag.first() else fail :truncated
  if first == 0x80 or first == 0xff { fail :indefinite_length }

  // In the long form, the first byte says how many more the length takes.
  length_size = if first < 0x80 { 1 } else { 1 + Int(first) - 0x80 }
  if length_size > after_tag.size { fail :truncated }
  body = after_tag[length_size..]
  length = if first < 0x80 { Int(first) } else { long_length(after_tag[1..length_size], body.size) }
  if length > body.size { fail :truncated }

  @rest = body[length..]
  Element { tag, rest_of_tag, content: body[..length] }
}

// After its first byte, a long tag has the top bit set on all of its bytes but the last.
fn long_tag(bytes: [u8]) -> [u8] fails Malformed {
  last = bytes.find_where(byte => byte < 0x80) else fail :unexpected_tag
  bytes[..last + 1]
}

// A length may have leading zeros, and up to 126 bytes. Giving up as soon as it's more than what's
// available keeps it from overflowing.
fn long_length(bytes: [u8], available: Size) -> Size fails Malformed {
  var length: Size = 0
  for byte in bytes {
    longer = i128(length) * 256 + byte
    if longer > available { fail :truncated }
    length = Int(longer)
  }

  length
}

// Returns the content of the next element, which must have this tag.
pub fn Reader.next_of(edit self, tag: u8) -> [u8] fails Malformed {
  element = @next()
  if element.tag != tag { fail :unexpected_tag }
  element.content
}

pub fn Reader.finish(self) fails Malformed {
  if not @rest.is_empty() { fail :trailing_bytes }
}

// Reads a two's complement number of up to 64 bits.
pub fn integer(content: [u8]) -> Int fails Malformed {
  first = content.first() else fail :bad_number
  var number = if first < 0x80 { 0 } else { -1 }
  for byte in content {
    number = Int.of(i128(number) * 256 + byte) else fail :bad_number
  }

  number
}

// Strictly, a number whose top bit is set needs a zero byte in front. Many devices leave that out,
// and refusing them would lose every trap from the 249th day of uptime to the 497th.
pub fn unsigned(content: [u8]) -> u32 fails Malformed {
  if content.is_empty() { fail :bad_number }
  var number = u32(0)
  for byte in content {
    number = u32.of(Int(number) * 256 + byte) else fail :bad_number
  }

  number
}

pub fn oid(content: [u8]) -> List<u32> fails Malformed {
  // Each number is in base 128, with the top bit set on all of its bytes but the last.
  var arcs = List<u32>(), number = u32(0), is_unfinished = false
  for byte in content {
    if byte == 0x80 and not is_unfinished { fail :bad_oid }  // A leading zero isn't allowed.
    number = u32.of(Int(number) * 128 + (byte & 0x7f)) else fail :bad_oid
    is_unfinished = byte >= 0x80
    if is_unfinished { continue }

    // The first number holds two arcs, as 40 * first + second, and the first is at most 2.
    if arcs.is_empty() {
      first = min(number / 40, 2)
      arcs.push(first)
      number -= 40 * first
    }

    arcs.push(number)
    number = 0
  }

  if arcs.is_empty() or is_unfinished { fail :bad_oid }
  arcs
}
