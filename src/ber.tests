// Returns the first element's content, and what follows it.
fn split(bytes: [u8]) -> (List<u8>, List<u8>) {
  var reader = Reader(bytes)
  content = reader.next().content
  (copy content, copy reader.rest)
}

test "a length may be short, long, or long with leading zeros" {
  expect split([4, 0]) == ([], [])
  expect split([4, 2, 7, 8, 9]) == ([7, 8], [9])
  expect split([4, 0x81, 2, 7, 8, 9]) == ([7, 8], [9])
  expect split([4, 0x84, 0, 0, 0, 2, 7, 8, 9]) == ([7, 8], [9])
  expect split(concat([[4, 0xfe], List.filled(125, u8(0)), [1, 7]])) == ([7], [])
  expect split(concat([[4, 0x7f], "a".repeat(128)])).0.size == 127
  expect split(concat([[4, 0x82, 1, 2], "a".repeat(300)])).0.size == 258
}

test "a length that claims more than there is gets refused" {
  expect split([]) fails :truncated
  expect split([4]) fails :truncated
  expect split([4, 2, 7]) fails :truncated
  expect split([4, 0x82, 0]) fails :truncated
  expect split([4, 0x81, 2, 7]) fails :truncated

  // These would be -1, and 1, in an integer that wraps.
  size = each(4, 8, 16, 126)
  header = [u8(4), u8(0x80 + size)]
  expect split(concat([header, List.filled(size, u8(0xff)), "a"])) fails :truncated
  expect split(concat([header, [1], List.filled(size - 2, u8(0)), [1], "a"])) fails :truncated
}

expect split([0x30, 0x80, 0, 0]) fails :indefinite_length
expect split([0x30, 0xff, 0, 0]) fails :indefinite_length
expect split([0x5f, 1, 0]) fails :unexpected_tag

test "integers are signed" {
  expect integer([0]) == 0 and integer([0x7f]) == 127 and integer([0, 0x80]) == 128
  expect integer([0xff]) == -1 and integer([0x80]) == -128 and integer([0xff, 0x7f]) == -129
  expect integer([0x80, 0, 0, 0, 0, 0, 0, 0]) == Int.min_value()
  expect integer([0, 0x80, 0, 0, 0, 0, 0, 0, 0]) fails :bad_number
  expect integer([]) fails :bad_number
}

test "an unsigned number has 32 bits, with or without its leading zero" {
  expect unsigned([0, 0xff, 0xff, 0xff, 0xff]) == 4_294_967_295
  expect unsigned([0xff, 0xff, 0xff, 0xff]) == 4_294_967_295
  expect unsigned([1, 0, 0, 0, 0]) fails :bad_number
  expect unsigned([]) fails :bad_number
}

test "object identifiers" {
  expect oid([0x2b, 6, 1, 4, 1, 0x81, 0xfd, 0x59]) == [1, 3, 6, 1, 4, 1, 32_473]
  expect oid([0]) == [0, 0]
  expect oid([0x88, 0x37, 3]) == [2, 999, 3]  // This is X.690's example.
  expect oid([0x2b, 0x81, 0x80, 0]) == [1, 3, 16_384]
  expect oid([0x2b, 0x8f, 0xff, 0xff, 0xff, 0x7f]) == [1, 3, 4_294_967_295]
  expect oid([0x2b, 0x90, 0x80, 0x80, 0x80, 0]) fails :bad_oid
  expect oid([0x2b, 0x81]) fails :bad_oid
  expect oid([0x2b, 0x80, 1]) fails :bad_oid
  expect oid([]) fails :bad_oid
}
