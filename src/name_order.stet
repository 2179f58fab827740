// The order of chapters' names, in which `2` is before `10`. README.md gives the rule.

const digits = ascii_set("0123456789")

type Order = earlier | tied | later

// The rule, which claims use. The pieces decide, and if they all tie, the bytes do.
pub spec fn precedes(a: [u8], b: [u8]) -> Bool {
  order_of_pieces(a, b) == :earlier or (order_of_pieces(a, b) == :tied and a.less(b))
}

spec fn order_of_pieces(a: [u8], b: [u8]) -> Order {
  decreases a.size

  if a.is_empty() or b.is_empty() { return order_of(a.size, b.size) }
  left = first_piece(a)
  right = first_piece(b)
  order = if digits.has(left[0]) and digits.has(right[0]) {
    order_of(value_of_digits(left, 10), value_of_digits(right, 10))
  } else {
    order_of(left[0], right[0])
  }

  if order == :tied { order_of_pieces(a[left.size..], b[right.size..]) } else { order }
}

// A piece is a whole run of digits, or any other byte.
spec fn first_piece(name: [u8]) -> [u8] {
  require not name.is_empty()

  if digits.has(name[0]) { name[..name.skip(0, digits)] } else { name[..1] }
}

spec fn order_of(a: Int, b: Int) -> Order {
  if a < b { :earlier } else if a > b { :later } else { :tied }
}

pub fn is_before(a: [u8], b: [u8]) -> Bool {
  claim result == precedes(a, b)

  match compare_pieces(a, b) {
    :earlier => true
    :tied => a < b
    :later => false
  }
}

fn compare_pieces(a: [u8], b: [u8]) -> Order {
  claim result == order_of_pieces(a, b)

  var left = a, right = b
  while not left.is_empty() and not right.is_empty() {
    invariant order_of_pieces(left, right) == order_of_pieces(a, b)

    if left[0].is_digit() and right[0].is_digit() {
      left_end = left.skip(0, digits)
      right_end = right.skip(0, digits)
      order = compare_numbers(left[..left_end], right[..right_end])
      if order != :tied { return order }
      left = left[left_end..]
      right = right[right_end..]
    } else {
      if left[0] != right[0] { return compare(left[0], right[0]) }
      left = left[1..]
      right = right[1..]
    }
  }

  compare(left.size, right.size)
}

// A number may be too long for any integer type, so this goes by its digits.
fn compare_numbers(a: [u8], b: [u8]) -> Order {
  proved require is_number(a) and is_number(b)
  claim result == order_of(value_of_digits(a, 10), value_of_digits(b, 10))

  left = a[a.skip(0, "0")..]
  right = b[b.skip(0, "0")..]
  proof leading_zeros_add_nothing(a, a.skip(0, "0"))
  proof leading_zeros_add_nothing(b, b.skip(0, "0"))
  proof shorter_is_smaller(left, right)
  proof shorter_is_smaller(right, left)
  proof same_size_goes_by_bytes(left, right)
  if left.size == right.size { compare(left, right) } else { compare(left.size, right.size) }
}

fn compare<T: Ordered>(a: T, b: T) -> Order {
  if a < b { :earlier } else if a == b { :tied } else { :later }
}

spec fn is_number(piece: [u8]) -> Bool {
  every byte in piece { '0' <= byte <= '9' }
}

proof fn leading_zeros_add_nothing(number: [u8], count: Int) {
  require 0 <= count <= number.size, every i in 0..count { number[i] == '0' }
  claim value_of_digits(number[count..], 10) == value_of_digits(number, 10)
  decreases number.size

  if number.size > 0 {
    leading_zeros_add_nothing(number[..number.size - 1], min(count, number.size - 1))
  }
}

proof fn shorter_is_smaller(a: [u8], b: [u8]) {
  require is_number(a), is_number(b)
  claim if a.size < b.size and b[0] != '0' { value_of_digits(a, 10) < value_of_digits(b, 10) }
  decreases b.size

  if b.size > 0 { shorter_is_smaller(a[..max(a.size - 1, 0)], b[..b.size - 1]) }
}

proof fn same_size_goes_by_bytes(a: [u8], b: [u8]) {
  require is_number(a), is_number(b)
  claim if a.size == b.size {
    (value_of_digits(a, 10) < value_of_digits(b, 10)) == a.less(b)
      and (value_of_digits(a, 10) == value_of_digits(b, 10)) == (a == b)
  }

  decreases a.size

  if a.size == b.size and a.size > 0 {
    last = a.size - 1
    same_size_goes_by_bytes(a[..last], b[..last])
    if a[..last] == b[..last] { less_past(a, b, last) } else { less_before(a, b, last) }
  }
}

// Of two different names, exactly one comes first, and no three go round in a circle. So there's
// just one way to put a book's chapters in order.
pub proof fn is_total_order(a: [u8], b: [u8], c: [u8]) {
  claim not (precedes(a, b) and precedes(b, a))
  claim precedes(a, b) or precedes(b, a) or a == b
  claim if precedes(a, c) { precedes(a, b) or precedes(b, c) }

  pieces_compare_both_ways(a, b)
  pieces_compare_both_ways(b, c)
  pieces_compare_both_ways(a, c)
  pieces_are_transitive(c, b, a)
}

proof fn pieces_compare_both_ways(a: [u8], b: [u8]) {
  claim (order_of_pieces(a, b) == :earlier) == (order_of_pieces(b, a) == :later)
  claim (order_of_pieces(a, b) == :tied) == (order_of_pieces(b, a) == :tied)
  decreases a.size

  if a.size > 0 and b.size > 0 {
    pieces_compare_both_ways(a[first_piece(a).size..], b[first_piece(b).size..])
  }
}

proof fn pieces_are_transitive(a: [u8], b: [u8], c: [u8]) {
  claim if order_of_pieces(a, b) != :later and order_of_pieces(b, c) != :later {
    order_of_pieces(a, c)
      == if order_of_pieces(a, b) == :tied { order_of_pieces(b, c) } else { :earlier }
  }

  decreases a.size

  if a.size > 0 and b.size > 0 and c.size > 0 {
    pieces_are_transitive(
      a[first_piece(a).size..],
      b[first_piece(b).size..],
      c[first_piece(c).size..],
    )
  }
}
