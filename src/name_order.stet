// The order of chapters' names, in which `2` is before `10`. README.md gives the rule.

const digits = ascii_set("0123456789")

type Order = earlier | tied | later

// The rule, which claims use. The pieces decide, and if they all tie, the bytes do.
pub spec fn precedes(a: [u8], b: [u8]) -> Bool {
  order_of_pieces(a, b) == :earlier or (order_of_pieces(a, b) == :tied and a.less(b))
}

spec fn order_of_pieces(a: [u8], b: [u8]) -> Order {
  decreases a.size

  if a.is_empty() or b.is_empty() { return order_of(a.size, b.size) }
  left = first_piece(a)
  right = first_piece(b)
  order = if digits.has(left[0]) and digits.has(right[0]) {
    order_of(value_of_digits(left, 10), value_of_digits(right, 10))
  } else {
    order_of(left[0], right[0])
  }

  if order == :tied { order_of_pieces(a[left.size..], b[right.size..]) } else { order }
}

// A piece is a whole run of digits, or any other byte.
spec fn first_piece(name: [u8]) -> [u8] {
  require not name.is_empty()

  if digits.has(name[0]) { name[..name.skip(0, digits)] } else { name[..1] }
}

spec fn order_of(a: Int, b: Int) -> Order {
  if a < b { :earlier } else if a > b { :later } else { :tied }
}

pub fn is_before(a: [u8], b: [u8]) -> Bool {
  claim result == precedes(a, b)

  match compare_pieces(a, b) {
    :earlier => true
    :tied => a < b
    :later => false
  }
}

fn compare_pieces(a: [u8], b: [u8]) -> Order {
  var left = a, right = b
  while not left.is_empty() and not right.is_empty() {
    if left[0].is_digit() and right[0].is_digit() {
      left_end = left.skip(0, digits)
      right_end = right.skip(0, digits)
      order = compare_numbers(left[..left_end], right[..right_end])
      if order != :tied { return order }
      left = left[left_end..]
      right = right[right_end..]
    } else {
      if left[0] != right[0] { return compare(left[0], right[0]) }
      left = left[1..]
      right = right[1..]
    }
  }

  compare(left.size, right.size)
}

// A number may be too long for any integer type, so this goes by its digits.
fn compare_numbers(a: [u8], b: [u8]) -> Order {
  left = a[a.skip(0, "0")..]
  right = b[b.skip(0, "0")..]
  if left.size == right.size { compare(left, right) } else { compare(left.size, right.size) }
}

fn compare<T: Ordered>(a: T, b: T) -> Order {
  if a < b { :earlier } else if a == b { :tied } else { :later }
}
