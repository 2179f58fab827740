// The order of chapters' names, in which `2` is before `10`. README.md gives the rule.

const digits = ascii_set("0123456789")

type Order = earlier | tied | later

pub fn is_before(a: [u8], b: [u8]) -> Bool {
  match compare_pieces(a, b) {
    :earlier => true
    :tied => a < b
    :later => false
  }
}

fn compare_pieces(a: [u8], b: [u8]) -> Order {
  var left = a, right = b
  while not left.is_empty() and not right.is_empty() {
    if left[0].is_digit() and right[0].is_digit() {
      left_end = left.skip(0, digits)
      right_end = right.skip(0, digits)
      order = compare_numbers(left[..left_end], right[..right_end])
      if order != :tied { return order }
      left = left[left_end..]
      right = right[right_end..]
    } else {
      if left[0] != right[0] { return compare(left[0], right[0]) }
      left = left[1..]
      right = right[1..]
    }
  }

  compare(left.size, right.size)
}

// A number may be too long for any integer type, so this goes by its digits.
fn compare_numbers(a: [u8], b: [u8]) -> Order {
  left = a[a.skip(0, "0")..]
  right = b[b.skip(0, "0")..]
  if left.size == right.size { compare(left, right) } else { compare(left.size, right.size) }
}

fn compare<T: Ordered>(a: T, b: T) -> Order {
  if a < b { :earlier } else if a == b { :tied } else { :later }
}
