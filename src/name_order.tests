import ./model { Spelling }

fn expect_in_order(names: [Text]) {
  for i, a in names {
    for j, b in names { expect is_before(a, b) == (i < j) }
  }
}

test "numbers go by their values, and other pieces by their first bytes" {
  expect_in_order(["2", "2a", "10", "Index", "ch2", "ch10", "cha"])
  expect_in_order(["a", "a b", "a/", "a0", "a9", "a10", "a:", "aé"])
  expect_in_order(["0-preface", "1", "IV", "IX", "V", "preface"])
}

test "a dot or a dash is never part of a number" {
  expect_in_order(["2.9", "2.10"])
  expect_in_order(["-1", "-2", "-10", ".5", "0", "2-9", "2-10", "2.9"])
}

test "leading zeros only count if all the pieces tie" {
  expect_in_order(["007", "07", "7", "7a", "07b"])
  expect_in_order(["0", "00", "000", "0a", "01.1", "1.01", "1.1", "001.2"])
}

test "a number may have any number of digits" {
  expect_in_order([
    "9223372036854775807",
    "9223372036854775808",
    "18446744073709551615",
    "18446744073709551616",
    "{"0".repeat(500)}18446744073709551617",
    "9".repeat(300),
    "1{"0".repeat(300)}z",
    "1{"0".repeat(299)}1",
  ])
}

test "any two names are in the order that the model gives" (
  start: Spelling,
  one: Spelling,
  other: Spelling,
) {
  // With a start in common, it isn't nearly always the first pieces that decide.
  a = model.write_name(start) + model.write_name(one)
  b = model.write_name(start) + model.write_name(other)
  expect is_before(a, b) == (model.place_of(a) < model.place_of(b))
}
