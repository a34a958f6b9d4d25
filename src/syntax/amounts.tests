fn amount(text: Str) -> Amount {
  var line = scan.new(text)
  read_amount(edit line, Layout { numbers: ["n", "m"] })
}

fn mistake(text: Str) -> Text {
  _ = amount(text) catch e { return e.message }
  "accepted"
}

test "constants are written as in a problem statement" {
  expect amount("2*10^5").offset == 200_000 and amount("200_000").offset == 200_000
  expect amount("10^9 + 7").offset == 1_000_000_007
  expect amount("-10^2").offset == -100
  expect amount("2^63-1").offset == Int.max_value() and amount("-2^63").offset == Int.min_value()
  expect amount("1^999999999999").offset == 1
}

test "any Int reads back" (offset: Int) { expect amount("{offset}") == Amount { offset } }

test "a name may have a constant added" {
  expect amount(each("m-1", "1 + m - 2")) == Amount { number: 1, offset: -1 }
}

test "mistakes" {
  expect mistake(each("2*n", "n*2", "n/2", "n+m", "-n", "2^n")).starts_with("an amount is")
  expect mistake(each("2^63", "10^999", "99999999999999999999")).contains("64-bit")
  expect mistake(each("", "1 +")) == "expected a number"
  expect mistake("k") == "`k` isn't declared as a number above"
}
