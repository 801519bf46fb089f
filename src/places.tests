test "a place or a range may have any number of leading zeros" {
  zeros = "0".repeat(each(0, 1, 40))
  expect parse("{zeros}3", crew_count: 4) == Places { first: 3, last: 3 }
  expect parse("3-{zeros}3", crew_count: 4) == Places { first: 3, last: 3 }
  expect parse("{zeros}1-4", crew_count: 4) == Places { first: 1, last: 4 }
  expect parse("{zeros}9-10", crew_count: 12) == Places { first: 9, last: 10 }
}

test "place 0, a place past the last crew and a backward range are numeric, but pick nobody" {
  huge = "18446744073709551617"
  text = each("0", "00", "5", "0-2", "2-0", "2-5", "5-5", "3-02", huge, "1-{huge}", "{huge}-2")
  expect is_numeric(text)
  expect parse(text, crew_count: 4) is none
}

test "nothing else is a place or a range" {
  text =
    each("", "-", "2-", "-2", "+2", "1-+2", "1--2", "1-2-3", " 2", "1,2", "1–2", "٢", "2a", "A-C")
  expect not is_numeric(text)
  expect parse(text, crew_count: 4) is none
}
