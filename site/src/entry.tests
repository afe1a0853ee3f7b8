test "spaces round a number, and blank lines at the end, are ignored" {
  expect sales_in(" 5\t\r\n\u{a0}04 \n0\n\n  \n", 1600) == [5, 4, 0]
  expect sales_in("", 1600) == [] and sales_in(" \n\n", 1600) == []
}

test "all 56 days can be entered, and the whole shipment" {
  expect sales_in("0\n".repeat(56) + "\n\n", 1) == List.filled(56, 0)
  expect sales_in("1000\n600\n0", 1600) == [1000, 600, 0]
}

test "a line is nothing but digits" {
  line = each("", " ", "-1", "-0", "+5", "2.5", "2.0", "1,000", "1 2", "1e2", "five", "５")
  expect sales_in("5\n{line}\n4", 1600) fails Refusal { line: 2, fault: :not_a_number }
}

test "the first line at fault is named, whatever its fault" {
  expect sales_in("\n5", 1600) fails Refusal { line: 1, fault: :not_a_number }
  expect sales_in("1000\n601\nx", 1600) fails Refusal { line: 2, fault: :over_shipment }
  expect sales_in("x\n1000\n601", 1600) fails Refusal { line: 1, fault: :not_a_number }
  expect sales_in("1\n" + "9".repeat(40), 1600) fails Refusal { line: 2, fault: :over_shipment }
  expect sales_in("0\n".repeat(57) + "x", 1600) fails Refusal { line: 57, fault: :past_new_year }
  expect sales_in("1\n".repeat(57), 55) fails Refusal { line: 56, fault: :over_shipment }
}

test "the box's own text reads back as the same sales" (numbers: List<u8>) {
  sales = numbers[..min(numbers.size, calendar.days)].map(sold => Count(sold))
  expect sales_in(text_of(sales), 20_000) == sales
}
