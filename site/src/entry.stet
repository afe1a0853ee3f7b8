// Reads the text of the Actual sales box, which has a line for each day from the first.
must not panic

import unicode
import ./calendar
import ./season { Units }
import ./shoppers { Count }

pub type Fault = past_new_year | not_a_number | over_shipment

// Lines are counted from one.
pub data Refusal { line: Size, fault: Fault }

pub fn text_of(sales: [Count]) -> Text { sales.map(sold => "{sold}").join("\n") }

pub fn sales_in(text: Str, shipment: Units) -> List<Count> fails Refusal {
  claim if succeeds { result.size <= calendar.days and result.sum() <= shipment }

  var lines = text.lines().map(line => unicode.trim(line))
  while lines.last() == "" { _ = lines.pop() }

  // A number with too many digits to read is still a number, and over any shipment.
  checked(lines.map(line => line.bytes.parse_size_clamped()), shipment)
}

// A line that isn't a whole number is none.
fn checked(lines: [Size?], shipment: Units) -> List<Count> fails Refusal {
  claim succeeds == are_acceptable(lines, shipment)
  claim if succeeds {
    result.size == lines.size and every i, sold in result { lines[i] == sold }
  }

  claim if succeeds { result.sum() <= shipment }

  // The line that's named is the first at fault.
  claim if fails refusal {
    1 <= refusal.line <= lines.size
      and are_acceptable(lines[..refusal.line - 1], shipment)
      and not are_acceptable(lines[..refusal.line], shipment)
  }

  var sales = List<Count>(), total = 0
  for day, number in lines {
    line = day + 1
    if day >= calendar.days { fail Refusal { line, fault: :past_new_year } }
    sold = number else fail Refusal { line, fault: :not_a_number }
    if sold > shipment - total { fail Refusal { line, fault: :over_shipment } }
    total += sold
    sales.push(sold)
  }

  sales
}

spec fn are_acceptable(lines: [Size?], shipment: Units) -> Bool {
  lines.size <= calendar.days
    and (every number in lines { number is not none })
    and lines.sum(number => number else 0) <= shipment
}
