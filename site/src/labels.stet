// The labels that stand beside a day on a chart of the season. Near New Year one would stick out of
// its chart, so it turns to the left or is left out.
import ./calendar

// A label keeps its size while its chart stretches, so this is the room that it's allowed, in days.
pub table Label     | days: Int {
  today             | 4
  sold_out          | 4
  ticket            | 6
  stock_flag        | 10
  ticket_on_a_phone | 14
}

pub fn Label.would_stick_out(self, from_day: Int) -> Bool { from_day + @days > calendar.days }

test "each label has room up to its own last day" {
  for (label, last) in [
    (Label.today, 52),
    (Label.sold_out, 52),
    (Label.ticket, 50),
    (Label.stock_flag, 46),
    (Label.ticket_on_a_phone, 42),
  ] {
    expect not label.would_stick_out(last) and label.would_stick_out(last + 1)
  }
}
