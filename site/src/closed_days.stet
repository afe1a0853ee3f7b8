// The days whose actual sales have been entered. They're the first of the season, in order.
must not panic

import ./calendar
import ./money { Price }
import ./shoppers { Count }
import ./staircase { Staircase, Step }

// `awaited` is the cut that the day's visitors were waiting for, as it was planned when it closed.
pub data ClosedDay { sold: Count, price: Price, awaited: Step? }

// Whether these days could have been played under this staircase: each has the staircase's price,
// and its visitors waited for nothing but a lower one on a later day.
pub fn fit(closed: [ClosedDay], stairs: Staircase) -> Bool {
  claim result
    == (closed.size <= calendar.days and every day in 0..closed.size {
      closed[day].price == stairs.step_on(day).price
        and if closed[day].awaited is some(cut) { cut.day > day and cut.price < closed[day].price }
    })

  if closed.size > calendar.days { return false }
  for day, past in closed {
    if past.price != stairs.step_on(day).price { return false }
    if past.awaited is some(cut) and (cut.day <= day or cut.price >= past.price) { return false }
  }

  true
}
