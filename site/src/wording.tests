import ./samples { round_stairs }

fn say(change: Change) -> Text { instruction(round_stairs(), change) }

expect say(:add(1, Step { day: 9, price: 180 })) == "Add a cut to $180.00 on Nov 15."
expect say(:remove(2)) == "Drop the Dec 16 cut."
expect say(:move(0, Step { day: 0, price: 190 })) == "Open at $190.00 instead of $200.00."

expect say(:move(1, Step { day: 20, price: 150 }))
  == "Make the Nov 26 cut $150.00 instead of $160.00."

expect say(:move(1, Step { day: 25, price: 160 })) == "Put off the Nov 26 cut until Dec 1."

expect say(:move(1, Step { day: 9, price: 150 }))
  == "Bring the Nov 26 cut forward to Nov 15, and make it $150.00 instead of $160.00."
