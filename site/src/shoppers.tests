import ./samples { MarketParts, StairsParts, round_market, round_stairs, stairs_of }

fn before_opening(market: Market, stairs: Staircase) -> List<Crowd> {
  Outlook(market, stairs, [], market.waiting).crowds()
}

test "shoppers wait only in the last days before a cut, and come back on its day" {
  found = before_opening(round_market(), round_stairs())
  expect found[12] == Crowd { walked_in: 10 }
  expect found[13] == Crowd { walked_in: 8 } and found[19] == Crowd { walked_in: 8 }

  // For seven days, two of the ten held out, and half of the twenty who'd pay $160 came back.
  expect found[20] == Crowd { walked_in: 30, came_back: 70, held_out: 14 }
  expect found[21] == Crowd { walked_in: 30 }
  expect found[40] == Crowd { walked_in: 50, came_back: 70, held_out: 42 }
  expect found[55] == Crowd { walked_in: 50 }
}

test "a shopper who can see two cuts waits for the deeper one" {
  market = Market { ..round_market(), waiting: Waiting { come_back: 50, hold_out: 20, days: 10 } }
  found = before_opening(market, stairs_of([(0, 200), (20, 160), (27, 120)]))

  // Days 10 to 16 see only the first cut. Days 17 to 19 see both, and 20 to 26 the second.
  expect found[20] == Crowd { walked_in: 24, came_back: 70, held_out: 14 }
  expect found[27] == Crowd { walked_in: 50, came_back: 3 * 20 + 7 * 10, held_out: 3 * 2 + 7 * 6 }
}

test "a trickle of shoppers isn't rounded away" {
  market = Market { ..round_market(), traffic: [10, 10, 10, 0, 0, 0, 0, 25] }
  expect before_opening(market, stairs_of([(0, 200)])).sum(crowd => crowd.total()) == 5
}

test "a shopper is counted on the day that the fractions add up to a whole one" {
  // Three sevenths of a shopper would pay $200 on each day of the first week, and none after that.
  market = Market { ..round_market(), traffic: [30, 0, 0, 0, 0, 0, 0, 0] }
  expect before_opening(market, stairs_of([(0, 200)]))[..8].map(crowd => crowd.walked_in)
    == [0, 0, 1, 0, 1, 0, 1, 0]
}

test "the fraction of a shopper who'd have waited for one cut is carried on to the next" {
  found = before_opening(round_market(come_back: 34, hold_out: 15), round_stairs())

  // A shopper and a half hold out each day before the first cut, and four and a half before the
  // next.
  expect found[13..20].map(crowd => crowd.walked_in) == [9, 8, 9, 8, 9, 8, 9]
  expect found[20].held_out == 10 and found[40].held_out == 32

  // Each cut brings back 47.6 shoppers.
  expect found[20].came_back == 47 and found[40].came_back == 48
}

test "holding out moves buyers later, and loses none" (market: MarketParts, stairs: StairsParts) {
  patient = market.build()
  eager = Market { ..patient, waiting: Waiting { ..patient.waiting, hold_out: 0 } }
  (later, sooner) = (before_opening(patient, stairs.build()), before_opening(eager, stairs.build()))

  expect later.sum(crowd => crowd.total()) == sooner.sum(crowd => crowd.total())
  for day in 0..calendar.days {
    expect later[..day].sum(crowd => crowd.total()) <= sooner[..day].sum(crowd => crowd.total())
  }
}

// The model follows fractions of shoppers, in floats, and shares no code with `crowds`.
fn model_share(market: Market, price: F64) -> F64 {
  var share = 0.0
  for knot, percent in market.curve.percents {
    nearness = 1.0 - (price - 40.0 - 20.0 * F64(knot)).abs() / 20.0
    share += max(nearness, 0.0) * F64(percent) / 100.0
  }

  share
}

fn model_buyers_by(last: Int, market: Market, stairs: Staircase) -> F64 {
  var buyers = 0.0
  for day in 0..=last {
    visitors = F64(market.traffic[day / 7]) / 7.0
    today = stairs.steps.filter(step => step.day <= day).min_by(step => step.price)
      else panic("the season opens with a price")
    best = stairs.steps
        .filter(step => step.day <= day + market.waiting.days)
        .min_by(step => step.price)
      else panic("the opening price is always in sight")
    willing = visitors * model_share(market, F64(today.price.units) / 100.0)
    tempted = visitors * model_share(market, F64(best.price.units) / 100.0) - willing
    buyers += if best.day <= last {
      willing + tempted * F64(market.waiting.come_back) / 100.0
    } else {
      willing * F64(100 - market.waiting.hold_out) / 100.0
    }
  }

  buyers
}

test "the crowds stay within three shoppers of a model that doesn't round" (
  market: MarketParts,
  stairs: StairsParts,
  last: Day,
) {
  // Each of the three tallies is out by less than one.
  counted = before_opening(market.build(), stairs.build())[..last + 1].sum(crowd => crowd.total())
  expect (F64(counted) - model_buyers_by(last, market.build(), stairs.build())).abs() < 3.0
}
