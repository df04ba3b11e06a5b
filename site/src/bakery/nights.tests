import ../ledger

test "orders grow only after a night on which none was missed" {
  set_time_limit(120s)
  (percent, next) = each((20, 30), (150, 150))
  var bakery = Bakery { ..Bakery(), demand_percent: percent }
  bakery.run_until(clock.day)
  expect bakery.demand_percent == next
  expect bakery.total(it => it.delivered + it.missed) == 0
}

test "a later night opens at dusk, runs on real belts, and is settled at its own dawn" {
  set_time_limit(120s)
  (index, percent, next) = each((1, 20, 30), (3, 150, 150), (1_000_000, 50, 60))
  night = Night { index, demand_percent: percent }
  var bakery = Bakery.at_dusk(layout.first_floor(), night)
  expect clock.time_of_day(bakery.now()) == "21:00" and clock.night_of(bakery.now()) == index

  dusk = bakery.now()
  for hour in 1..=9 {
    bakery.run_until(dusk + hour * clock.hour - 1)
    bakery.expect_journeys_on_belts()
    bakery.expect_ovens_at_heat()
  }

  expect bakery.unsettled_night() == night
  tomorrow = Night { index: index + 1, demand_percent: next }
  for time in [clock.night_length, clock.day - 1, clock.day] {
    bakery.run_until(dusk + time)
    expect bakery.unsettled_night() == tomorrow
  }

  expect ledger.ledger_of(bakery).ordered
    == ledger.ledger_of(Bakery.at_dusk(bakery.floor, tomorrow)).ordered
}

test "a rush order that's taken just before dusk is one of the next night's" {
  set_time_limit(120s)
  var bakery = Bakery { ..Bakery(), demand_percent: 0 }
  bakery.run_until(clock.day - 10)
  expect bakery.is_resting()
  _ = bakery.rush(:croissant)
  expect not bakery.is_resting()
  bakery.run_until(clock.day)
  expect bakery.tonight(:croissant).ordered
    == 1 + demand.orders_at(0, :croissant, bakery.demand_percent)
  expect ledger.ledger_of(bakery).pieces(:dough) == 12
  bakery.run_until(clock.day + 10 * clock.hour)
  tally = bakery.tonight(:croissant)
  expect tally.ordered == tally.delivered + tally.missed
}
