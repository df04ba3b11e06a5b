import ./ledger { ledger_of }

test "the later night is kept with its own orders, and on the same night the larger orders are" {
  (first, second, kept) = each(
    ((2, 120), (3, 100), (3, 100)),
    ((3, 100), (2, 120), (3, 100)),
    ((2, 100), (2, 110), (2, 110)),
    ((2, 110), (2, 100), (2, 110)),
  )
  var saved = Saved()
  for (index, demand_percent) in [first, second] {
    saved.keep_night(0, Night { index, demand_percent }, Moment.epoch())
  }

  expect (saved.night.index, saved.night.demand_percent) == kept
}

test "any night is read back, and opens with only its first orders" (index: u32, growths: u16) {
  var saved = Saved()
  saved.keep_night(
    0,
    Night { index: Int(index) + 1, demand_percent: 100 + 10 * Int(growths) },
    Moment.epoch(),
  )
  bakery = json.decode<Saved>(json.encode(saved)).opened()
  expect bakery.unsettled_night() == saved.night and clock.time_of_day(bakery.now()) == "21:00"

  ledger = ledger_of(bakery)
  expect ledger.ordered >= 876 and ledger.counts == [ledger.ordered, 0, 0, 0, 0, 0]
}
