import ./ledger { ledger_of }

test "the later night is kept with its own orders, and on the same night the larger orders are" {
  (first, second, kept) = each(
    ((2, 120), (3, 100), (3, 100)),
    ((3, 100), (2, 120), (3, 100)),
    ((2, 100), (2, 110), (2, 110)),
    ((2, 110), (2, 100), (2, 110)),
  )
  var saved = Saved()
  for (index, demand_percent) in [first, second] {
    saved.keep_night(0, Night { index, demand_percent }, Moment.epoch())
  }

  expect (saved.night.index, saved.night.demand_percent) == kept
}

test "any night is read back, and opens with only its first orders" (index: u32, growths: u16) {
  var saved = Saved()
  saved.keep_night(
    0,
    Night { index: Int(index) + 1, demand_percent: 100 + 10 * Int(growths) },
    Moment.epoch(),
  )
  bakery = json.decode<Saved>(json.encode(saved)).opened()
  expect bakery.unsettled_night() == saved.night and clock.time_of_day(bakery.now()) == "21:00"

  ledger = ledger_of(bakery)
  expect ledger.ordered >= 876 and ledger.counts == [ledger.ordered, 0, 0, 0, 0, 0]
}

test "a tab restarts for a Start over, else for a floor, else for a later night from before it loaded" {
  (loaded_at, later) = (Moment.epoch() + 1h, Night { index: 1 })
  var saved = Saved()
  saved.keep_night(0, later, loaded_at - 1ms)
  expect saved.reason_to_restart(Saved(), Night {}, loaded_at) == some(:night_recovered)

  // Neither this tab's own dawn nor another's since it loaded is a reason.
  expect saved.reason_to_restart(Saved(), later, loaded_at) is none
  expect saved.reason_to_restart(Saved(), Night {}, loaded_at - 1ms) is none

  saved.keep_floor(0, plan.plan_of(layout.first_floor()))
  seen = copy saved
  expect saved.reason_to_restart(Saved(), Night {}, loaded_at) == some(:floor_changed)
  expect saved.reason_to_restart(seen, later, loaded_at) is none

  saved.start_over()
  expect saved.reason_to_restart(seen, later, loaded_at) == some(:started_over)
}
