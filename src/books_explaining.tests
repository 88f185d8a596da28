import random
import ./model

data ModelCause { instrument: Text, kind: Kind, cents: Int, date: Date? = none }

// The causes that the books give for one of the rates desk's days.
fn World.causes(self, day: Date) -> List<ModelCause> {
  @ledger.explain("rates", day, @report(day).lines, none).map(cause => ModelCause {
    instrument: cause.instrument,
    kind: cause.kind,
    cents: cents(cause.amount),
    date: cause.posting?.date,
  })
}

// The open day's correction for an instrument, by the model.
fn World.correction(self, which: Int) -> Int {
  eve = weekdays[@days_signed()]
  @models[which].figures(eve, eve).profit() - @signed_figures[which].profit()
}

// Each instrument's whole correction, as one cause.
fn World.lumps(self, kind: Kind) -> List<ModelCause> {
  all = List.filled_by(2, which => ModelCause {
    instrument: instruments[which],
    kind,
    cents: @correction(which),
  })

  all.filter(cause => cause.cents != 0)
}

// Posts something, and returns the cause that it should be, if any.
fn World.post_and_explain(edit self, edit rng: random.Rng) -> ModelCause? {
  (models, corrections) = (copy @models, [@correction(0), @correction(1)])
  @post_something(edit rng)
  (was, plain) = (models[@which], @models[@which])
  moved = @correction(@which) - corrections[@which]
  (kind, day) = if plain.trades.size > was.trades.size {
    (Kind.trade, @day)
  } else if plain.trades != was.trades {
    var at = 0
    while plain.trades[at] == was.trades[at] { at += 1 }
    (Kind.cancellation, plain.trades[at].day)
  } else {
    if moved == 0 { return none }
    (if plain.closes != was.closes { Kind.close } else { Kind.split }, @day)
  }

  if day > weekdays[@days_signed()] { return none }
  ModelCause { instrument: instruments[@which], kind, cents: moved, date: date_of(day) }
}

// Leaves the books as they're read from a version that kept no late postings.
fn Books.forget_late_postings(edit self) {
  @late_postings.clear()
  for key in @signed_days.all().keys() {
    _ = @signed_days.update(key, signed => { signed.late_count = 0 })
  }
}

test "whatever is posted and signed off, every day's causes agree with the model" (seed: u32) {
  set_time_limit(120s)
  var rng = random.new(seed), world = world_of_three_desks()

  // Until the upgrade, nothing is recorded.
  var open = List<ModelCause>(), signed = List<List<ModelCause>>(), steps_to_upgrade = rng.below(40)
  while world.days_signed() < weekdays.size - 1 {
    match rng.below(10) {
      0 => {
        world.sign_off_with_models()
        signed.push(replace(edit open, []))
      }
      1 => {
        _ = world.ledger.sign_off_open_day(other_desks[rng.below(2)])
      }
      else => if world.post_and_explain(edit rng) is some(cause) { open.push(cause) }
    }

    if world.days_signed() == 0 {
      open = world.lumps(:opening)
    } else if steps_to_upgrade > 0 {
      steps_to_upgrade -= 1
      world.ledger.forget_late_postings()
      open = world.lumps(:unrecorded)
    }

    open.sort_by(cause => cause.instrument[..])
    expect world.causes(world.status().open_day) == open
    expect world.causes(calendar.next_weekday(world.status().open_day)).is_empty()
    for at, listed in signed { expect world.causes(date_of(weekdays[at + 1])) == listed }
  }
}

// Whatever reads those gets slower with every day that the desk trades.
test "corrected closes are explained without the trades of any other day" (seed: u32) {
  var rng = random.new(seed), world = world_of_three_desks()
  for _ in 0..rng.below(30) { world.post_something(edit rng) }
  for which in 0..instruments.size { world.post_close(which, 0, 7_000) }
  for _ in 0..=rng.below(6) { _ = world.ledger.sign_off_open_day("rates") }
  DeskStatus { open_day: day, .. } = world.status()
  for _ in 0..=rng.below(5) {
    world.post_close(rng.below(2), rng.below(model.last_day + 1), rng.below(20_000))
  }

  listed = world.causes(day)
  if rng.below(2) == 0 {
    _ = world.ledger.sign_off_open_day("rates")
    for _ in 0..rng.below(30) { world.post_something(edit rng) }
  }

  for (id, Trade { terms, .. }) in world.ledger.trades.all().to_list() {
    if not calendar.previous_weekday(day) < terms.date <= day { world.ledger.trades.remove(id) }
  }

  expect world.causes(day) == listed
}

test "what arose before late postings were recorded is one cause, ahead of the rest" {
  var world = world_of_one_desk()
  for (id, shares, tenths) in [("t1", 100, 100), ("t2", 50, 104)] {
    terms = Terms {
      ..purchase(),
      quantity: Fraction.whole(shares),
      price: Fraction.ratio(tenths, 10),
    }

    _ = world.ledger.post_trade(id, terms, by_feed())
  }

  _ = world.ledger.post_close("ACME", monday, Fraction.whole(11), by_feed())
  _ = world.ledger.sign_off_open_day("rates")
  _ = world.ledger.cancel_trade("t2", by_feed())
  world.ledger.forget_late_postings()
  _ = world.ledger.post_close("ACME", monday, Fraction.ratio(21, 2), by_feed())
  expect world.causes(date_of(4)) == [
    ModelCause { instrument: "ACME", kind: :unrecorded, cents: -3_000 },
    ModelCause { instrument: "ACME", kind: :close, cents: -5_000, date: monday },
  ]
}
