// Lemmas about a list of lots.
part of holding

proof fn adding_a_lot(lots: [Lot], lot: Lot) {
  claim shares_in(lots + [lot]) == shares_in(lots).plus(lot.shares.exact())

  rational.adding_zero(lot.shares.exact())
  if lots.first() is some(oldest) {
    adding_a_lot(lots[1..], lot)
    rational.sum_regroups(oldest.shares.exact(), shares_in(lots[1..]), lot.shares.exact())
  }
}

proof fn total_is_on_side(lots: [Lot], side: Int) {
  require are_on_side(lots, side)
  claim shares_in(lots).sign() == if lots.size == 0 { 0 } else { side }

  if lots.first() is some(oldest) {
    total_is_on_side(lots[1..], side)
    rational.adding_zero(oldest.shares.exact())
    rational.sign_of_sum(oldest.shares.exact(), shares_in(lots[1..]))
  }
}

// Setting a trade against the oldest lot moves shares between the two, and loses none.
proof fn netting_keeps_total(oldest: Rational, newer: Rational, trade: Rational) {
  claim newer.plus(oldest.plus(trade)) == oldest.plus(newer).plus(trade)
  claim oldest.plus(trade).plus(newer).plus(rational.zero()) == oldest.plus(newer).plus(trade)

  rational.sum_regroups(newer, oldest, trade)
  rational.adding_zero(oldest.plus(trade).plus(newer))
}

// What's left of a trade, once it has closed all that it can, goes on the same side as the rest.
proof fn after_closing(lots: [Lot], side: Int, opened: Lot) {
  require are_on_side(lots, side), lots.size == 0 or opened.shares.exact().sign() * side >= 0

  spec total = shares_in(lots).plus(opened.shares.exact())
  claim if opened.shares.exact().sign() == 0 {
    shares_in(lots) == total and are_on_side(lots, total.sign())
  } else {
    shares_in(lots + [opened]) == total and are_on_side(lots + [opened], total.sign())
  }

  adding_a_lot(lots, opened)
  total_is_on_side(lots, side)
  rational.only_zero_has_no_sign(opened.shares.exact())
  rational.adding_zero(shares_in(lots))
  rational.adding_zero(opened.shares.exact())
  rational.sign_of_sum(shares_in(lots), opened.shares.exact())
}

proof fn splitting_scales(before: [Lot], after: [Lot], ratio: Rational, side: Int) {
  require ratio.sign() == 1, are_on_side(before, side), are_split(after, before, ratio)
  claim shares_in(after) == shares_in(before).times(ratio) and are_on_side(after, side)

  prove every at in 0..before.size { after[at].shares.exact().sign() == side } by {
    rational.sign_of_product(before[at].shares.exact(), ratio)
  }

  if before.first() is some(oldest) {
    splitting_scales(before[1..], after[1..], ratio, side)
    rational.product_distributes(oldest.shares.exact(), shares_in(before[1..]), ratio)
  }
}
