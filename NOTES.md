# Notes

## Open questions for the owner
SPEC.md leaves these open. Each says what the service does today.

- **Which days are there?** Monday to Friday. What's dated on a weekend is reported on Monday, so
  the next open day after a Friday is Monday. A holiday is a quiet day, signed off like any other.
- **Is a day signed off for one desk or for the bank?** For one desk, and in order.
- **When is a price stale?** When it isn't that day's own close. It doesn't stop a sign-off.
- **What's a position worth if its instrument has never had a close?** What it cost, and it's
  listed as stale.
- **What about the fraction of a share that a split leaves?** It's kept exactly. Cash in lieu is
  posted as a sale of that fraction.
- **Currencies, fees and dividends?** There's one currency, and there are no fees or dividends.
- **Should the admin be kept from the books?** Only the admin's own account is. They choose each new
  user's first password, so they can add a controller and log in as one.
- **Which of two closes or splits for one date wins?** The last to arrive, even if it's a late retry
  with no idempotency key. A close can be replaced, but not withdrawn.
- **What about a cancellation that arrives before its trade?** It gets 404, with its whole batch,
  and has to be sent again. The alternative is to hold it until the trade comes.
- **Are trades' ids secret?** No. If a feed numbers them across the bank, a trader can tell the
  bank's volume from their own.

## What must always hold
1. My realized plus unrealized profit is my net cash plus the value of my open positions, to the
   cent.
2. A share split alone makes me no profit and no loss.
3. A day that has been signed off never changes.
4. No profit is lost or counted twice: market movement, new trading and corrections add up to the
   day's profit, and whatever is learned about a signed-off day is a correction on the next open one.
5. A sale is matched to my oldest purchases, and a purchase to my oldest short sales.
6. A trade that was accepted counts once, however often it's sent and whatever crashes.
7. A trader sees only their own desk, and nothing that they're sent depends on what other desks do.
   Only a system posts, and only a controller signs off.
8. A day is signed off only with the figures of the revision that the controller named.
9. A number means the same however it's written.

## Other rules
- Trades are matched by date, then by time, and then in the order that they arrived. One with no
  time comes after those that have one.
- A time has no zone, and its seconds have up to 9 decimal places. A trade that an earlier version
  saved has only 3, and is compared to that precision if it's posted again.
- A trade's id is unique across the bank. Other terms under a used id get 409, so to amend a trade,
  cancel it and post a new one. A cancelled trade stays cancelled if it's posted again.
- A page of trades has the id of its last trade as `next`. A `from` that isn't in that list gets the
  first page.
- A cancelled trade is treated as if it had never happened.
- A split takes effect at the start of its date, so that date's trades and close are in new shares.
  An older close is divided by the ratio.
- A close or a split replaces any other for its instrument and date. A ratio of 1 withdraws a split.
- A trade or a close is refused until its date has begun in some time zone. A split may be posted
  ahead. A day can be signed off once it has begun in UTC.
- Something backdated to a day that's still open changes that day, and isn't a correction.
- A desk starts on a weekday, which can be moved until it's signed off. Earlier trades make up its
  opening positions, and their profit until then is a correction on its first day.
- A sign-off without `?revision=` gets 400 with the field `revision`, or 403 if it isn't a
  controller's. It gets 409 `report_changed` if something for that day has arrived since that
  revision, even while the sign-off is worked out.
- A signed-off day's stale prices are those that it was signed with.
- Each trade's cash, each position's value and each open lot's cost are shares times a price,
  rounded once to the nearest cent, with ties going to the even one.
- A quantity or a ratio is over 0, and a price is 0 or more. Each has up to 32 characters, and up to
  9 decimal places or a denominator of up to 10,000.
- A decimal may have an exponent, but a fraction may not. It's accepted just when its own text has
  up to 32 characters and its shortest plain decimal would be accepted. That has no 0 before its
  point, as in `.5`, and for zero it's `0`, however large the exponent.
- A quantity may be finer by the denominators of its instrument's splits up to its date, so that
  what they leave can be sold. The split has to be posted before that sale.
- A desk's name, an instrument and a trade's id have up to 64 letters, digits and `-_.:`, and case
  matters. A desk can trade 20,000 instruments in all, counting those that are closed or cancelled.
- A user has one role, and changing it signs them out. The admin can't read books, post or sign off.
- A report or a list of stale prices that takes over 60 s to work out is stopped, with an error.
