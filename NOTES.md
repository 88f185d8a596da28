# Notes

## What must always hold
1. My realized plus unrealized profit is my net cash plus the value of my open positions, to the
   cent.
2. A share split alone makes me no profit and no loss.
3. A day that has been signed off never changes, and neither do its causes. A late posting is a
   cause on at most one day for each desk.
4. No profit is lost or counted twice: market movement, new trading and corrections add up to the
   day's profit, and whatever is learned about a signed-off day is a correction on the next open one.
5. On every day, each instrument's causes add up to its correction in the report, to the cent, and
   their totals add up to the desk's.
6. A sale is matched to my oldest purchases, and a purchase to my oldest short sales.
7. A batch that was accepted survives any crash, and one that was refused changes nothing. A trade
   counts once however often it's sent, and sending any batch twice running leaves everything as
   sending it once did.
8. A trader sees only their own desk, and nothing that they're sent depends on what other desks do.
   Only a system posts, and only a controller signs off.
9. A day is signed off only with the figures of the revision that the controller named.
10. A number means the same however it's written.
11. A close, a withdrawal or a split reaches every desk that holds its instrument.
12. Posting a close for a date that had none, and then withdrawing it, leaves my profit to date as it
    would have been without either.
13. If I can read a day's report, I can sign it off and see what a corrected close did, however many
    past trades and open lots the desk has, and however often they've split. No number of causes
    stops a sign-off either.
14. If a day's missing close could change any of a position's figures, that position is among the
    day's stale prices when it's signed off.

## Other rules

### Days and sign-offs
- The days are Monday to Friday. What's dated on a weekend is reported on Monday, so the next open
  day after a Friday is Monday. A holiday is a quiet day, signed off like any other.
- A desk starts on a weekday, which can be moved until it's signed off. Earlier trades make up its
  opening positions, and their profit until then is a correction on its first day.
- A trade, a close or a withdrawal is refused until its date has begun in some time zone. A split
  may be posted ahead. A day can be signed off once it has begun in UTC.
- Something backdated to a day that isn't signed off changes that day, and isn't a correction. Nor
  is a posting late if it's dated on the weekend after the last signed-off day.
- A sign-off's 400 for a missing `?revision=` has the field `revision`, and anyone but a controller
  gets 403 first. Its 409 is `report_changed`, even if the news arrives while it's worked out.

### Trades
- Trades are matched by date, then by time, and then in the order that they arrived. One with no
  time comes after those that have one.
- A time has no zone, and its seconds have up to 9 decimal places. A trade that an earlier version
  saved has only 3, and is compared to that precision if it's posted again.
- A trade's id is unique across the bank. Other terms under a used id get 409, so to amend a trade,
  cancel it and post a new one.
- A cancelled trade is treated as if it had never happened. A cancellation that comes before its
  trade gets 404, with its whole batch.

### Closes and splits
- A position with no close on or before the day is worth what it cost.
- A split takes effect at the start of its date, so that date's trades and close are in new shares.
  A ratio of 1 withdraws one.
- A withdrawn close is treated as if it had never been posted, but one that it had replaced doesn't
  come back. Withdrawing where there's no close counts as `already_known`.
- A stale price doesn't stop a sign-off, and a signed-off day's stale prices are those that it was
  signed with.
- For stale prices, the shares at a day's start are as now known, and Monday starts where Friday
  ended. A position that ends closed has "0" shares and a value of "0.00", and is listed even if the
  report has no line for it.

### Causes and pages
- A late trade or cancellation is listed even at 0.00. Any other cause is left out at 0.00. Causes
  that cancel out are listed, even if the report has no line for their instrument.
- A batch's items arrive in their order. An instrument has at most one `unrecorded` cause on a day,
  ahead of its others.
- A cancellation's `posted_at` and `posted_by` are its own, and its other fields are its trade's.
- A page of trades has the id of its last trade as `next`. A page of causes has one that's good only
  for that desk and day. In either list, a `from` that isn't in it gets the first page.

### Numbers
- There's one currency, and there are no fees or dividends.
- A fraction of a share is kept exactly. Cash in lieu is posted as a sale of that fraction.
- Each trade's cash, each position's value and each open lot's cost are rounded once to the nearest
  cent, with ties going to the even one.
- A quantity or a ratio is over 0, and a price is 0 or more. Each has up to 9 decimal places or a
  denominator of up to 10,000. A quantity may be finer by the denominators of its instrument's
  splits up to its date, which have to be posted first.
- A decimal may have an exponent, but a fraction may not. It's accepted just when its own text is
  short enough and its shortest plain decimal would be accepted. That has no 0 before its point, as
  in `.5`, and for zero it's `0`, however large the exponent.

### Users and limits
- A user has one role, and changing it signs them out.
- A desk's name, an instrument and a trade's id have up to 64 letters, digits and `-_.:`, and case
  matters. A desk can trade 20,000 instruments in all, counting those that are closed or cancelled.
- A batch that takes over 10 s to apply gets 422.
- A report, or a list of causes or stale prices, that takes over 60 s to work out is stopped, with an
  error. A sign-off has three minutes, and other changes wait while it's saved.
