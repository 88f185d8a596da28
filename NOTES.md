# Notes

## Open questions for the owner
SPEC.md leaves these open. Each says what the service does today.

- **Which days are there?** Monday to Friday. What's dated on a weekend is reported on Monday, so
  the next open day after a Friday is Monday. A holiday is a quiet day, signed off like any other.
- **Is a day signed off for one desk or for the bank?** For one desk, and in order.
- **When is a price stale?** When it isn't that day's own close. It doesn't stop a sign-off.
- **What's a position worth if its instrument has never had a close?** What it cost, and it's
  listed as stale.
- **What about the fraction of a share that a split leaves?** It's kept exactly. Cash in lieu is
  posted as a sale of that fraction.
- **Currencies, fees and dividends?** There's one currency, and there are no fees or dividends.

## What must always hold
1. My realized plus unrealized profit is my net cash plus the value of my open positions, to the
   cent.
2. A share split alone makes me no profit and no loss.
3. A day that has been signed off never changes.
4. No profit is lost or counted twice: market movement, new trading and corrections add up to the
   day's profit, and whatever is learned about a signed-off day is a correction on the next open one.
5. A sale is matched to my oldest purchases, and a purchase to my oldest short sales.
6. A trade that was accepted counts once, however often it's sent and whatever crashes.
7. A trader sees only their own desk. Only a system posts, and only a controller signs off.
