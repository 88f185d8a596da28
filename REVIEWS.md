# Reviews

## 2027-01-09, at 89be151

It found two bugs. Both take several splits in an instrument, and neither gives a wrong profit.

### Bugs, worst first

**1. A desk with many open lots and several splits can't sign off.**

- Input: desk `a` has the first day 2026-03-30. It makes 200,000 purchases of 100 X at 10.25, dated
  2026-01-05. X has ten splits of `1.012345679`, one on each weekday from 2026-01-06 to 2026-01-19,
  and closes at 11 on 2026-03-30. A controller reads that day, and signs it off at its revision.
- Right answer: 201. The day is the desk's open day, the revision is current, and the report takes
  3 s. The desk is within every limit in NOTES.md, and README.md describes a million trades.
- What it did: 413 `too_large`, "a change can write at most 67108864 bytes". A retry or a restart
  doesn't help, and the controller has nothing to make smaller. Days go in order, so no later day
  can be signed off either. With eight splits it gets 201.
- It also happened with 50,000 purchases and 48 such splits, and with 200,000 and 48 splits of
  `1.03`. A desk with 20,000 purchases in each of ten instruments, which all split daily by ratios
  with nine places, signed off ten days and then stuck.

**2. What a few splits leave of a holding can't all be sold.**

- Input: a desk whose first day is 2026-03-30 buys 100 X at 10 on 2026-01-05. X has four splits of
  `1.012345679`, from 2026-01-06 to 2026-01-09. On 2026-03-30 the desk sells all that it holds,
  which is `105.0304760676069334062409631618623681` shares.
- Right answer: the position can be closed. NOTES.md lets a quantity be finer "so that what they
  leave can be sold", and a test is named "whatever splits make of a purchase, it can be sold".
- What it did: 400 for the quantity, as that decimal or as the report's fraction, since both are
  over NOTES.md's 32 characters. Selling the first 32 characters leaves 623681e-34 shares, which
  gets 400 as a decimal, as a fraction and with an exponent. So the position stays open at 0.00, and
  is among the stale prices on every day that X has no close.
- After just two of those splits, the report's own `shares`,
  `1024843773789971041/10000000000000000`, gets 400 as a quantity. Its decimal is accepted.

### For the owner to decide

Each of these looks deliberate and was tried, and each could hurt a user.

- **An `Idempotency-Key` lasts a day.** Post a close of 10 with a key, and correct it to 11. A retry
  with the same key leaves 11 after 23 hours, but brings back 10 after 25, with no warning. A feed
  that replays Friday's batches on Monday would do that. Should keys last longer?
- **Cancelled trades use up a desk's 20,000 instruments for good.** After trades in 20,000 wrong
  instruments were all cancelled, a trade in a new one got 409, with the rest of its batch.
- **A split's mistyped year is accepted.** One dated 2072 got 200. No route lists splits, so nothing
  shows why the real date has none.
- **A report that takes over 60 s gets 504,** so there's no revision to sign off with. 200,000
  purchases and 55 splits of `1.012345679` were enough.
- **One late split can be too much for a change,** and can't be sent in parts. With 70 desks that
  each held 200,000 lots, it got 422 once and 200 on the retry. With 20 desks it took 0.5 s.

### What was tried, and held

All but the key's expiry, which needed a simulated clock, was tried on the built server.

- 400 random histories against a separate model in Python: two desks, backdated trades,
  cancellations, closes, withdrawals and splits, weekends, fractions, tied times and swings. All
  9,110 reports, lists of stale prices and paged lists of causes agreed. Signed-off days' lines and
  causes didn't change, with or without a kill and a restart.
- Odd numbers, times, dates, names and cursors, and unknown or repeated fields.
- A stranger, another desk's trader, the feed and the admin, on routes that aren't theirs.
- Two feeds that sent the same 600 late trades while two controllers signed off. Each trade counted
  once, and each day was signed with the figures that were read.
- A keyed retry after a withdrawal and a kill, and a second server on the same data, which exits.
- A journal that's cut short. An empty one is refused. One that's cut mid-line opens without what
  was cut, even a sign-off, and logs that it was torn.
- 2.4 million open lots on a desk, 200,000 lots with 10,000 denominators, and 200 late postings that
  each close or reopen 190,000 lots with no close, whose causes took 5.5 s.
