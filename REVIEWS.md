# Reviews

## 2027-01-09, at 89be151

It found two bugs. Both take several splits in an instrument, and neither gives a wrong profit.

### Bugs, worst first

**1. A desk with many open lots and several splits can't sign off.**

- Input: desk `a` has the first day 2026-03-30. It makes 200,000 purchases of 100 X at 10.25, dated
  2026-01-05. X has ten splits of `1.012345679`, one on each weekday from 2026-01-06 to 2026-01-19,
  and closes at 11 on 2026-03-30. A controller reads that day, and signs it off at its revision.
- Right answer: 201. The day is the desk's open day, the revision is current, and the report takes
  3 s. The desk is within every limit in NOTES.md, and README.md describes a million trades.
- What it did: 413 `too_large`, "a change can write at most 67108864 bytes". A retry or a restart
  doesn't help, and the controller has nothing to make smaller. Days go in order, so no later day
  can be signed off either. With eight splits it gets 201.
- It also happened with 50,000 purchases and 48 such splits, and with 200,000 and 48 splits of
  `1.03`. A desk with 20,000 purchases in each of ten instruments, which all split daily by ratios
  with nine places, signed off ten days and then stuck.

**2. What a few splits leave of a holding can't all be sold.**

- Input: a desk whose first day is 2026-03-30 buys 100 X at 10 on 2026-01-05. X has four splits of
  `1.012345679`, from 2026-01-06 to 2026-01-09. On 2026-03-30 the desk sells all that it holds,
  which is `105.0304760676069334062409631618623681` shares.
- Right answer: the position can be closed. NOTES.md lets a quantity be finer "so that what they
  leave can be sold", and a test is named "whatever splits make of a purchase, it can be sold".
- What it did: 400 for the quantity, as that decimal or as the report's fraction, since both are
  over NOTES.md's 32 characters. Selling the first 32 characters leaves 623681e-34 shares, which
  gets 400 as a decimal, as a fraction and with an exponent. So the position stays open at 0.00, and
  is among the stale prices on every day that X has no close.
- After just two of those splits, the report's own `shares`,
  `1024843773789971041/10000000000000000`, gets 400 as a quantity. Its decimal is accepted.

### For the owner to decide

Each of these looks deliberate and was tried, and each could hurt a user.

- **An `Idempotency-Key` lasts a day.** Post a close of 10 with a key, and correct it to 11. A retry
  with the same key leaves 11 after 23 hours, but brings back 10 after 25, with no warning. A feed
  that replays Friday's batches on Monday would do that. Should keys last longer?
- **Cancelled trades use up a desk's 20,000 instruments for good.** After trades in 20,000 wrong
  instruments were all cancelled, a trade in a new one got 409, with the rest of its batch.
- **A split's mistyped year is accepted.** One dated 2072 got 200. No route lists splits, so nothing
  shows why the real date has none.
- **A report that takes over 60 s gets 504,** so there's no revision to sign off with. 200,000
  purchases and 55 splits of `1.012345679` were enough.
- **One late split can be too much for a change,** and can't be sent in parts. With 70 desks that
  each held 200,000 lots, it got 422 once and 200 on the retry. With 20 desks it took 0.5 s.

### What was tried, and held

All but the key's expiry, which needed a simulated clock, was tried on the built server.

- 400 random histories against a separate model in Python: two desks, backdated trades,
  cancellations, closes, withdrawals and splits, weekends, fractions, tied times and swings. All
  9,110 reports, lists of stale prices and paged lists of causes agreed. Signed-off days' lines and
  causes didn't change, with or without a kill and a restart.
- Odd numbers, times, dates, names and cursors, and unknown or repeated fields.
- A stranger, another desk's trader, the feed and the admin, on routes that aren't theirs.
- Two feeds that sent the same 600 late trades while two controllers signed off. Each trade counted
  once, and each day was signed with the figures that were read.
- A keyed retry after a withdrawal and a kill, and a second server on the same data, which exits.
- A journal that's cut short. An empty one is refused. One that's cut mid-line opens without what
  was cut, even a sign-off, and logs that it was torn.
- 2.4 million open lots on a desk, 200,000 lots with 10,000 denominators, and 200 late postings that
  each close or reopen 190,000 lots with no close, whose causes took 5.5 s.

## 2027-01-09, at 09a9609

This one looked at what the last didn't: months and years of use, upgrades, accounts, many desks and
the data's files. It found two more bugs. In both, a desk with a long history can't see what caused
an ordinary correction. Neither gives a wrong profit or stops a sign-off. The code hasn't changed
since the review above, so its two bugs are still open.

### Bugs, worst first

**3. Once a desk has traded an instrument six million times, no correction in it can be explained.**

- Input: desk `a` has the first day 2026-01-05, and buys 100 X at 10 that day. On each of the 60
  weekdays up to 2026-03-27, it makes 100,000 trades of 100 X at 10.25, buying and selling in turn.
  X closes at 11 each day, and each day is signed off. The feed then corrects the close for
  2026-03-27 to 12, and a controller asks for `GET /desks/a/days/2026-03-30/corrections`.
- Right answer: 200, with one cause, a `close` of 100.00. The desk holds one lot of 100 shares, and
  the report shows that correction in 0.01 s. It's within every limit in NOTES.md, at a tenth of the
  million trades that README.md describes for a day.
- What it did: 507 `over_memory` after 5 s, with "ask for less at a time". There's no less to ask
  for, since `?instrument=X&limit=1` gets the same. So does that day once it's signed off and the
  server is restarted, and so does the next day after one late trade in X. The day's `totals` are
  lost with it, though another instrument can still be asked for by name.
- After 55 days it still got 200, in 6 s. README.md gives the limit of 2 GB, but for a day with very
  many causes, and this day has one.

**4. A corrected file of closes takes longer to explain each week, until it gets 504.**

- Input: desk `a` has the first day 2026-01-05, and buys 100 each of 5,000 instruments at 10. On
  each of the 32 weekdays up to 2026-02-17, it makes a million trades of 100 at 10.25, spread evenly
  over them, buying and selling each in turn. All close at 11 each day, and each day is signed off.
  The feed then corrects the 5,000 closes for 2026-02-17 to 12, and a controller asks for
  `GET /desks/a/days/2026-02-18/corrections`.
- Right answer: within seconds, the first page of 5,000 causes of 100.00, with a total of 500000.00.
  The report shows those corrections in 0.06 s, and the volume is README.md's own example.
- What it did: 504 after 60 s, and again after a sign-off and a restart on an idle machine. The same
  correction took 4 s after 4 days, 15 s after 16 and 51 s after 28. That's for one page, of 50 at
  the default size. NOTES.md lets a list be stopped at 60 s, so the fault is that it takes so long.
- `?instrument=` still works, so it takes 5,000 requests to get the causes, and none has the totals.

### For the owner to decide

Each of these was tried, and could hurt a user.

- **A position that's closed on a day with no close isn't among the stale prices,** though its
  explanation rests on one. Hold 100 X from Monday's close of 10, and sell them at 20 on Tuesday,
  which has no close. That's 1000.00 of new trading, with no stale prices. With Tuesday's close of
  20, it's all market movement. If that close comes after the sign-off, no correction or cause shows
  it. Should such a position be listed?
- **An admin can't be removed.** A second one can be added by restarting with another `ADMIN_NAME`,
  but gets 403 `outranked` for removing or demoting the first, whose session goes on working. So one
  who leaves the bank can still give themselves a controller's account.
- **One feed can cancel another's trade.** Two systems each use the id `1001`, for different desks.
  The second gets 409, but its cancellation of `1001` gets 200 and cancels the first's trade, which
  can't be brought back under that id. Should a cancellation name its desk?
- **An `Idempotency-Key` protects only the account that sent it.** Post a close of 1 with a key, and
  correct it to 3. The same request from a second system account, such as a standby, brings back 1
  at once. README.md says that a key rules that out for 24 hours.
- **Memory grows with every day, and nothing can be archived.** One desk with 5,000 instruments,
  daily closes and 1,000 trades a day took 2.4 GB after 750 days. Under a limit of 512 MB and with no
  daily trades, its 93rd sign-off got 507. README.md's sizes are for a single day.
- **A first day with a mistyped year can't be moved once it's signed off.** The desk would have to
  sign off every weekday since, and its name can't be freed.

### What was tried, and held

All of it was tried on the built server.

- Upgrades. 60 random histories went through the builds of e45b856, 52027e2, fe0f4e7 and this one in
  turn. Signed-off days and their causes didn't change, and no trade that was sent again counted
  twice. From fe0f4e7 on, balances were compared with a separate model, and agreed. The oldest build
  refuses the newer data, and leaves it usable.
- Accounts: odd names and passwords, a new password, logging out, a name that's removed and reused,
  and a restart that names a controller as the admin. A key survives a new session or password, and
  is refused for another request. An account keeps 20 sessions, which README.md doesn't say.
- Twelve desks, each with 20,000 instruments and 200,000 lots, signing off at once while a feed
  posted, and then during a SIGTERM. Each got 201, and each sign-off was kept.
- 1,200 desks that hold the same 1,000 instruments. A batch of closes took 0.13 s, and their 1.2
  million stale positions 5 s.
- A signed-off day's million trades, all cancelled and booked again. Five million causes on one day,
  in 5,000 instruments, whose first page took 18 s. 500 daily splits that came late, whose causes
  took 36 s.
- The data's folder reached through a link, which works. With its files replaced or removed while in
  use, a posting gets 503. With a bit flipped in any of 25 places in the journal, it refuses to start.
- The years 1 and 9998, and desks, instruments and ids with names like `null`, `1e5` and `a..`.
