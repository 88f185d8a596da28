# Explaining a desk's profit

An HTTP service that builds each trading desk's positions from trades, splits and closing prices,
and splits each day's profit three ways:

- **Market movement** is what the desk would have made that day without trading.
- **New trading** is what the day's trades added to that, with what's left open valued at the close.
- **Corrections** are what has since been learned about signed-off days. They appear once, on the
  desk's first open day, which lists the late postings that caused them. A posting is late if it's
  dated on or before the desk's last signed-off day.

SPEC.md is the brief, and NOTES.md has what was decided where it's silent.

## Running it

    stet build
    ADMIN_NAME=admin ADMIN_PASSWORD='change this one' tmp/main

It listens on `HOST` and `PORT` (127.0.0.1:8080), and keeps its data in the folder `DATA` (data).
With curl and python3, in another shell:

```sh
api() { curl -s "127.0.0.1:8080$3" -X "$2" -H "Authorization: Bearer $1" \
  -H 'Content-Type: application/json' -d "$4"; echo; }
field() { python3 -c 'import json, sys; print(json.load(sys.stdin)[sys.argv[1]])' "$1"; }
log_in() { curl -s 127.0.0.1:8080/login -d "name=$1&password=$2" | field token; }

admin=$(log_in admin 'change this one')
api $admin PUT /desks/equities '{"first_day": "2027-01-04"}'
api $admin POST /users '{"name": "feed", "password": "feed secret", "role": "system"}'
api $admin POST /users '{"name": "cora", "password": "cora secret", "role": "controller"}'
feed=$(log_in feed 'feed secret') cora=$(log_in cora 'cora secret')

# Buy 100 at 10 on Monday, which closes at 11. Monday is signed off with a profit of 100.00.
api $feed POST /trades '{"trades": [{"id": "t1", "desk": "equities", "instrument": "ACME",
  "side": "buy", "quantity": 100, "price": 10, "date": "2027-01-04"}]}'
api $feed POST /prices '{"prices": [{"instrument": "ACME", "date": "2027-01-04", "price": 11}]}'
revision=$(api $cora GET /desks/equities/days/2027-01-04 | field revision)
api $cora POST "/desks/equities/days/2027-01-04/sign-off?revision=$revision"

# Monday's close was really 10.50. Tuesday shows 150.00 of market movement and -50.00 of corrections.
api $feed POST /prices '{"prices": [{"instrument": "ACME", "date": "2027-01-04", "price": 10.5},
  {"instrument": "ACME", "date": "2027-01-05", "price": 12}]}'
api $cora GET /desks/equities/days/2027-01-05
api $cora GET /days/2027-01-06/stale-prices

# The correction has one cause: feed changed Monday's close from "11" to "10.5", at -50.00.
api $cora GET /desks/equities/days/2027-01-05/corrections
```

## The API

| Route | Who | What it takes |
|-|-|-|
| `POST /login` | anyone | `name`, `password`. It gives a bearer token that lasts 30 days |
| `POST /logout`, `POST /password` | any user | nothing; `password`, `new_password` |
| `POST /users` | admin | `name`, `password`, `role` (`trader`, `controller` or `system`), and a trader's `desk` |
| `GET /users`, `PUT /users/:id/role`, `DELETE /users/:id` | admin | `role` and `desk`, for the PUT |
| `PUT /desks/:desk` | admin | `first_day` |
| `GET /desks` | any user | It gives each desk's `open_day`, the one to sign off next. A trader sees only their own |
| `POST /trades` | system | `trades`: `id`, `desk`, `instrument`, `side` (`buy` or `sell`), `quantity`, `price`, `date`, and optionally `time` |
| `POST /cancellations` | system | `cancellations`: a trade's `id` |
| `POST /prices` | system | `prices`: `instrument`, `date`, `price` |
| `POST /withdrawals` | system | `withdrawals`: `instrument`, `date`. It leaves that date with no close, so the mark falls back to the latest earlier one |
| `POST /splits` | system | `splits`: `instrument`, `date`, `ratio` (new shares for each old one) |
| `GET /desks/:desk/days/:day` | its traders, controller | It gives the day's report |
| `GET /desks/:desk/days/:day/corrections` | its traders, controller | optionally `?instrument=`, `?limit=`, and a page's `next` as `?from=`. It gives the causes of the day's corrections |
| `GET /desks/:desk/trades` | its traders, controller | optionally `?instrument=`, `?limit=`, and a page's `next` as `?from=` |
| `POST /desks/:desk/days/:day/sign-off` | controller | the report's `revision`, as `?revision=`. It gets 400 without that, and 409 if the report may have changed since |
| `GET /days/:day/stale-prices` | controller | optionally `?desk=`. It gives the positions that had shares at the day's start or its end, and have no close for it |
| `GET /healthz` | anyone | |

The admin is trusted with users' first passwords. An admin can therefore give themselves a
controller's account, though their own can't read the books or sign off.

A posting is a batch of up to 1,000 items, and is saved whole or not at all. Only its last close or
split for an instrument and date counts. Earlier ones are checked, and are `already_known` in the
reply. Sending a batch again changes nothing, unless a close, a withdrawal or a split in it has
since been overtaken by another for that date, when the older one wins again. An `Idempotency-Key`
header on each batch rules that out for 24 hours, after which the key is forgotten. An error has an
`error` code, a `message`, and if one is at fault a `field`, such as `trades[3].desk`.

Quantities, prices and ratios are exact: `100`, `"12.5"`, `5e-05` or `"1/3"`. Replies give them as
strings with no exponent, and money too, as in `"-650.00"`. A price or a ratio may have 32
characters. A quantity may have 1,000, so that what splits leave can be sold, and must be under
10^32.

A report has the day's `profit` (`market`, `trading`, `corrections`, `total`) and the balance
`to_date` (`realized`, `unrealized`, `cash`, `value`). Its `lines` have the same for each
instrument, with its `shares` and the `mark` that values them. `closed_earlier` is the balance of
the instruments that are closed and have no line. `sign_off` is null while the day is open.

A day's corrections have the report's `revision`, a page of `causes`, and `totals` for each kind and
in all, which cover every page. Causes are by instrument, and then in the order that they arrived.
Each has a `kind`, an `instrument`, and the `amount` by which it moved the corrections. One that was
a posting also has its `date`, `posted_at` and `posted_by`.

| `kind` | What it is | What else it has |
|-|-|-|
| `trade`, `cancellation` | A late one of the desk's own | The trade's `id`, `side`, `quantity` and `price` |
| `close`, `split` | A late one that moved the desk's profit. A withdrawal is a `close` | The price or ratio as it `was` and is `now`. `was` is null if there was no close, and `now` is null if the close was withdrawn |
| `opening` | An instrument's whole correction on the desk's first day | |
| `unrecorded` | The part that arose under a version which kept no late postings | |

## Take care

- An `Idempotency-Key` protects only the account that sent it. The same batch and key from another
  system, such as a standby, is a new posting, and can bring back an older close.
- Any system can cancel any trade, including another system's, so feeds mustn't share ids.
- An admin can't be removed or demoted, even by another admin.
- Memory grows with every day, and nothing can be archived. A desk with 5,000 instruments and
  daily closes takes about 1.5 MB for each day that's signed off, and more for its trades.

## What's proved

The proofs assume that the store keeps what it's given. What they say of a posting or a report is
about the books, which are the code behind the routes. Reading a request, handing each item of a
batch to the books and writing the reply are only tested. So are the checks that a posting's date
has begun and that a number isn't too fine, too long or too large.

**A holding**

- In every balance, of a position or a desk, realized plus unrealized profit equals net cash plus
  the value of what's open, to the cent.
- A trade moves a holding's shares by exactly its quantity, and its cash by that times its price. A
  holding that has a price is valued at its shares times that price. Both are to the nearest cent.
- A lot is what's still open of one trade. A holding's lots are all owned or all owed, and add up to
  its shares.
- A trade closes the oldest lots first, and one that swings a holding closes them all and opens one
  at its own price. Putting the trades in order, by date, time and arrival, is only tested.
- What's left of a lot costs its shares times the price that it was traded at, after any splits, to
  the nearest cent. That holds however many fills it's closed in.

**A day's report**

- Splits alone, with no trade or close among them, change neither a position's balance nor any part
  of its profit.
- A line's market movement is its opening shares, after any splits, at the day's mark, less its
  opening value. Its correction is the opening profit as it's now known, less what was reported.
  New trading is the rest, and is 0 if the position wasn't traded.
- The three add up to the total, on each line and for the desk, whose three are its lines' sums.
- No profit is lost or counted twice: the totals of a desk's signed-off days and of its first open
  day add up to that day's profit to date, and no later day has corrections. For data that an
  earlier version saved, this assumes that its totals already added up.
- Finding which trades, splits and closes belong to a position and a day is only tested.
- A sign-off saves holdings, so that later reports needn't replay old trades. A late trade,
  cancellation or split discards the saved holding, and a split does so on every desk that it's late
  for. That the reports then agree with a full replay is only tested.

**The causes of corrections**

- Each instrument's causes add up to the correction on its line, or to 0 if it has none, and all of
  them add up to the lines' corrections. Each total is the sum of its kind, and the six add up to
  `total`. They add up because `opening` or `unrecorded` takes whatever the postings don't explain,
  so they'd add up even with a wrong amount. That each posting's amount is right is only tested.
- A new trade or cancellation is recorded, with its terms, just when it's late for its desk. A new
  close, withdrawal or split is recorded, with what it replaced, if it's late for any desk that has
  traded its instrument. No route alters or removes such a record.
- Amounts aren't saved, but are worked out from those records. That a posting is a cause on one day
  alone, and that a signed-off day's causes never change, are only tested.

**Changes and access**

- No route alters or removes a signed-off day, and looking that day up gives the saved report. A
  sign-off is only for the desk's open day, and only if the revision that it names is the current
  one.
- A desk's revision never goes down, and goes up whenever its open day moves. It also goes up with
  each new trade or cancellation of its own, and each new close, withdrawal or split in an
  instrument that it has traded, if that's dated on or before its open day. That nothing else
  changes that day's report is only tested.
- No route alters a trade's terms, removes it or brings back a cancelled one. Posting it again
  changes nothing.
- The books refuse a new trade only for an unknown desk, a date that hasn't begun, too fine a
  quantity or the limit on instruments. That the finer fraction which splits leave can be sold, if
  it fits in 1,000 characters, is only tested.
- A close or a split that's accepted is recorded, and posting the one that's on record changes
  nothing.
- The books refuse a withdrawal only if its date hasn't begun. It leaves that instrument and date
  with no close, and changes nothing if they had none.
- Posting a close for a date that had none and then withdrawing it leaves the closes, trades,
  splits, positions and signed-off days as they were. That the profit to date is then the same, and
  which mark a report falls back to, are only tested.
- Only a controller signs off a day, only a system changes trades, closes or splits, and only an
  admin gives out roles.
- Only a desk's traders and the controllers get permission to read its reports and trades. A page of
  trades holds only that desk's.

**Checked as it runs:** the rules on what a route may change are checked again at every change. A
saved balance or holding that breaks its rules isn't read back. Every call checks that reducing a
fraction kept its value, and that a list of causes covers all of its report's lines.

**Only tested:**

- Each line's shares, mark, balance and three causes, and the stale prices, against a plain model,
  with random times, fractional quantities, backdating, withdrawals and sign-offs.
- That a position whose figures a day's missing close could change is signed off as stale.
- Every day's causes against the same model, as desks sign off at different times and across an
  upgrade. Their pages, and who is named as sending them. That a corrected close is explained
  without the trades of any other day.
- That a number with an exponent means the same as its plain decimal, and has the same limits.
- That nothing a trader is sent depends on what other desks do, by comparing their replies on every
  route with and without that activity. A proof can't compare two walks of a table. How long a reply
  takes isn't compared.
- That a valid sign-off is accepted, however many lots the desk has and however often they've split.
- That sending a batch twice running leaves everything as sending it once did.
- That a refused batch saves nothing; retries, races, crashes and disk failures; and the built
  server at its limits.

## Size

The data is held in memory. On four cores, a million trades in 5,000 instruments took 12 s to post
and under 200 MB. Their day took about 1 s to report or sign off, the next day 0.05 s, and a restart
2 s. A backdated trade or split replays that position from its first trade, at about a million
trades a second, or a fifth of that if its quantities have thousands of different denominators.

A sign-off saves up to 200,000 open lots, or 60 MB of them. A holding that doesn't fit is replayed
for each report, which took 4 s for 200,000 lots that had split ten times.

Causes add nothing to a sign-off, and one row to a late posting. Each page of them is worked out
afresh, from the report and that day's own trades, so ask for large pages. Earlier trades are read
only back to a late split's date or, while a position has no close at all, to its oldest open lot.
With a million causes a page took 3 s and under 1 GB, and a request may use 2 GB.

After 32 days of a million trades, a page for 5,000 corrected closes took 0.1 s. That's run by
`slow/long_histories.py`, which takes ten minutes and isn't part of `stet test`.
