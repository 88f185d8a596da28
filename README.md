# Explaining a desk's profit

Each evening a bank's controllers have to explain why every trading desk made or lost money. This
HTTP service works that out. The bank's systems send it trades, share splits and closing prices,
some of them backdated. It builds each desk's positions, and splits each day's profit three ways:

- **Market movement** is what the desk would have made that day without trading.
- **New trading** is what the day's trades added to that, with what's left open valued at the
  day's closing price.
- **Corrections** are what has since been learned about days that were already signed off.

Traders read their own desk's reports. Controllers read every desk's, see which positions rest on
stale prices, and sign off each day. An admin sets up the desks and the users.

SPEC.md is the brief. NOTES.md has the rules that must always hold, and what was decided where the
brief is silent. AGENTS.md says where things are in the code.

## The words that it uses

- A **posting** is something that a system sends: a trade, a cancellation of one, a split, a close
  or a withdrawal of a close. Postings are sent in **batches**.
- A **close** is an instrument's closing price for one date.
- A **position** is what one desk owns or owes of one instrument. It's made of **lots**, each of
  which is what's still open of one trade. A position with no shares is **closed**.
- A position is valued at its **mark**, which is the latest close, adjusted for any splits since.
  The mark is **stale** unless it's that day's own close.
- A **balance** is the realized profit, unrealized profit, net cash and value of a position or a
  desk, counting from its first trade.
- A controller **signs off** a desk's days in order, which makes their reports final. The desk's
  **open day** is the one to sign off next.
- The open day's report has a **revision**, a number that goes up whenever the report may have
  changed. A controller gives it when signing off, so that they sign only what they saw.
- A posting is **late** if, when it arrives, it's dated on or before the desk's last signed-off day.
  What it changes appears once, in the open day's corrections, where it's listed as a **cause**.

## Running it

Build the server and start it. The two settings create the first admin.

    stet build
    ADMIN_NAME=admin ADMIN_PASSWORD='change this one' tmp/main

It listens on 127.0.0.1:8080 and keeps its data in the folder `data`, unless you set `HOST`, `PORT`
or `DATA`. Run this in another shell, which needs curl and python3. It signs off a day, corrects
that day's close, and has the correction explained.

```sh
api() { curl -s "127.0.0.1:8080$3" -X "$2" -H "Authorization: Bearer $1" \
  -H 'Content-Type: application/json' -d "$4"; echo; }
field() { python3 -c 'import json, sys; print(json.load(sys.stdin)[sys.argv[1]])' "$1"; }
log_in() { curl -s 127.0.0.1:8080/login -d "name=$1&password=$2" | field token; }

# The admin sets up a desk, a system called feed and a controller called cora.
admin=$(log_in admin 'change this one')
api $admin PUT /desks/equities '{"first_day": "2027-01-04"}'
api $admin POST /users '{"name": "feed", "password": "feed secret", "role": "system"}'
api $admin POST /users '{"name": "cora", "password": "cora secret", "role": "controller"}'
feed=$(log_in feed 'feed secret') cora=$(log_in cora 'cora secret')

# Buy 100 at 10 on Monday, which closes at 11. Monday is signed off with a profit of 100.00.
api $feed POST /trades '{"trades": [{"id": "t1", "desk": "equities", "instrument": "ACME",
  "side": "buy", "quantity": 100, "price": 10, "date": "2027-01-04"}]}'
api $feed POST /prices '{"prices": [{"instrument": "ACME", "date": "2027-01-04", "price": 11}]}'
revision=$(api $cora GET /desks/equities/days/2027-01-04 | field revision)
api $cora POST "/desks/equities/days/2027-01-04/sign-off?revision=$revision"

# Monday's close was really 10.50. Tuesday shows 150.00 of market movement and -50.00 of corrections.
api $feed POST /prices '{"prices": [{"instrument": "ACME", "date": "2027-01-04", "price": 10.5},
  {"instrument": "ACME", "date": "2027-01-05", "price": 12}]}'
api $cora GET /desks/equities/days/2027-01-05

# The correction has one cause: feed changed Monday's close from "11" to "10.5", at -50.00.
api $cora GET /desks/equities/days/2027-01-05/corrections

# Wednesday has no close, so its price for ACME is stale by one day.
api $cora GET /days/2027-01-06/stale-prices
```

## Where the brief's three rules stand

| The rule | What's proved | What's only tested |
|-|-|-|
| Realized plus unrealized profit equals net cash plus the value of open positions, to the cent. | It holds in every balance, of a position or a desk. | The balance is made from the right trades, splits and close. |
| A share split alone makes no profit. | Splits with no trade or close among them change neither a position's balance nor any part of its profit. | Each split is applied on the right day. |
| A signed-off day never changes, and later discoveries are corrections on the next open day. | No route alters or removes a signed-off report. The signed-off days' totals and the open day's add up to the profit to date, and no later day has corrections. | A signed-off day's causes never change, and each cause has the right amount. |

[What's proved](#whats-proved) and [What's only tested](#whats-only-tested) have the full lists.

## Take care

- An `Idempotency-Key` protects only the account that sent it. The same batch and key from another
  system, such as a standby, is a new posting, and can bring back an older close.
- Any system can cancel any trade, including another system's, so feeds mustn't share ids.
- An admin can't be removed or demoted, even by another admin.
- Memory grows with every day, and nothing can be archived. A desk with 5,000 instruments and
  daily closes takes about 1.5 MB for each day that's signed off, and more for its trades.

## The API

| Route | Who may call it | What it takes and does |
|-|-|-|
| `POST /login` | anyone | It takes `name` and `password`, and gives a bearer token that lasts 30 days. |
| `POST /logout` | any user | It ends the caller's session. |
| `POST /password` | any user | It takes `password` and `new_password`. |
| `POST /users` | admin | It takes `name`, `password`, `role` (`trader`, `controller` or `system`), and a trader's `desk`. |
| `GET /users`, `DELETE /users/:id` | admin | They list the users, and remove one. |
| `PUT /users/:id/role` | admin | It takes `role`, and a trader's `desk`. |
| `PUT /desks/:desk` | admin | It sets up a desk, and takes `first_day`. |
| `GET /desks` | any user | It gives each desk's `open_day`. A trader sees only their own. |
| `POST /trades` | system | It takes `trades`, each with `id`, `desk`, `instrument`, `side` (`buy` or `sell`), `quantity`, `price`, `date`, and optionally `time`. |
| `POST /cancellations` | system | It takes `cancellations`, each with a trade's `id`. |
| `POST /prices` | system | It takes `prices`, each with `instrument`, `date` and `price`. |
| `POST /withdrawals` | system | It takes `withdrawals`, each with `instrument` and `date`. That date is left with no close, so the mark falls back to the latest earlier one. |
| `POST /splits` | system | It takes `splits`, each with `instrument`, `date` and `ratio`, which is the new shares for each old one. |
| `GET /desks/:desk/days/:day` | its traders, controller | It gives the day's report. |
| `GET /desks/:desk/days/:day/corrections` | its traders, controller | It gives a page of the causes of the day's corrections. |
| `GET /desks/:desk/trades` | its traders, controller | It gives a page of the desk's trades. |
| `POST /desks/:desk/days/:day/sign-off` | controller | It takes the report's `revision`, as `?revision=`. It gets 400 without that, and 409 if the report may have changed since. |
| `GET /days/:day/stale-prices` | controller | It gives the positions that had shares at the day's start or its end, and have no close for it. `?desk=` picks one desk. |
| `GET /healthz` | anyone | It says that the server is up. |

The two routes that give pages take `?instrument=`, `?limit=`, and a page's `next` as `?from=`. An
error has an `error` code, a `message`, and if one is at fault a `field`, such as `trades[3].desk`.

The admin is trusted with users' first passwords. An admin can therefore give themselves a
controller's account, though their own can't read the books, post or sign off.

### Batches

A batch has up to 1,000 items, and is saved whole or not at all. Only its last close or split for an
instrument and date counts. Earlier ones are checked, and are `already_known` in the reply.

Sending a batch again changes nothing, unless a close, a withdrawal or a split in it has since been
overtaken by another for that date, when the older one wins again. An `Idempotency-Key` header on
each batch rules that out for 24 hours, after which the key is forgotten.

### Numbers

Quantities, prices and ratios are exact, and may be written as `100`, `"12.5"`, `5e-05` or `"1/3"`.
Replies give them as strings with no exponent, and money too, as in `"-650.00"`. A price or a ratio
may have 32 characters. A quantity may have 1,000, so that what splits leave can be sold, and must
be under 10^32.

### Reports

A report has the day's `profit` (`market`, `trading`, `corrections`, `total`) and the balance
`to_date` (`realized`, `unrealized`, `cash`, `value`). Its `lines` have the same for each
instrument, with its `shares` and its `mark`. `closed_earlier` is the balance of the instruments
that are closed and have no line. `sign_off` is null until the day is signed off.

### Causes

A day's corrections have the report's `revision`, a page of `causes`, and `totals` for each kind and
in all, which cover every page. Causes are by instrument, and then in the order that they arrived.
Each has a `kind`, an `instrument`, and the `amount` by which it moved the corrections. One that was
a posting also has its `date`, `posted_at` and `posted_by`.

| `kind` | What it is | What else it has |
|-|-|-|
| `trade`, `cancellation` | It's a late one of the desk's own. | It has the trade's `id`, `side`, `quantity` and `price`. |
| `close`, `split` | It's a late one that moved the desk's profit. A withdrawal is a `close`. | It has the price or ratio as it `was` and is `now`. `was` is null if there was no close, and `now` is null if the close was withdrawn. |
| `opening` | It's an instrument's whole correction on the desk's first day. | |
| `unrecorded` | It's the part that arose under a version which kept no late postings. | |

## Size and speed

The data is held in memory. On four cores, a million trades in 5,000 instruments took 12 s to post
and under 200 MB. Their day took about 1 s to report or sign off, the next day 0.05 s, and a restart
2 s. A backdated trade or split replays that position from its first trade, at about a million
trades a second, or a fifth of that if its quantities have thousands of different denominators.

A sign-off saves up to 200,000 open lots, or 60 MB of them, so that later reports needn't replay old
trades. A position that doesn't fit is replayed for each report, which took 4 s for 200,000 lots
that had split ten times.

Causes add nothing to a sign-off, and one row to a late posting. Each page of them is worked out
afresh, from the report and that day's own trades, so ask for large pages. Earlier trades are read
only back to a late split's date or, while a position has no close at all, to its oldest open lot.
With a million causes a page took 3 s and under 1 GB, and a request may use 2 GB. After 32 days of a
million trades, a page for 5,000 corrected closes took 0.1 s.

NOTES.md has the limits on time, names, instruments and how fine a number may be.

## What's proved

`stet prove` proves these for every input. The proofs assume that the store keeps what it's given.
What they say of a posting or a report is about the books, which are the code behind the routes.

### Positions

- In every balance, realized plus unrealized profit equals net cash plus the value of what's open,
  to the cent.
- A trade moves a position's shares by exactly its quantity, and its cash by that times its price. A
  position that has a mark is valued at its shares times that. Both are to the nearest cent.
- A position's lots are all owned or all owed, and add up to its shares.
- A trade closes the oldest lots first. One that swings a position between owning and owing closes
  them all, and opens one at its own price.
- What's left of a lot costs its shares times the price that it was traded at, after any splits, to
  the nearest cent. That holds however many trades it's closed by.

### A day's report

- Splits alone, with no trade or close among them, change neither a position's balance nor any part
  of its profit.
- A line's market movement is its opening shares, after any splits, at the day's mark, less its
  opening value. Its correction is the opening profit as it's now known, less what was reported.
  New trading is the rest, and is 0 if the position wasn't traded.
- The three add up to the total, on each line and for the desk, whose three are its lines' sums.
- No profit is lost or counted twice. The totals of a desk's signed-off days and of its open day add
  up to that day's profit to date, and no later day has corrections. For data that an earlier
  version saved, this assumes that its totals already added up.
- A late trade, cancellation or split discards the lots that a sign-off saved for that position. A
  split does so on every desk that it's late for.

### The causes of corrections

- Each instrument's causes add up to the correction on its line, or to 0 if it has none, and all of
  them add up to the lines' corrections. Each total is the sum of its kind, and the six add up to
  `total`. They add up because `opening` or `unrecorded` takes whatever the postings don't explain,
  so they'd add up even with a wrong amount.
- A new trade or cancellation is recorded, with its terms, just when it's late for its desk. A new
  close, withdrawal or split is recorded, with what it replaced, if it's late for any desk that has
  traded its instrument. No route alters or removes such a record.

### Signing off

- No route alters or removes a signed-off day, and looking that day up gives the saved report.
- A sign-off is only for the desk's open day, and only if the revision that it names is current.
- A desk's revision never goes down, and goes up whenever its open day moves. It also goes up with
  each new trade or cancellation of its own, and each new close, withdrawal or split in an
  instrument that it has traded, if that's dated on or before its open day.

### Postings

- No route alters a trade's terms, removes it or brings back a cancelled one. Posting it again
  changes nothing.
- The books refuse a new trade only for an unknown desk, a date that hasn't begun, too fine a
  quantity or the limit on instruments.
- A close or a split that's accepted is recorded, and posting the one that's on record changes
  nothing.
- The books refuse a withdrawal only if its date hasn't begun. It leaves that instrument and date
  with no close, and changes nothing if they had none.
- Posting a close for a date that had none and then withdrawing it leaves the closes, trades,
  splits, positions and signed-off days as they were.

### Access

- Only a controller signs off a day, only a system changes trades, closes or splits, and only an
  admin gives out roles.
- Only a desk's traders and the controllers get permission to read its reports and trades. A page of
  trades holds only that desk's.

## What's checked as it runs

The rules on what a route may change are checked again at every change. A saved balance or position
that breaks its rules isn't read back. Every call checks that reducing a fraction kept its value,
and that a list of causes covers all of its report's lines.

## What's only tested

`stet test --scripts` tests these, and no proof covers them. The sizes after many days are tested by
`slow/millions_of_trades.py`, which takes ten minutes and has to be run by hand.

### Requests

- A request is read rightly, each item of a batch is handed to the books, and the reply says what
  they answered.
- A posting is refused if its date hasn't begun, or if a number is too fine, too long or too large.
- A number with an exponent means the same as its plain decimal, and has the same limits.
- The finer fraction that splits leave can be sold, if it fits in 1,000 characters.
- A refused batch saves nothing, and sending a batch twice running leaves everything as sending it
  once did.

### Reports and sign-offs

- A position and a day get the right trades, splits and closes, with the trades in order of date,
  time and arrival. A report that starts from saved lots agrees with a full replay. Each line's
  shares, mark, balance and profit, and the stale prices, are compared with a plain model, using
  random times, fractional quantities, backdating, withdrawals and sign-offs.
- A position whose figures a day's missing close could change is signed off as stale.
- After a withdrawal, a report falls back to the right mark. Posting a date's first close and
  withdrawing it leaves the profit to date as it would have been.
- The open day's report changes only when its revision does, and a sign-off saves the report that
  was shown at that revision.
- A valid sign-off is accepted, however many lots the desk has and however often they've split.

### The causes of corrections

- Each posting's amount is right. Amounts aren't saved, but are worked out from the records of late
  postings. They're compared with the same model, as desks sign off at different times and across
  an upgrade.
- A posting is a cause on one day alone, and a signed-off day's causes never change.
- The pages have each cause once, and name who sent it.
- A corrected close is explained without the trades of any other day.

### The whole server

- Nothing that a trader is sent depends on what other desks do. Their replies on every route are
  compared with and without that activity, though how long a reply takes isn't.
- Retries, races, crashes and disk failures lose nothing that was accepted, and count nothing twice.
- The built server works at its limits.
