// What caused a day's corrections, and the list in which a reader is shown that.
import server/store
import ./late { LatePosting }
import ./money { Money }

pub type Kind = trade | cancellation | close | split | opening | unrecorded

// An opening or an unrecorded cause has no posting.
pub data Cause { kind: Kind, instrument: Text, amount: Money, posting: LatePosting? = none }

// What the causes come to in cents, for claims: all of them, one instrument's and one kind's.
pub spec fn exact_sum(causes: [Cause]) -> Int { causes.sum(cause => cause.amount.exact()) }

pub spec fn exact_sum_in(causes: [Cause], instrument: Text) -> Int {
  causes.sum(cause => if cause.instrument == instrument { cause.amount.exact() } else { 0 })
}

spec fn exact_sum_of(causes: [Cause], kind: Kind) -> Int {
  causes.sum(cause => if cause.kind == kind { cause.amount.exact() } else { 0 })
}

pub fn of_posting(instrument: Str, amount: Money, take posting: LatePosting) -> Cause {
  kind: Kind = match posting.change {
    :trade(_) => :trade
    :cancellation(_) => :cancellation
    :close(_, _) => :close
    :split(_, _) => :split
  }

  Cause { kind, instrument, amount, posting }
}

// A close or a split may be on record only for another desk's sake, and is then at 0.00 here.
pub fn Cause.is_listed(self) -> Bool { @kind is :trade | :cancellation or not @amount.is_zero() }

// All of an instrument's causes. What the recorded ones leave of its correction comes first, as one
// cause of the kind `rest`.
pub fn making_up(
  correction: Money,
  instrument: Str,
  rest: Kind,
  take recorded: List<Cause>,
) -> List<Cause> {
  proved require every cause in recorded { cause.instrument == instrument }
  claim exact_sum(result) == correction.exact()
  claim every name: Text {
    exact_sum_in(result, name) == if name == instrument { correction.exact() } else { 0 }
  }

  left = Cause { kind: rest, instrument, amount: correction.minus(sum_of(recorded, none)) }
  if left.is_listed() { recorded.insert(0, left) }
  recorded
}

pub data Totals {
  trade: Money,
  cancellation: Money,
  close: Money,
  split: Money,
  opening: Money,
  unrecorded: Money,
  total: Money,
}

pub fn totals_of(causes: [Cause]) -> Totals {
  claim result.trade.exact() == exact_sum_of(causes, :trade)
    and result.cancellation.exact() == exact_sum_of(causes, :cancellation)
    and result.close.exact() == exact_sum_of(causes, :close)
    and result.split.exact() == exact_sum_of(causes, :split)
    and result.opening.exact() == exact_sum_of(causes, :opening)
    and result.unrecorded.exact() == exact_sum_of(causes, :unrecorded)
  claim result.total.exact() == exact_sum(causes)
  claim result.total.exact()
    == result.trade.exact()
      + result.cancellation.exact()
      + result.close.exact()
      + result.split.exact()
      + result.opening.exact()
      + result.unrecorded.exact()

  Totals {
    trade: sum_of(causes, :trade),
    cancellation: sum_of(causes, :cancellation),
    close: sum_of(causes, :close),
    split: sum_of(causes, :split),
    opening: sum_of(causes, :opening),
    unrecorded: sum_of(causes, :unrecorded),
    total: sum_of(causes, none),
  }
}

fn sum_of(causes: [Cause], only: Kind?) -> Money {
  claim result.exact()
    == if only is some(kind) { exact_sum_of(causes, kind) } else { exact_sum(causes) }

  var sum = Money.zero()
  for cause in causes {
    if only is none or only == cause.kind { sum = sum.plus(cause.amount) }
  }

  sum
}

// `list` names the desk and the day. A cursor that isn't in this list gets the first page.
pub fn page_of(causes: [Cause], list: Str, cursor: Str, limit: Size) -> store.Page<Cause> {
  require limit > 0

  start = if place_of_cursor(causes, list, cursor) is some(at) { at + 1 } else { 0 }
  end = min(start + limit, causes.size)
  next: Text? = if end < causes.size { cursor_at(causes, list, end - 1) } else { none }
  store.Page { items: copy causes[start..end], next }
}

// A cursor counts within one instrument, whose causes only grow at their end. So it keeps its place
// when more arrive, and shows nothing of what other desks do.
fn cursor_at(causes: [Cause], list: Str, at: Size) -> Text {
  instrument = causes[at].instrument
  "{list}~{instrument}~{causes[..at].count(cause => cause.instrument == instrument)}"
}

fn place_of_cursor(causes: [Cause], list: Str, cursor: Str) -> Int? {
  (instrument, number) = (try cursor.strip_prefix("{list}~")).cut('~')
  first = try causes.find_where(cause => cause.instrument == instrument)
  earlier = try (try number).to_int()
  if causes[first..].get(earlier)?.instrument == instrument { first + earlier } else { none }
}
