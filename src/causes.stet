// What caused a day's corrections, and the list in which a reader is shown that.
import json { Json }
import server/store
import ./money { Money }

pub type Kind = trade | cancellation | close | split | opening | unrecorded

pub data Cause is Json { kind: Kind, instrument: Text, amount: Money }

pub data Totals {
  trade: Money,
  cancellation: Money,
  close: Money,
  split: Money,
  opening: Money,
  unrecorded: Money,
  total: Money,
}

pub fn totals_of(causes: [Cause]) -> Totals {
  Totals {
    trade: sum_of(causes, :trade),
    cancellation: sum_of(causes, :cancellation),
    close: sum_of(causes, :close),
    split: sum_of(causes, :split),
    opening: sum_of(causes, :opening),
    unrecorded: sum_of(causes, :unrecorded),
    total: sum_of(causes, none),
  }
}

fn sum_of(causes: [Cause], only: Kind?) -> Money {
  var sum = Money.zero()
  for cause in causes {
    if only is none or only == cause.kind { sum = sum.plus(cause.amount) }
  }

  sum
}

// `list` names the desk and the day. A cursor that isn't in this list gets the first page.
pub fn page_of(causes: [Cause], list: Str, cursor: Str, limit: Size) -> store.Page<Cause> {
  require limit > 0

  start = if place_of_cursor(causes, list, cursor) is some(at) { at + 1 } else { 0 }
  end = min(start + limit, causes.size)
  next: Text? = if end < causes.size { cursor_at(causes, list, end - 1) } else { none }
  store.Page { items: copy causes[start..end], next }
}

// A cursor counts within one instrument, whose causes only grow at their end. So it keeps its place
// when more arrive, and shows nothing of what other desks do.
fn cursor_at(causes: [Cause], list: Str, at: Size) -> Text {
  instrument = causes[at].instrument
  "{list}~{instrument}~{causes[..at].count(cause => cause.instrument == instrument)}"
}

fn place_of_cursor(causes: [Cause], list: Str, cursor: Str) -> Int? {
  (instrument, number) = (try cursor.strip_prefix("{list}~")).cut('~')
  first = try causes.find_where(cause => cause.instrument == instrument)
  earlier = try (try number).to_int()
  if causes[first..].get(earlier)?.instrument == instrument { first + earlier } else { none }
}
