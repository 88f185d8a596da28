// The time of day of a trade. Feeds stamp trades more finely than std's TimeOfDay can hold.
import time { TimeOfDay }

const places = 9
const nanoseconds_per_ms = 1_000_000
pub const nanoseconds_per_day = 86_400_000_000_000

pub type TradeTime { pub readonly nanoseconds: Int }  // since midnight
  where 0 <= nanoseconds < nanoseconds_per_day

pub TradeTime is Equal

pub fn TradeTime.new(time: TimeOfDay) -> TradeTime {
  TradeTime { nanoseconds: time.ms_since_midnight() * nanoseconds_per_ms }
}

pub fn TradeTime.to_the_millisecond(self) -> TradeTime {
  TradeTime { nanoseconds: @nanoseconds - @nanoseconds % nanoseconds_per_ms }
}

// It's written with 0, 3, 6 or 9 decimal places.
pub TradeTime is Shown {
  fn text(self) -> Text {
    coarse = TimeOfDay.from_ms_since_midnight(@nanoseconds / nanoseconds_per_ms)
    if @nanoseconds % nanoseconds_per_ms == 0 { return "{coarse}" }
    decimals = (@nanoseconds % 10.pow(places)).zero_pad(places)
    "{TimeOfDay { ..coarse, ms: 0 }}.{decimals.trim_suffix("000")}"
  }
}

pub TradeTime is FromText {
  misfit = "must be a time of day, such as 09:30, with up to 9 decimal places in its seconds"

  fn read(text: Str) -> TradeTime? {
    coarse = try TimeOfDay.parse(text)
    decimals = text.cut('.').1 else ""
    if decimals.size > places { return none }
    finer = try decimals.pad_end(places, '0').to_int()
    TradeTime { nanoseconds: TradeTime(coarse).nanoseconds + finer % nanoseconds_per_ms }
  }
}
