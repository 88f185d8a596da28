fn reread(text: Str) -> Text { TradeTime.read(text).map(time => "{time}") else "refused" }

test reread {
  "09:30"               => "09:30:00"
  "09:30:00.5"          => "09:30:00.500"
  "09:30:00.0001"       => "09:30:00.000100"
  "09:30:00.123456000"  => "09:30:00.123456"
  "23:59:59.999999999"  => "23:59:59.999999999"
  "09:30:00.1234567891" => "refused"
  "09:30:00."           => "refused"
  "09:30:00.123-4"      => "refused"
  "09:30:00,123456"     => "refused"
  "09:30.5"             => "refused"
  "09:30:00Z"           => "refused"
  "24:00"               => "refused"
}

test "a time reads back as it was saved" (time: TradeTime) {
  expect TradeTime.read("{time}") == time
}
