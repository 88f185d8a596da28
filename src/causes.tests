// Each letter is a cause in the instrument of that name, and its amount is its place in cents.
fn listed(letters: Str) -> List<Cause> {
  List.filled_by(letters.size, at => Cause {
    kind: :trade,
    instrument: letters[at..at + 1],
    amount: Money.read("0.{at.zero_pad(2)}") else panic("there are few letters"),
  })
}

test "pages have each cause once and in order" {
  (all, limit) = (listed(each("", "A", "AAABCC")), each(1..=7))
  var seen = List<Cause>(), cursor = ""
  loop {
    page = page_of(all, "list", cursor, limit)
    seen.extend(page.items)
    cursor = page.next else break
    expect page.items.size == limit and seen.size < all.size
  }

  expect seen == all
}

test "a cursor keeps its place when causes arrive in earlier instruments" {
  cursor = page_of(listed("ABBC"), "list", "", 2).next else panic("there's another page")
  later = listed("AAABBBC")
  expect page_of(later, "list", cursor, 9).items == later[4..]
}

test "a cursor that isn't in the list gets the first page" {
  all = listed("AABC")
  cursor = each(
    "x",
    "other~A~0",
    "list~A",
    "list~A~2",
    "list~B~-1",
    "list~D~0",
    "list~C~9223372036854775807",
  )
  expect page_of(all, "list", cursor, 9).items == all
}
