// The lists that are saved with a desk's signed-off day. The store limits the size of a row, and
// splits can make a list of any size, so each item has a row of its own.
import time { Date }
import server/store

// By desk, day and place in the list.
pub type DayLists<T: Copy + Owned> = store.Table<(Text, Date, Int), T>

// Whether that day's list begins with these items.
pub spec fn holds<T: Copy + Owned + Equal>(
  lists: DayLists<T>,
  desk: Str,
  day: Date,
  items: [T],
) -> Bool {
  every at in 0..items.size { lists.row((desk, day, at)) == items[at] }
}

pub fn save<T: Copy + Owned + Equal>(edit lists: DayLists<T>, desk: Str, day: Date, items: [T]) {
  claim holds(lists, desk, day, items)

  for at, item in items { lists.insert((desk, day, at), item) }
}

pub fn load<T: Copy + Owned + Equal>(
  lists: DayLists<T>,
  desk: Str,
  day: Date,
  size: Size,
) -> List<T> {
  claim result.size == size and holds(lists, desk, day, result)

  var items = List<T>()
  for at in 0..size {
    items.push(lists.get((desk, day, at)) else panic("a list is saved whole"))
  }

  items
}
