// Lists that are kept from one stroke to the next, as room to work in.

// Makes a list at least this long. Plain growth would double it, for as long as the session lasts.
pub inline fn make_room<T: Plain>(edit items: List<T>, size: Size, filler: T) {
  claim items.size >= size

  if items.size < size {
    items.reserve_exact(size - items.size)
    items.grow_to(size, filler)
  }
}

test "a list only ever grows, and keeps what it had" {
  var items: List<Int> = [1, 2]
  make_room(edit items, 3, 0)
  make_room(edit items, 1, 9)
  expect items == [1, 2, 0]
}
