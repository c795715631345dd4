test "neighbors across a page's edge keep their own places" {
  var places = PlaceTable.new()
  places.set(page_size - 1, 7)
  places.set(page_size, 0)
  expect places.get(page_size - 1) == 7 and places.get(page_size) == 0
  expect places.get(0) is none and places.get(2 * page_size) is none

  places.unset(page_size)
  expect places.get(page_size - 1) == 7 and places.get(page_size) is none
}

test "the largest entity takes one page, and can have the last place" {
  var places = PlaceTable.new()
  places.set(0xffff_ffff, max_places - 1)
  expect places.get(0xffff_ffff) == max_places - 1 and places.get(5) is none
  expect places.pages.count(page => page is not none) == 1
}
