test "a cursor gives its name back, but only whole and on its own list" (
  listing: Listing,
  last: Name,
) {
  cursor = listing.cursor(last)
  expect cursor.percent_encode() == cursor and listing.name_in(cursor) == last
  expect Listing.all.count(other => other.name_in(cursor) is not none) == 1
  for size in 0..cursor.size { expect listing.name_in(cursor[..size]) is none }
}
