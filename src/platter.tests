test "a write at the edge of a page leaves its neighbors alone" {
  start = each(1, page_size - 1, page_size, capacity - 2 * page_size - 1)
  size = each(0, 1, page_size, 2 * page_size)
  var platter = Platter.new(), found = List.filled(size + 2, u8(9))
  bytes = List.filled_by(size, at => u8(1 + at % 251))
  platter.write(start, bytes)
  platter.read(start - 1, edit found)
  expect found[0] == 0 and found[1..=size] == bytes and found[size + 1] == 0
}
