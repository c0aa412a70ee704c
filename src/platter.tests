test "a write at the edge of a page leaves its neighbors alone" {
  start = each(1, page_size - 1, page_size, capacity - 2 * page_size - 1)
  size = each(0, 1, page_size, 2 * page_size)
  var platter = Platter.new(), found = List.filled(size + 2, u8(9))
  bytes = List.filled_by(size, at => u8(1 + at % 251))
  platter.write(start, bytes)
  platter.read(start - 1, edit found)
  expect found[0] == 0 and found[1..=size] == bytes and found[size + 1] == 0
}

test "erasing leaves its neighbors alone, and the last of them frees the page" {
  start = each(1, page_size - 1, page_size, capacity - 2 * page_size - 1)
  size = each(0, 1, page_size - 1, page_size, 2 * page_size)
  neighbor = u8(each(0, 7))
  var platter = Platter.new(), found = List.filled(size + 2, u8(9))
  platter.write(start - 1, List.filled(size + 2, neighbor))
  platter.write(start, List.filled(size, u8(1)))
  platter.erase(start, size)
  platter.read(start - 1, edit found)
  expect found[0] == neighbor and found[size + 1] == neighbor
  expect found[1..=size].all(byte => byte == 0) and platter.pages.size <= 2

  platter.erase(start - 1, 1)
  platter.erase(start + size, 1)
  expect platter.pages.is_empty()
}
