test "bytes are read back from either side of the wrap" {
  var ring = Ring.new(5)
  ring.put(0, "abc")
  expect ring.before_wrap(3) == 2
  ring.put(3, "de")
  expect ring.before_wrap(5) == 5
  ring.put(5, "fg")
  expect ring.get(2, 3) == "cde".bytes and ring.get(5, 2) == "fg".bytes
}
