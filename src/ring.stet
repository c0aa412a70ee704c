// A ring buffer that only takes memory as it's filled. An offset counts from the first byte that
// was ever put in it, and only this module works out where one wraps.

must only panic explicitly

pub type Ring {
  pub readonly size: Size,
  bytes: List<u8>,  // The part that has been reached.
} where size > 0 and bytes.size <= size

pub spec fn Ring.slot(self, at: Int) -> u8 {
  opaque

  if at >= 0 { @bytes.get(at % @size) else 0 } else { 0 }
}

// How many bytes it has taken memory for.
pub spec fn Ring.held(self) -> Int { @bytes.size }

pub fn Ring.new(size: Size) -> Ring {
  require size > 0

  Ring { size, bytes: [] }
}

// The most bytes from `start` on that one `put` or `get` can cover.
pub fn Ring.before_wrap(self, start: Size) -> Size { @size - start % @size }

// Takes memory for the offsets before `end`.
pub fn Ring.reach(edit self, end: Size) {
  claim @bytes.size == max(old @bytes.size, min(end, @size))
  claim every at: Int { @slot(at) == (old self).slot(at) }

  // A list doubles as it grows, which mustn't take it past the ring's size.
  if end > @size / 2 { @bytes.reserve_exact(@size - @bytes.size) }
  @bytes.grow_to(min(end, @size), 0)
}

pub fn Ring.put(edit self, start: Size, bytes: [u8]) {
  require bytes.size <= @before_wrap(start)

  claim @bytes.size == max(old @bytes.size, start % @size + bytes.size)
  claim every at in max(0, start + bytes.size - @size)..start + bytes.size {
    @slot(at) == if at >= start { bytes[at - start] } else { (old self).slot(at) }
  }

  first = start % @size
  @reach(first + bytes.size)
  @bytes[first..][..bytes.size].copy_from(bytes)
}

// The bytes from `start` on, which have to have been reached.
pub fn Ring.get(self, start: Size, count: Size) -> [u8] {
  proved require count <= @before_wrap(start), min(start + count, @size) <= @held()

  claim result.size == count
  claim every at in start..start + count { @slot(at) == result[at - start] }

  @bytes[start % @size..][..count]
}
