// A ring buffer that only takes memory as it's filled. An offset counts from the first byte that
// was ever put in it.

must only panic explicitly

pub type Ring {
  pub readonly size: Size,
  pub readonly bytes: List<u8>,  // The part that has been reached.
} where size > 0 and bytes.size <= size

pub spec fn Ring.slot(self, at: Int) -> u8 {
  opaque

  if at >= 0 { @bytes.get(at % @size) else 0 } else { 0 }
}

pub fn Ring.new(size: Size) -> Ring {
  require size > 0

  Ring { size, bytes: [] }
}

// Takes memory for the offsets before `end`.
pub fn Ring.reach(edit self, end: Size) {
  claim @bytes.size == max(old @bytes.size, min(end, @size))
  claim every at: Int { @slot(at) == (old self).slot(at) }

  // A list doubles as it grows, which mustn't take it past the ring's size.
  if end > @size / 2 { @bytes.reserve_exact(@size - @bytes.size) }
  @bytes.grow_to(min(end, @size), 0)
}

pub fn Ring.put(edit self, start: Size, bytes: [u8]) {
  require start % @size + bytes.size <= @size

  claim @bytes.size == max(old @bytes.size, start % @size + bytes.size)
  claim every at in max(0, start + bytes.size - @size)..start + bytes.size {
    @slot(at) == if at >= start { bytes[at - start] } else { (old self).slot(at) }
  }

  first = start % @size
  @reach(first + bytes.size)
  @bytes[first..][..bytes.size].copy_from(bytes)
}
