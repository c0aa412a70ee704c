// The bytes on the simulated disk, by their addresses.

must only panic explicitly

import ./geometry { max_sectors, sector_size }

// It's small, since a page that files share is only freed with the last of them.
pub const page_size = 1 << 12
const capacity = max_sectors * sector_size

// Only the pages that were written take memory, so the disk can be far larger than the machine.
pub type Platter { pub readonly pages: Map<Int, List<u8>> }
  claim every _, page in @pages { page.size == page_size }

pub spec fn Platter.byte(self, address: Int) -> u8 {
  opaque

  if 0 <= address < capacity and @pages.get(address / page_size) is some(page) {
    page.get(address % page_size) else 0
  } else {
    0
  }
}

pub fn Platter.new() -> Platter { Platter { pages: Map() } }

pub fn Platter.read(self, start: Size, edit bytes: [u8]) {
  require start + bytes.size <= capacity

  claim every i, byte in bytes { byte == @byte(start + i) }

  var done = 0
  while done < bytes.size {
    size = min(page_size - (start + done) % page_size, bytes.size - done)
    @read_in_page(start + done, edit bytes[done..done + size])
    done += size
  }
}

pub fn Platter.write(edit self, start: Size, bytes: [u8]) {
  require start + bytes.size <= capacity

  claim is_overwritten(old self, self, start, bytes)

  var done = 0
  while done < bytes.size {
    size = min(page_size - (start + done) % page_size, bytes.size - done)
    @write_in_page(start + done, bytes[done..done + size])
    done += size
  }
}

// `after` has these bytes from `start` on, and is the same as `before` everywhere else.
pub spec fn is_overwritten(before: Platter, after: Platter, start: Int, bytes: [u8]) -> Bool {
  every address in 0..capacity {
    after.byte(address)
      == if start <= address < start + bytes.size {
        bytes[address - start]
      } else {
        before.byte(address)
      }
  }
}

// Sets the bytes to zero, and frees each of their pages that has nothing else left in it.
pub fn Platter.erase(edit self, start: Size, size: Size) {
  require start + size <= capacity

  claim differ_only_within(old self, self, start, size)

  var done = 0
  while done < size {
    part = min(page_size - (start + done) % page_size, size - done)
    @erase_in_page(start + done, part)
    done += part
  }
}

pub spec fn differ_only_within(before: Platter, after: Platter, start: Int, size: Int) -> Bool {
  every address in 0..capacity {
    start <= address < start + size or after.byte(address) == before.byte(address)
  }
}

fn Platter.read_in_page(self, start: Size, edit bytes: [u8]) {
  require start + bytes.size <= capacity and start % page_size + bytes.size <= page_size

  claim every i, byte in bytes { byte == @byte(start + i) }

  if @pages.get(start / page_size) is some(page) {
    bytes.copy_from(page[start % page_size..][..bytes.size])
  } else {
    bytes.fill(0)
  }
}

fn Platter.write_in_page(edit self, start: Size, bytes: [u8]) {
  require start + bytes.size <= capacity and start % page_size + bytes.size <= page_size

  claim is_overwritten(old self, self, start, bytes)

  edit page = @pages.get_or_insert_by(start / page_size, () => List.filled(page_size, u8(0)))
  page[start % page_size..][..bytes.size].copy_from(bytes)
}

fn Platter.erase_in_page(edit self, start: Size, size: Size) {
  require start + size <= capacity and start % page_size + size <= page_size

  claim differ_only_within(old self, self, start, size)

  // The rest of the page may be another file's. If that's all zeros, it reads the same without it.
  if size < page_size and edit @pages.get(start / page_size) is some(page) {
    page[start % page_size..][..size].fill(0)
    if page.any(byte => byte != 0) { return }
  }

  @pages.swap_remove(start / page_size)
}
