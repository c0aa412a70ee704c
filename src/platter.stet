// The bytes on the simulated disk, by their addresses.

must only panic explicitly

import ./geometry { max_sectors, sector_size }

pub const page_size = 1 << 16
const capacity = max_sectors * sector_size

// Only the pages that were written take memory, so the disk can be far larger than the machine.
pub type Platter { pub readonly pages: Map<Int, List<u8>> }
  claim every _, page in @pages { page.size == page_size }

pub spec fn Platter.byte(self, address: Int) -> u8 {
  opaque

  if 0 <= address < capacity and @pages.get(address / page_size) is some(page) {
    page.get(address % page_size) else 0
  } else {
    0
  }
}

pub fn Platter.new() -> Platter { Platter { pages: Map() } }

pub fn Platter.read(self, start: Size, edit bytes: [u8]) {
  require start + bytes.size <= capacity

  claim every i, byte in bytes { byte == @byte(start + i) }

  var done = 0
  while done < bytes.size {
    size = min(page_size - (start + done) % page_size, bytes.size - done)
    @read_in_page(start + done, edit bytes[done..done + size])
    done += size
  }
}

pub fn Platter.write(edit self, start: Size, bytes: [u8]) {
  require start + bytes.size <= capacity

  claim is_overwritten(old self, self, start, bytes)

  var done = 0
  while done < bytes.size {
    size = min(page_size - (start + done) % page_size, bytes.size - done)
    @write_in_page(start + done, bytes[done..done + size])
    done += size
  }
}

// `after` has these bytes from `start` on, and is the same as `before` everywhere else.
pub spec fn is_overwritten(before: Platter, after: Platter, start: Int, bytes: [u8]) -> Bool {
  every address in 0..capacity {
    after.byte(address)
      == if start <= address < start + bytes.size {
        bytes[address - start]
      } else {
        before.byte(address)
      }
  }
}

fn Platter.read_in_page(self, start: Size, edit bytes: [u8]) {
  require start + bytes.size <= capacity and start % page_size + bytes.size <= page_size

  claim every i, byte in bytes { byte == @byte(start + i) }

  if @pages.get(start / page_size) is some(page) {
    bytes.copy_from(page[start % page_size..][..bytes.size])
  } else {
    bytes.fill(0)
  }
}

fn Platter.write_in_page(edit self, start: Size, bytes: [u8]) {
  require start + bytes.size <= capacity and start % page_size + bytes.size <= page_size

  claim is_overwritten(old self, self, start, bytes)

  edit page = @pages.get_or_insert_by(start / page_size, () => List.filled(page_size, u8(0)))
  page[start % page_size..][..bytes.size].copy_from(bytes)
}
