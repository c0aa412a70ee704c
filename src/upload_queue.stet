// Shares a round's leftover time among the uploads, which wait in a queue.

must only panic explicitly

import ./contents { stored }
import ./disk { Disk, end_of_time }
import ./geometry { Timing }
import ./layout { Layout }
import ./platter { Platter }
import ./upload { Upload }

// Lets each upload write in turn. The first one that writes anything goes to the back, so that a
// long one doesn't hold up the rest.
pub fn copy_in_background(edit uploads: [Upload], edit disk: Disk, leftover: Size) {
  proved require can_copy(uploads, disk.timing, disk.platter), disk.clock + leftover <= end_of_time

  claim disk.has_only_written(old disk) and disk.clock <= old disk.clock + leftover
  claim have_copied(old uploads, uploads, old disk.platter, disk.platter)
  claim every upload in uploads {
    if upload.is_waiting() {
      disk.clock + disk.timing.time_for_a_sector() > old disk.clock + leftover
    }
  }

  claim if leftover >= disk.timing.time_for_a_sector() {
    has_served_the_first(old uploads, uploads)
  }

  deadline = disk.clock + leftover
  var leader: Size? = none
  for i in 0..uploads.size {
    invariant disk.has_only_written(old disk) and disk.clock <= deadline
    invariant every j, upload in uploads {
      upload.is_same_as((old uploads)[j]) and upload.is_saved_on(disk.platter)
    }

    invariant have_spared_other_files(old uploads, old disk.platter, disk.platter)
    invariant every j in 0..i {
      if uploads[j].is_waiting() { disk.clock + disk.timing.time_for_a_sector() > deadline }
    }

    // The first one that's waiting finds that none of the time has been used.
    invariant every j in i..uploads.size { identical(uploads[j], (old uploads)[j]) }
    invariant disk.clock == old disk.clock or any j in 0..i { (old uploads)[j].is_waiting() }
    invariant every j in 0..i {
      if leftover >= disk.timing.time_for_a_sector() and is_first_waiting(old uploads, j) {
        uploads[j].written_sectors > (old uploads)[j].written_sectors
      }
    }

    start = disk.clock
    uploads[i].flush(edit disk, deadline)
    if leader is none and disk.clock > start { leader = i }
  }

  prove have_copied(old uploads, uploads, old disk.platter, disk.platter)
  if leader is some(at) { send_to_back(edit uploads, at) }
}

// Each upload has room of its own on this disk, and what it has written is still there.
pub spec fn can_copy(uploads: [Upload], timing: Timing, platter: Platter) -> Bool {
  every i, upload in uploads {
    upload.layout.suits(timing)
      and upload.is_saved_on(platter)
      and every j, other in uploads { i == j or upload.layout.is_apart(other.layout) }
  }
}

pub spec fn is_apart_from(layout: Layout, uploads: [Upload]) -> Bool {
  every upload in uploads { layout.is_apart(upload.layout) }
}

// They're the same uploads in some order, what they've written is on the platter, and no other file
// has changed.
pub spec fn have_copied(
  were: [Upload],
  uploads: [Upload],
  before: Platter,
  after: Platter,
) -> Bool {
  (every upload in uploads {
    upload.is_saved_on(after) and any was in were { upload.is_same_as(was) }
  })
    and (every was in were {
      any upload in uploads { upload.is_same_as(was) }
    })
    and (have_distinct_names(uploads) or not have_distinct_names(were))
    and have_spared_other_files(were, before, after)
}

// The upload whose turn it was has more of its sectors on the disk, or has left the queue.
pub spec fn has_served_the_first(were: [Upload], uploads: [Upload]) -> Bool {
  opaque

  not have_distinct_names(were) or every i, was in were {
    not is_first_waiting(were, i) or every upload in uploads {
      upload.name != was.name or upload.written_sectors > was.written_sectors
    }
  }
}

spec fn is_first_waiting(uploads: [Upload], at: Int) -> Bool {
  0 <= at < uploads.size
    and uploads[at].is_waiting()
    and every j in 0..at { not uploads[j].is_waiting() }
}

spec fn have_distinct_names(uploads: [Upload]) -> Bool {
  every i, upload in uploads {
    every j in 0..i { uploads[j].name != upload.name }
  }
}

spec fn have_spared_other_files(uploads: [Upload], before: Platter, after: Platter) -> Bool {
  every layout: Layout {
    if is_apart_from(layout, uploads) { stored(layout, after) == stored(layout, before) }
  }
}

fn send_to_back(edit uploads: [Upload], at: Size) {
  require at < uploads.size

  claim every after in uploads {
    any before in old uploads { identical(before, after) }
  }

  claim every before in old uploads {
    any after in uploads { identical(before, after) }
  }

  claim if have_distinct_names(old uploads) { have_distinct_names(uploads) }

  uploads[at..].rotate_left(1)
  spec last = uploads.size - 1

  // Release hint (slow/release.sh): where each one went.
  prove every i, before in old uploads {
    identical(before, uploads[if i < at { i } else if i == at { last } else { i - 1 }])
  }

  // Release hint (slow/release.sh): where each one came from.
  prove every i, after in uploads {
    identical(after, (old uploads)[if i < at { i } else if i == last { at } else { i + 1 }])
  }
}
