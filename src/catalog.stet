// A volume's files by name: how they agree with the disk, the uploads and the streams, and how they
// become ready.

must only panic explicitly

import ./contents { stored }
import ./layout { Layout }
import ./platter { Platter }
import ./stream { Stream }
import ./upload { Upload, complete_is_stored }

pub data File {
  number: Size,  // How many files were created before it.
  layout: Frozen<Layout>,
  is_ready: Bool,
  given: ProofOnly<List<u8>>,  // All the bytes that `write` has taken for it.
}

pub spec fn are_apart(files: Map<Text, File>) -> Bool {
  every name, file in files {
    every other_name, other in files { name == other_name or file.layout.is_apart(other.layout) }
  }
}

pub spec fn are_stored(files: Map<Text, File>, platter: Platter) -> Bool {
  every _, file in files {
    if file.is_ready { stored(file.layout, platter) == file.given }
  }
}

// Each file that isn't ready has one upload, with the same bytes, and there are no other uploads.
pub spec fn are_uploading(uploads: [Upload], files: Map<Text, File>) -> Bool {
  (every name, file in files {
    file.is_ready or any upload in uploads { upload.name == name }
  })
    and every i, upload in uploads {
      files.get(upload.name) is some(file)
        and not file.is_ready
        and identical(file.layout, upload.layout)
        and file.given == upload.given
        and every j in 0..i { uploads[j].name != upload.name }
    }
}

pub spec fn differ_only_at(name: Str, before: Map<Text, File>, after: Map<Text, File>) -> Bool {
  every other: Text {
    other == name or identical(after.get(other), before.get(other))
  }
}

pub spec fn has_ready(files: Map<Text, File>, wanted: Layout) -> Bool {
  opaque

  any _, file in files { file.is_ready and identical(file.layout, wanted) }
}

// A change to one file leaves any other ready.
pub proof fn stays_ready(
  before: Map<Text, File>,
  after: Map<Text, File>,
  name: Str,
  wanted: Layout,
) {
  require has_ready(before, wanted), differ_only_at(name, before, after)
  require if before.get(name) is some(file) {
    not (file.is_ready and identical(file.layout, wanted))
  }

  claim has_ready(after, wanted)
}

// The stream's bytes are the ones that `write` took for its file.
pub spec fn plays_an_upload(playing: Stream, files: Map<Text, File>) -> Bool {
  opaque

  any _, file in files {
    identical(file.layout, playing.layout) and file.given == playing.contents
  }
}

pub proof fn ready_plays_an_upload(playing: Stream, files: Map<Text, File>, platter: Platter) {
  require has_ready(files, playing.layout), are_stored(files, platter)
  require stored(playing.layout, platter) == playing.contents

  claim plays_an_upload(playing, files)
}

// Makes each complete upload a ready file.
pub fn finish_uploads(edit uploads: List<Upload>, edit files: Map<Text, File>) {
  proved require are_uploading(uploads, files)

  claim are_uploading(uploads, files)
  claim every upload in uploads {
    not upload.is_complete() and any before in old uploads { identical(before, upload) }
  }

  claim are_marked(old files, files, old uploads)
  claim if are_apart(old files) { are_apart(files) }
  claim every each: Layout {
    if has_ready(old files, each) { has_ready(files, each) }
  }

  claim every platter: Platter {
    if are_stored(old files, platter)
        and every upload in old uploads { upload.is_saved_on(platter) } {
      are_stored(files, platter)
    }
  } by {
    marked_are_stored(old files, files, old uploads, platter)
  }

  for i, upload in uploads {
    invariant are_marked(old files, files, uploads[..i])

    if upload.is_complete() { files[upload.name].is_ready = true }
  }

  uploads.retain(upload => not upload.is_complete())
}

// They're the same files, except that those whose uploads are complete have become ready.
spec fn are_marked(before: Map<Text, File>, after: Map<Text, File>, uploads: [Upload]) -> Bool {
  after.values().sum(file => file.layout.sectors)
      == before.values().sum(file => file.layout.sectors)
    and (every name, _ in before { after.has(name) })
    and every name, file in after {
      before.get(name) is some(was)
        and file.number == was.number
        and identical(file.layout, was.layout)
        and file.given == was.given
        and file.is_ready
          == (was.is_ready
            or any upload in uploads { upload.name == name and upload.is_complete() })
    }
}

proof fn marked_are_stored(
  before: Map<Text, File>,
  after: Map<Text, File>,
  uploads: [Upload],
  platter: Platter,
) {
  require are_marked(before, after, uploads),
    are_uploading(uploads, before),
    are_stored(before, platter)
  require every upload in uploads { upload.is_saved_on(platter) }

  claim are_stored(after, platter)

  prove every upload in uploads {
    if upload.is_complete() { stored(upload.layout, platter) == upload.given }
  } by {
    complete_is_stored(upload, platter)
  }
}
