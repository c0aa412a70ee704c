// Volume's private methods, all of which only read. They find the files that `play` is asked for,
// and define the terms that the claims in playback.stet use.

part of playback

// The file that was created for this upload is still there.
spec fn Volume.has_file_of(self, id: UploadId) -> Bool {
  @files.get(id.name) is some(file) and file.number == id.number
}

spec fn Volume.is_canceled(self, id: UploadId) -> Bool {
  id.number < @files_created and not @has_file_of(id)
}

// The film's layout and then each track's, if they're all ready.
fn Volume.layouts_of(self, film: Str, tracks: [Str]) -> List<Frozen<Layout>> fails Refusal {
  claim succeeds == (@is_ready(film) and every name in tracks { @is_ready(name) })
  claim if succeeds { @are_layouts_of(result, film, tracks) }
  claim if fails :not_found(name) { (name == film or tracks.has(name)) and not @files.has(name) }

  // Release hint (slow/release.sh): `play`'s other refusals don't come from here.
  claim if fails { (fails :not_found(_)) or (fails :still_uploading(_)) }

  // Release hint (slow/release.sh): this refusal gives a true reason too.
  claim if fails :still_uploading(name) {
    (name == film or tracks.has(name)) and @files.has(name) and not @is_ready(name)
  }

  var layouts: List<Frozen<Layout>> = [@playable(film)]
  for i, name in tracks {
    invariant @are_layouts_of(layouts, film, tracks[..i])

    layouts.push(@playable(name))
  }

  layouts
}

spec fn Volume.are_layouts_of(self, layouts: [Frozen<Layout>], film: Str, tracks: [Str]) -> Bool {
  layouts.size == 1 + tracks.size
    and layouts.sum(each => each.share(@geometry.timing))
      == @share_of(film) + tracks.sum(name => @share_of(name))
    and @is_layout_of(layouts[0], film)
    and (every i, name in tracks { @is_layout_of(layouts[i + 1], name) })
    and every each in layouts { has_ready(@files, each) }
}

spec fn Volume.is_layout_of(self, found: Frozen<Layout>, name: Str) -> Bool {
  @files.get(name) is some(file) and file.is_ready and identical(found, file.layout)
}

fn Volume.playable(self, name: Str) -> Frozen<Layout> fails Refusal {
  file = @files.get(name) else fail :not_found(name)
  if not file.is_ready { fail :still_uploading(name) }
  file.layout
}

// Whether the named file is a track of this playback, and starts to play after the next round.
spec fn Volume.is_starting(self, playback: Playback, track: Int, name: Str) -> Bool {
  @files.get(name) is some(file) and file.is_ready and any each in @scheduler.streams {
    identical(each.layout, file.layout)
      and each.contents == file.given
      and each.share == @share_of(name)
      and each.playback == playback
      and each.track == track
      and not each.playhead.is_buffered
  }
}

spec fn Volume.share_of(self, name: Str) -> Int {
  if @files.get(name) is some(file) { file.layout.share(@geometry.timing) } else { 0 }
}

spec fn Volume.blocks_in(self, name: Str) -> Int {
  if @files.get(name) is some(file) { file.layout.block_count } else { 0 }
}

// The longest of the files has this many blocks.
spec fn Volume.is_length_of(self, length: Int, film: Str, tracks: [Str]) -> Bool {
  @blocks_in(film) <= length
    and (every name in tracks { @blocks_in(name) <= length })
    and (@blocks_in(film) == length or any name in tracks { @blocks_in(name) == length })
}

// At least one of the files has a block for the round that the position is in.
spec fn Volume.is_within(self, position: Duration, film: Str, tracks: [Str]) -> Bool {
  block = position.micros() / @scheduler.round
  position >= 0s and (block < @blocks_in(film) or any name in tracks { block < @blocks_in(name) })
}

// A control has given the playback this playhead, and has left every file and other stream alone.
spec fn Volume.has_set_playhead(self, before: Volume, playback: Playback, head: Playhead) -> Bool {
  @scheduler.has_set_playhead(before.scheduler, playback, head)
    and identical(@files, before.files)
    and identical(@uploads, before.uploads)
}
