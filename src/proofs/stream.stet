// What's known of a Walk, and a lemma for each way that it can go on or end.
part of stream

// It has passed just what the bytes that it has taken hold, and none of that is past the end.
spec fn Walk.is_sound(self, interval: Int, end: Size?) -> Bool {
  @splitter.interval == interval
    and @end == end
    and @position == @passed.audio.size
    and is_before(@position - 1, end)
    and has_read(@passed, @taken, interval, @splitter.room, @showing)
    and has_no_late_label(@taken, interval, end)
}

// True if it has taken just the input's contents from its start up to `position`.
spec fn Walk.is_in(self, contents: [u8], position: Int) -> Bool {
  0 <= @start <= contents.size
    and position == @start + @taken.size
    and @taken.is_prefix_of(contents[@start..])
}

spec fn Walk.is_at_block(self) -> Bool {
  @is_sound(@splitter.interval, @end) and @splitter.room == 0 and is_before(@position, @end)
}

spec fn has_no_late_label(taken: [u8], interval: Int, end: Size?) -> Bool {
  opaque

  every notice in notices_in(taken, interval, interval, 0) { is_before(notice.at, end) }
}

// `passed` is all of the bytes that have been `taken`, which end `room` bytes before a block.
spec fn has_read(passed: Passed, taken: [u8], interval: Int, room: Int, showing: Label) -> Bool {
  opaque

  notices = notices_in(taken, interval, interval, 0)
  0 <= room <= interval
    and interval >= 1
    and framing.carries(taken, passed.audio, interval, interval, room)
    and rebuilds(passed.cues, notices)
    and showing == Label {}.after(passed.cues)
    and every notice in notices { notice.at <= passed.audio.size + room - interval }
}

proof fn audio_is_read(walk: Walk, audio: [u8]) {
  spec interval = walk.splitter.interval
  spec room = walk.splitter.room
  spec passed = Passed { ..walk.passed, audio: walk.passed.audio + audio }

  require walk.is_sound(interval, walk.end), audio.size <= room

  claim has_read(passed, walk.taken + audio, interval, room - audio.size, walk.showing)
  claim has_no_late_label(walk.taken + audio, interval, walk.end)

  framing.parts_join(walk.taken, audio, interval, interval)
  framing.notices_join(walk.taken, audio, interval, interval, 0)
  framing.audio_is_heard(audio, [], interval, room)
  framing.audio_has_no_notices(audio, interval, room, walk.position)
}

proof fn block_is_read(walk: Walk, block: [u8], changes: [Cue]) {
  spec interval = walk.splitter.interval
  spec text = framing.unpadded(block[1..])
  spec passed = Passed { ..walk.passed, cues: walk.passed.cues + changes }
  spec next = walk.showing.after(changes)

  require framing.is_block(block), walk.is_at_block()
  require if text.is_empty() { changes.is_empty() } else { reads_as(text, next) }
  require every cue in changes { cue.at == walk.position }

  claim has_read(passed, walk.taken + block, interval, interval, next)
  claim has_no_late_label(walk.taken + block, interval, walk.end)

  framing.parts_join(walk.taken, block, interval, interval)
  framing.notices_join(walk.taken, block, interval, interval, 0)
  if not text.is_empty() {
    notices = notices_in(walk.taken, interval, interval, 0)
    rebuilds_one_more(walk.passed.cues, changes, notices, Notice { at: walk.position, text })
  }
}

proof fn all_is_read(walk: Walk) {
  spec interval = walk.splitter.interval

  require walk.is_sound(interval, walk.end)

  claim every whole: [u8] {
    if walk.taken == whole
        or (walk.taken.is_prefix_of(whole) and not is_before(walk.position, walk.end)) {
      is_all_of(walk.passed, whole, interval, walk.end)
    }
  } by {
    rest = whole[walk.taken.size..]
    framing.parts_join(walk.taken, rest, interval, interval)
    framing.notices_join(walk.taken, rest, interval, interval, 0)
    notices_come_later(rest, interval, walk.splitter.room, walk.position)
  }
}

proof fn notices_come_later(stream: [u8], interval: Int, room: Int, position: Int) {
  claim every notice in notices_in(stream, interval, room, position) { notice.at >= position }
  decreases stream.size

  if stream.first() is some(first) {
    if room > 0 {
      notices_come_later(stream[1..], interval, room - 1, position + 1)
    } else if stream.size > 16 * Int(first) {
      notices_come_later(stream[1 + 16 * Int(first)..], interval, interval, position)
    }
  }
}

proof fn cut_block_is_damage(walk: Walk, rest: [u8]) {
  spec interval = walk.splitter.interval

  require walk.is_at_block(), 1 <= rest.size <= 16 * Int(rest[0])

  claim is_damaged(walk.taken + rest, interval, walk.end)

  framing.parts_join(walk.taken, rest, interval, interval)
}

// A block that isn't a label is damage, whatever follows it.
proof fn bad_block_is_damage(walk: Walk, block: [u8]) {
  spec interval = walk.splitter.interval
  spec text = framing.unpadded(block[1..])

  require framing.is_block(block), walk.is_at_block()

  claim every whole: [u8] {
    if (walk.taken + block).is_prefix_of(whole) and not text.is_empty() and reads_as(text, none) {
      is_damaged(whole, interval, walk.end)
    }
  } by {
    rest = whole[walk.taken.size..]
    framing.notices_join(walk.taken, rest, interval, interval, 0)
    prove rest[1..block.size] == block[1..]
    prove notices_in(rest, interval, 0, walk.position).first() == Notice { at: walk.position, text }
  }
}

proof fn rebuilds_one_more(list: [Cue], changes: [Cue], notices: [Notice], latest: Notice) {
  require rebuilds(list, notices), every notice in notices { notice.at < latest.at }
  require every cue in changes { cue.at == latest.at }
  require reads_as(latest.text, Label {}.after(list).after(changes))

  claim rebuilds(list + changes, notices + [latest])
  claim Label {}.after(list + changes) == Label {}.after(list).after(changes)

  after_both(list, changes)
  label.asked_for_by_first(list + changes, latest.at, list.size + changes.size)

  // The new cues come after every earlier label, so they change none of those.
  prove every notice in notices {
    asked_for(list + changes, notice.at) == asked_for(list, notice.at)
  } by {
    prove changes.filter(cue => cue.at <= notice.at) == []
  }
}

proof fn after_both(first: [Cue], second: [Cue]) {
  claim Label {}.after(first + second) == Label {}.after(first).after(second)
  decreases second.size

  if second.size > 0 { after_both(first, second[..second.size - 1]) }
}
