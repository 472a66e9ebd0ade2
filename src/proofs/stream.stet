// The invariant of each_part's loop, and a lemma for each way through it or peek_audio's.
part of stream

// `passed` is all of the bytes that have been `taken`, which end `room` bytes before a block.
spec fn has_read(passed: Passed, taken: [u8], interval: Int, room: Int, showing: Label) -> Bool {
  opaque

  notices = notices_in(taken, interval, interval, 0)
  0 <= room <= interval
    and interval >= 1
    and framing.carries(taken, passed.audio, interval, interval, room)
    and rebuilds(passed.cues, notices)
    and showing == Label {}.after(passed.cues)
    and every notice in notices { notice.at <= passed.audio.size + room - interval }
}

proof fn nothing_is_read(interval: Interval) {
  claim has_read(Passed {}, [], interval, interval, Label {})
}

proof fn audio_is_read(
  passed: Passed,
  taken: [u8],
  interval: Int,
  room: Int,
  showing: Label,
  audio: [u8],
) {
  require has_read(passed, taken, interval, room, showing), audio.size <= room

  claim has_read(
    Passed { ..passed, audio: passed.audio + audio },
    taken + audio,
    interval,
    room - audio.size,
    showing,
  )

  framing.parts_join(taken, audio, interval, interval)
  framing.notices_join(taken, audio, interval, interval, 0)
  framing.audio_is_heard(audio, [], interval, room)
  framing.audio_has_no_notices(audio, interval, room, passed.audio.size)
}

proof fn block_is_read(
  passed: Passed,
  taken: [u8],
  interval: Int,
  showing: Label,
  block: [u8],
  changes: [Cue],
) {
  spec text = framing.unpadded(block[1..])

  require framing.is_block(block), has_read(passed, taken, interval, 0, showing)
  require if text.is_empty() { changes.is_empty() } else { reads_as(text, showing.after(changes)) }
  require every cue in changes { cue.at == passed.audio.size }

  claim has_read(
    Passed { ..passed, cues: passed.cues + changes },
    taken + block,
    interval,
    interval,
    showing.after(changes),
  )

  framing.parts_join(taken, block, interval, interval)
  framing.notices_join(taken, block, interval, interval, 0)
  if not text.is_empty() {
    rebuilds_one_more(passed.cues, changes, notices_in(taken, interval, interval, 0), Notice {
      at: passed.audio.size,
      text,
    })
  }
}

proof fn all_is_read(
  passed: Passed,
  taken: [u8],
  interval: Int,
  room: Int,
  showing: Label,
  whole: [u8],
  end: Size?,
) {
  require has_read(passed, taken, interval, room, showing), taken.is_prefix_of(whole)
  require is_before(passed.audio.size - 1, end), is_before(passed.audio.size + room - interval, end)
  require taken == whole or not is_before(passed.audio.size, end)

  claim is_all_of(passed, whole, interval, end)

  rest = whole[taken.size..]
  framing.parts_join(taken, rest, interval, interval)
  framing.notices_join(taken, rest, interval, interval, 0)
  notices_come_later(rest, interval, room, passed.audio.size)
}

proof fn notices_come_later(stream: [u8], interval: Int, room: Int, position: Int) {
  claim every notice in notices_in(stream, interval, room, position) { notice.at >= position }
  decreases stream.size

  if stream.first() is some(first) {
    if room > 0 {
      notices_come_later(stream[1..], interval, room - 1, position + 1)
    } else if stream.size > 16 * Int(first) {
      notices_come_later(stream[1 + 16 * Int(first)..], interval, interval, position)
    }
  }
}

proof fn cut_block_is_damage(audio: [u8], taken: [u8], interval: Int, rest: [u8], end: Size?) {
  require framing.carries(taken, audio, interval, interval, 0), is_before(audio.size, end)
  require 1 <= rest.size <= 16 * Int(rest[0])

  claim is_damaged(taken + rest, interval, end)

  framing.parts_join(taken, rest, interval, interval)
}

proof fn bad_block_is_damage(
  audio: [u8],
  taken: [u8],
  interval: Int,
  block: [u8],
  whole: [u8],
  end: Size?,
) {
  spec text = framing.unpadded(block[1..])

  require framing.is_block(block), framing.carries(taken, audio, interval, interval, 0)
  require (taken + block).is_prefix_of(whole), not text.is_empty(), reads_as(text, none)
  require is_before(audio.size, end)

  claim is_damaged(whole, interval, end)

  rest = whole[taken.size..]
  framing.notices_join(taken, rest, interval, interval, 0)
}

proof fn rebuilds_one_more(list: [Cue], changes: [Cue], notices: [Notice], latest: Notice) {
  require rebuilds(list, notices), every notice in notices { notice.at < latest.at }
  require every cue in changes { cue.at == latest.at }
  require reads_as(latest.text, Label {}.after(list).after(changes))

  claim rebuilds(list + changes, notices + [latest])
  claim Label {}.after(list + changes) == Label {}.after(list).after(changes)

  after_both(list, changes)
  label.asked_for_by_first(list + changes, latest.at, list.size + changes.size)

  // The new cues come after every earlier label, so they change none of those.
  prove every notice in notices {
    asked_for(list + changes, notice.at) == asked_for(list, notice.at)
  } by {
    prove changes.filter(cue => cue.at <= notice.at) == []
  }
}

proof fn after_both(first: [Cue], second: [Cue]) {
  claim Label {}.after(first + second) == Label {}.after(first).after(second)
  decreases second.size

  if second.size > 0 { after_both(first, second[..second.size - 1]) }
}
