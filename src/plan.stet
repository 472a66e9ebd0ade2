// The stream that a cue list calls for, worked out from scratch at each byte. None of this runs:
// the weaver is proved to write it.
//
// Here the audio is the span's alone, and a block's position counts from the span's start. A cue's
// counts from the whole file's first byte.
part proofs/plan

import ./cues { Cue }
import ./framing { Notice, audio_in, block_of, notices_in, room_after }
import ./label { Capacity, Titles, text_of }
import ./schedule { Fate, Outcome, is_fate_in_block, is_outside, is_replaced }
import ./span { Span }

pub spec data Plan { cues: List<Cue>, interval: Int, capacity: Capacity, span: Span }
  where interval >= 1

// The whole stream after the greeting.
pub spec fn Plan.stream(self, audio: [u8]) -> [u8] {
  last = audio.last() else return []
  @stream(audio[..audio.size - 1]) + [last] + @block_after(audio.size)
}

// What follows `count` bytes of audio: a block if that's a whole number of intervals.
pub spec fn Plan.block_after(self, count: Int) -> [u8] {
  if count % @interval == 0 { block_of(@text_at(count)) } else { [] }
}

// A block is empty if the one before it left the player with the same label.
pub spec fn Plan.text_at(self, block: Int) -> [u8] {
  due = @label_at(block)
  if due == @label_at(block - @interval) { [] } else { text_of(due.chapter, due.note) }
}

// What the player shows after the block at this position. It starts with nothing, at 0.
pub spec fn Plan.label_at(self, block: Int) -> Titles {
  if block <= 0 { Titles {} } else { label.asked_for(@cues, @cutoff(block)).shown_in(@capacity) }
}

// The latest position in the file whose cues count at this block.
pub spec fn Plan.cutoff(self, block: Int) -> Int { @span.cutoff(@span.start + block) }

// The first block at or after a position in the file.
pub spec fn Plan.block_for(self, at: Int) -> Int {
  claim result % @interval == 0 and result - @interval < max(at - @span.start, 1) <= result

  max(at - @span.start, 1).ceil_div(@interval) * @interval
}

// True if this is what to report of the cue at index `i`, when the audio reaches its block.
pub spec fn Plan.is_fate(self, i: Int, fate: Fate) -> Bool {
  require 0 <= i < @cues.size

  block = @block_for(@cues[i].at)
  if is_replaced(@cues, i, @cutoff(block)) { return fate is :too_close }
  is_fate_in_block(
    fate,
    @cues[i],
    @label_at(block),
    not @text_at(block).is_empty(),
    @span.start + block,
  )
}

// True if this gives each cue its result, for `audio_size` bytes of audio.
pub spec fn Plan.is_report(self, outcomes: [Outcome], audio_size: Int) -> Bool {
  outcomes.map(outcome => outcome.cue) == @cues and every i, outcome in outcomes {
    if is_outside(@cues, i, @span) {
      outcome.fate is :outside_excerpt
    } else if @block_for(outcome.cue.at) > audio_size {
      outcome.fate is :after_last_block
    } else {
      @is_fate(i, outcome.fate)
    }
  }
}

pub spec fn Plan.adding(self, cue: Cue) -> Plan { Plan { ..self, cues: @cues + [cue] } }

// The blocks that aren't empty, in the first `count` bytes of audio.
spec fn Plan.notices(self, count: Int) -> [Notice] {
  decreases count

  if count <= 0 { return [] }
  @notices(count - 1)
    + if count % @interval == 0 { framing.notice_of(@text_at(count), count) } else { [] }
}

// Someone who reads the stream finds the audio, and each label at the position it was meant for.
pub proof fn stream_reads_back(plan: Plan, audio: [u8]) {
  spec interval = plan.interval
  spec stream = plan.stream(audio)

  claim audio_in(stream, interval, interval) == audio
  claim notices_in(stream, interval, interval, 0) == plan.notices(audio.size)
  claim room_after(stream, interval, interval) == interval - audio.size % interval

  decreases audio.size

  if audio.last() is some(last) {
    count = audio.size
    earlier = plan.stream(audio[..count - 1])
    stream_reads_back(plan, audio[..count - 1])
    framing.parts_join(earlier, [last], interval, interval)
    framing.notices_join(earlier, [last], interval, interval, 0)
    prove count % interval
      == if (count - 1) % interval == interval - 1 { 0 } else { (count - 1) % interval + 1 }
    if count % interval == 0 {
      text = plan.text_at(count)
      label.shown_text_fits(label.asked_for(plan.cues, plan.cutoff(count)), plan.capacity)
      framing.block_reads_back(text)
      framing.parts_join(earlier + [last], block_of(text), interval, interval)
      framing.notices_join(earlier + [last], block_of(text), interval, interval, 0)
      prove notices_in(block_of(text), interval, 0, count) == framing.notice_of(text, count)
    }
  }
}

// A cue leaves no trace in the stream until the audio has reached it.
pub proof fn cue_is_never_early(plan: Plan, cue: Cue, audio: [u8]) {
  require audio.is_empty() or plan.span.start + audio.size < cue.at

  claim plan.adding(cue).stream(audio) == plan.stream(audio)
  decreases audio.size

  if audio.size > 0 {
    cue_is_never_early(plan, cue, audio[..audio.size - 1])

    // The last block depends on its own label, and on the one before it.
    earlier_label_stays(plan, cue, audio.size)
    earlier_label_stays(plan, cue, audio.size - plan.interval)
  }
}

// A cue that isn't too close has its own title in the label that's due, and not another cue's.
pub proof fn title_is_its_own(list: [Cue], i: Int, block: Int) {
  require 0 <= i < list.size, list[i].at <= block, not is_replaced(list, i, block)

  claim label.asked_for(list, block).titles().of(list[i].kind) == list[i].title.bytes
  decreases list.size

  earlier = list[..list.size - 1]
  if i < earlier.size { title_is_its_own(earlier, i, block) }
}

// After each of an excerpt's blocks, the player shows what it would at that point of the whole
// book, leaving aside the cues at or after the excerpt's end.
pub proof fn excerpt_shows_what_book_does(plan: Plan, block: Int) {
  spec before_end = plan.cues.filter(cue => not plan.span.is_over_at(cue.at))
  spec book = Plan { ..plan, cues: before_end, span: Span {} }

  require block > 0

  claim plan.label_at(block) == book.label_at(plan.span.start + block)

  cutoff_leaves_out(plan.cues, plan.span, plan.span.start + block)
}

// At every block, the player shows the chapter that it would if there were no takes at all.
pub proof fn takes_never_affect_chapter(plan: Plan, block: Int) {
  spec without_takes = Plan { ..plan, cues: plan.cues.filter(cue => cue.kind is :chapter) }

  claim plan.label_at(block).chapter == without_takes.label_at(block).chapter

  chapter_ignores_takes(plan.cues, plan.cutoff(block))
}
