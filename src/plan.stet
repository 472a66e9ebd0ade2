// The stream that a cue list calls for, worked out from scratch at each byte. None of this runs:
// the weaver is proved to write it.
import ./cues { Cue }
import ./framing { block_of }
import ./label { Capacity, Titles, text_of }

pub spec data Plan { cues: List<Cue>, interval: Int, capacity: Capacity } where interval >= 1

// The whole stream after the greeting.
pub spec fn Plan.stream(self, audio: [u8]) -> [u8] {
  last = audio.last() else return []
  @stream(audio[..audio.size - 1]) + [last] + @block_after(audio.size)
}

// What follows `count` bytes of audio: a block if that's a whole number of intervals.
pub spec fn Plan.block_after(self, count: Int) -> [u8] {
  if count % @interval == 0 { block_of(@text_at(count)) } else { [] }
}

// A block is empty if the one before it left the player with the same label.
pub spec fn Plan.text_at(self, block: Int) -> [u8] {
  due = @label_at(block)
  if due == @label_at(block - @interval) { [] } else { text_of(due.chapter, due.note) }
}

// What the player shows after the block at this position. It starts with nothing, at 0.
pub spec fn Plan.label_at(self, block: Int) -> Titles {
  if block <= 0 { Titles {} } else { label.asked_for(@cues, block).shown_in(@capacity) }
}

pub spec fn Plan.adding(self, cue: Cue) -> Plan { Plan { ..self, cues: @cues + [cue] } }

// A cue leaves no trace in the stream until the audio has reached it.
pub proof fn cue_is_never_early(plan: Plan, cue: Cue, audio: [u8]) {
  require audio.size < cue.at

  claim plan.adding(cue).stream(audio) == plan.stream(audio)
  decreases audio.size

  if audio.size > 0 {
    cue_is_never_early(plan, cue, audio[..audio.size - 1])
    earlier_label_stays(plan, cue, audio.size)
    earlier_label_stays(plan, cue, audio.size - plan.interval)
  }
}

pub proof fn earlier_label_stays(plan: Plan, cue: Cue, block: Int) {
  require block <= 0 or block < cue.at

  claim plan.adding(cue).label_at(block) == plan.label_at(block)
}

// Audio that reaches no block is passed on as it is.
pub proof fn run_is_plain(plan: Plan, audio: [u8], run: [u8], next_block: Int) {
  require next_block % plan.interval == 0, run.size > 0
  require next_block - plan.interval <= audio.size, audio.size + run.size <= next_block

  claim plan.stream(audio + run)
    == plan.stream(audio)
      + run
      + if audio.size + run.size == next_block { block_of(plan.text_at(next_block)) } else { [] }
  decreases run.size

  prove (audio + run)[..audio.size + run.size - 1] == audio + run[..run.size - 1]

  if run.size > 1 { run_is_plain(plan, audio, run[..run.size - 1], next_block) }
}
