// Puts label blocks between audio bytes, a piece of audio at a time.
import ./cues { Cue }
import ./framing { Interval, carries }
import ./label { Capacity }
import ./plan { Plan }
import ./schedule { Outcome, Schedule }
import ./span { Span }

// It's given all of the cues, but only the span's audio. `position` counts that audio so far, and
// `room` is how much more precedes the next block.
//
// A block isn't written until more audio arrives or the stream is finished. So a cue that's added
// right at a block's position, as happens when a stream is re-spaced, still gets into that block.
//
// For the proofs, `audio` is all that it has been given, and `written` is all that it has returned.
pub type Weaver {
  pub readonly interval: Interval,
  pub readonly room: Int,
  pub readonly position: Size = 0,
  pub readonly schedule: Schedule,
  pub readonly audio: ProofOnly<List<u8>> = proof_only([]),
  pub readonly written: ProofOnly<List<u8>> = proof_only([]),
} where room >= 0
  claim @position == @audio.size and @room <= @interval
  claim @last_block() >= 0 and @last_block() % @interval == 0
  claim every i, cue in @schedule.cues {
    (i < @schedule.fates.size) == (@last_block() > 0 and cue.at <= @plan().cutoff(@last_block()))
  }
  claim @schedule.showing.titles() == @plan().label_at(@last_block())
  claim @written + @held_back() == @plan().stream(@audio)
  claim every i, fate in @schedule.fates { @plan().is_fate(i, fate) }

pub spec fn Weaver.plan(self) -> Plan {
  Plan {
    cues: @schedule.cues,
    interval: @interval,
    capacity: @schedule.capacity,
    span: @schedule.span,
  }
}

// The position of the latest block that it has written, or 0 if there's none.
spec fn Weaver.last_block(self) -> Int { @position + @room - @interval }

spec fn Weaver.held_back(self) -> [u8] {
  if @room == 0 { framing.block_of(@plan().text_at(@position)) } else { [] }
}

pub fn Weaver.new(interval: Interval, capacity: Capacity, span: Span = Span {}) -> Weaver {
  claim result.interval == interval and result.room == interval and result.position == 0
  claim result.audio == [] and result.written == []
  claim result.plan() == Plan { cues: [], interval, capacity, span }

  Weaver { interval, room: interval, schedule: Schedule(capacity, span) }
}

// How far it has got, counted from the whole file's first byte.
pub fn Weaver.file_position(self) -> Size { @schedule.span.start + @position }

// Cues have to be added in playing order, and in time for their blocks.
pub fn Weaver.add_cue(edit self, take cue: Cue) {
  require @position == 0
    or cue.at > @file_position()
    or (cue.at == @file_position() and @room < @interval)

  claim @plan() == (old self).plan().adding(old cue)
  claim @audio == old @audio and @written == old @written

  proof plan.earlier_label_stays(@plan(), cue, @last_block())
  proof if @position > 0 {
    plan.cue_is_never_early(@plan(), cue, @audio[..@position - 1])
  }

  proof if @position == 0 or @file_position() < cue.at {
    plan.cue_is_never_early(@plan(), cue, @audio)
  }

  prove every i, fate in @schedule.fates { @plan().adding(cue).is_fate(i, fate) } by {
    plan.block_for_is_first(@plan(), @schedule.cues[i].at, @last_block())
    plan.earlier_fate_stays(@plan(), cue, i, fate)
  }

  @schedule.add(cue)
}

// Returns the next part of the stream.
pub fn Weaver.weave(edit self, audio: [u8]) -> List<u8> {
  claim @interval == old @interval and @position == old @position + audio.size
  claim carries(result, audio, @interval, old @room, @room)
  claim @audio == old @audio + audio and @written == old @written + result
  claim @plan() == (old self).plan()

  var out = List<u8>(), done = 0
  while done < audio.size {
    invariant carries(out, audio[..done], @interval, old @room, @room)
    invariant @audio == old @audio + audio[..done] and @written == old @written + out

    if @room == 0 {
      spec before = out
      @put_block(edit out)
      proof framing.parts_join(before, out[before.size..], @interval, old @room)
    }

    run = audio[done..done + min(@room, audio.size - done)]
    proof framing.parts_join(out, run, @interval, old @room)
    proof framing.audio_is_heard(run, [], @interval, @room)
    proof plan.run_is_plain(@plan(), @audio, run, @position + @room)
    out.extend(run)
    (@audio, @written) = (proof_only(@audio + run), proof_only(@written + run))
    done += run.size
    @position += run.size
    @room -= run.size
  }

  out
}

// Returns the end of the stream, which is a block if the audio ended on a whole interval.
pub fn Weaver.finish(edit self) -> List<u8> {
  claim @audio == old @audio and @written == old @written + result
  claim @plan() == (old self).plan()

  // However the audio and the cues arrived, all that it returned is the stream that they call for.
  claim @written == @plan().stream(@audio)

  var out = List<u8>()
  if @room == 0 { @put_block(edit out) }
  out
}

// What became of each cue. Call this once the stream is finished.
pub fn Weaver.outcomes(self) -> List<Outcome> {
  require @room > 0

  claim @plan().is_report(result, @audio.size)

  @schedule.outcomes()
}

fn Weaver.put_block(edit self, edit out: List<u8>) {
  require @room == 0

  claim @interval == old @interval and @position == old @position and @room == @interval
  claim @audio == old @audio and @plan() == (old self).plan()
  claim out == old out + (old self).held_back()
    and @written == old @written + (old self).held_back()
  claim (old out).is_prefix_of(out) and framing.is_block(out[(old out).size..])

  spec block = @held_back()
  match @schedule.label_at(@file_position()) {
    some(changed) => framing.put_block(edit out, changed.encode())
    none => framing.put_block(edit out, [])
  }

  proof label.asked_for_by_first(@schedule.cues, @plan().cutoff(@position), @schedule.fates.size)

  @written = proof_only(@written + block)
  @room = @interval
}
