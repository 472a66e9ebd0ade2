// Puts label blocks between audio bytes, a piece of audio at a time.
import ./cues { Cue }
import ./framing { Interval, audio_in, carries }
import ./label { Capacity }
import ./schedule { Schedule }

// `position` counts the audio so far, and `room` is how much more precedes the next block.
//
// A block isn't written until more audio arrives or the stream is finished. So a cue that's added
// right at a block's position, as happens when a stream is re-spaced, still gets into that block.
pub type Weaver {
  pub readonly interval: Interval,
  pub readonly room: Int,
  pub readonly position: Size = 0,
  pub readonly schedule: Schedule,
} where room >= 0

pub fn Weaver.new(interval: Interval, capacity: Capacity) -> Weaver {
  claim result.interval == interval and result.room == interval and result.position == 0

  Weaver { interval, room: interval, schedule: Schedule(capacity) }
}

// Cues have to be added in playing order.
pub fn Weaver.add_cue(edit self, take cue: Cue) { @schedule.add(cue) }

// Returns the next part of the stream.
pub fn Weaver.weave(edit self, audio: [u8]) -> List<u8> {
  claim @interval == old @interval and @position == old @position + audio.size
  claim carries(result, audio, @interval, old @room, @room)

  var out = List<u8>(), done = 0
  while done < audio.size {
    invariant carries(out, audio[..done], @interval, old @room, @room)

    if @room == 0 {
      spec before = out
      @put_block(edit out)
      proof framing.parts_join(before, out[before.size..], @interval, old @room)
    }

    run = audio[done..done + min(@room, audio.size - done)]
    proof framing.parts_join(out, run, @interval, old @room)
    proof framing.audio_is_heard(run, [], @interval, @room)
    out.extend(run)
    done += run.size
    @position += run.size
    @room -= run.size
  }

  out
}

// Returns the end of the stream, which is a block if the audio ended on a whole interval.
pub fn Weaver.finish(edit self) -> List<u8> {
  claim audio_in(result, @interval, old @room) == []

  var out = List<u8>()
  if @room == 0 { @put_block(edit out) }
  out
}

fn Weaver.put_block(edit self, edit out: List<u8>) {
  claim @interval == old @interval and @position == old @position and @room == @interval
  claim (old out).is_prefix_of(out) and framing.is_block(out[(old out).size..])

  match @schedule.label_at(@position) {
    some(changed) => framing.put_block(edit out, changed.encode())
    none => framing.put_block(edit out, [])
  }

  @room = @interval
}
