// Reads a woven stream as it arrives.
import io
import ./cues { Cue }
import ./framing { Interval, Splitter }
import ./greeting { Greeting }
import ./label { Label }

// A cue's position is where its label appears.
pub type Part = audio([u8]) | cue(Cue)

// Each case holds the number of audio bytes before the block.
pub type Damage = cut_short(Size) | not_a_label(Size)

pub Damage is Shown {
  fn text(self) -> LogLine {
    match self {
      :cut_short(at) => "the stream ends inside the block after {at} bytes of audio"
      :not_a_label(at) => "the block after {at} bytes of audio isn't a UTF-8 StreamTitle label"
    }
  }
}

pub fn read_greeting(edit input: io.Reader) -> Greeting {
  _ = input.fill(greeting.start_size)
  if not greeting.is_start(input.buffered()) { fail greeting.Problem.missing }
  var lines = List<List<u8>>()
  loop {
    line = input.read_line() else fail greeting.Problem.cut_short
    if line.is_empty() { return greeting.parse(lines) }
    lines.push(line)
  }
}

// Passes on all that follows the greeting, in order. A block that isn't a label stops it, because
// bytes have probably been lost, and then audio can no longer be told from labels.
pub fn each_part<E>(edit input: io.Reader, interval: Interval, handle: fn(Part) fails E) {
  var splitter = Splitter(interval), showing = Label {}, position: Size = 0
  while input.fill(1) > 0 {
    piece = splitter.next(input.buffered()) else {
      wanted = input.buffered().size + 1
      if input.fill(wanted) < wanted { fail Damage.cut_short(position) }
      continue
    }

    bytes = input.buffered()[..piece.size]
    match piece.content {
      :audio => {
        handle(:audio(bytes))
        position += bytes.size
      }
      :block => {
        text = framing.block_text(bytes)
        if not text.is_empty() {
          next = label.decode(text) else fail Damage.not_a_label(position)
          for cue in showing.cues_to(next, position) { handle(:cue(cue)) }
          showing = next
        }
      }
    }

    input.skip(piece.size)
  }
}
