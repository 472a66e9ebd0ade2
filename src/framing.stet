// The layout of a stream after its greeting. Each interval of audio is followed by a block: one
// byte that counts 16-byte units, and then that much label text, padded with zeros.
part proofs/framing

pub type Interval = Int where it >= 1, "has to be 1 or more"

const unit = 16

// With no text, this writes the empty block, a single zero, which means that nothing changed.
pub fn put_block(edit out: List<u8>, text: [u8]) {
  require text.size <= 255 * unit

  claim (old out).is_prefix_of(out) and is_block(out[(old out).size..])
  claim out == old out + block_of(text)

  units = text.size.ceil_div(unit)
  out.push(u8(units))
  out.extend(text)
  out.grow_by(units * unit - text.size, 0)
}

// The text in a whole block, without its count and padding.
pub fn block_text(block: [u8]) -> [u8] {
  require not block.is_empty()

  claim result == unpadded(block[1..])

  padded = block[1..]
  if padded.find_last_where(byte => byte != 0) is some(last) { padded[..=last] } else { [] }
}

pub type Content = audio | block
pub data Piece { content: Content, size: Size }

// Tells audio from blocks as a stream arrives. `room` is how much audio precedes the next block.
pub type Splitter { pub readonly interval: Interval, pub readonly room: Int } where room >= 0

pub fn Splitter.new(interval: Interval) -> Splitter {
  claim result.interval == interval and result.room == interval

  Splitter { interval, room: interval }
}

// Says what `unread` begins with, and moves past that. Returns none if it needs more bytes.
pub fn Splitter.next(edit self, unread: [u8], max_audio: Int? = none) -> Piece? {
  require max_audio is not some(most) or most >= 1

  claim @interval == old @interval
  claim if result is none { @room == old @room }
  claim if result is some(piece) { 1 <= piece.size <= unread.size }

  claim if result is some(piece) {
    match piece.content {
      :audio => @room == old @room - piece.size and piece.size <= (max_audio else piece.size)
      :block => old @room == 0 and is_block(unread[..piece.size]) and @room == @interval
    }
  }

  // It only waits for a first byte, or for the rest of a block.
  claim (result is none)
    == (unread.is_empty() or (old @room == 0 and unread.size <= 16 * Int(unread[0])))

  // Whatever arrives later, what it calls audio is exactly the stream's audio.
  claim if result is some(piece) {
    every later: [u8] {
      audio_in(unread + later, @interval, old @room)
        == unread[..if piece.content is :audio { piece.size } else { 0 }]
          + audio_in(unread[piece.size..] + later, @interval, @room)
    }
  }

  first = try unread.first()
  if @room > 0 {
    size = min(min(@room, max_audio else @room), unread.size)
    prove every later: [u8] {
      audio_in(unread + later, @interval, @room)
        == unread[..size] + audio_in(unread[size..] + later, @interval, @room - size)
    } by {
      audio_is_heard(unread[..size], unread[size..] + later, @interval, @room)
    }

    @room -= size
    return Piece { content: :audio, size }
  }

  size = 1 + Int(first) * unit
  if unread.size < size { return none }
  @room = @interval
  Piece { content: :block, size }
}

pub spec fn block_of(text: [u8]) -> [u8] {
  units = (text.size + 15) / 16
  [u8(units % 256)] + text + repeated_byte(0, 16 * units - text.size)
}

pub spec fn is_block(bytes: [u8]) -> Bool {
  bytes.size > 0 and bytes.size == 1 + 16 * Int(bytes[0])
}

// The audio that a player hears in `stream`, if the first block comes after `room` bytes.
pub spec fn audio_in(stream: [u8], interval: Int, room: Int) -> [u8] {
  claim result.size <= stream.size
  decreases stream.size

  first = stream.first() else return []
  if room > 0 { return [first] + audio_in(stream[1..], interval, room - 1) }
  audio_in(stream[min(1 + 16 * Int(first), stream.size)..], interval, interval)
}

// How far that player then is from the next block, or -1 if the stream ends inside one.
pub spec fn room_after(stream: [u8], interval: Int, room: Int) -> Int {
  decreases stream.size

  first = stream.first() else return room
  if room > 0 { return room_after(stream[1..], interval, room - 1) }
  size = 1 + 16 * Int(first)
  if stream.size < size { -1 } else { room_after(stream[size..], interval, interval) }
}

// True if a player hears exactly `audio` in this part of a stream. `before` and `after` are its
// distances from the next block.
pub spec fn carries(part: [u8], audio: [u8], interval: Int, before: Int, after: Int) -> Bool {
  audio_in(part, interval, before) == audio and room_after(part, interval, before) == after
}

pub spec fn unpadded(padded: [u8]) -> [u8] {
  if padded.last() == 0 { unpadded(padded[..padded.size - 1]) } else { padded }
}

// A block's text, and how much audio precedes it.
pub spec data Notice { at: Int, text: List<u8> }

// The blocks in `stream` that aren't empty, if it begins after `position` bytes of audio.
pub spec fn notices_in(stream: [u8], interval: Int, room: Int, position: Int) -> [Notice] {
  decreases stream.size

  first = stream.first() else return []
  if room > 0 {
    return notices_in(stream[1..], interval, room - 1, position + 1)
  }

  size = 1 + 16 * Int(first)
  if stream.size < size { return [] }
  notice_of(unpadded(stream[1..size]), position)
    + notices_in(stream[size..], interval, interval, position)
}

pub spec fn notice_of(text: [u8], at: Int) -> [Notice] {
  if text.is_empty() { [] } else { [Notice { at, text }] }
}
