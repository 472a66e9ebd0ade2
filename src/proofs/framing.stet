// The steps behind the claims in framing.stet, and behind those of the modules that use it.
part of framing

pub proof fn audio_is_heard(audio: [u8], later: [u8], interval: Int, room: Int) {
  require audio.size <= room

  claim audio_in(audio + later, interval, room)
    == audio + audio_in(later, interval, room - audio.size)
  claim room_after(audio, interval, room) == room - audio.size
  decreases audio.size

  if audio.size > 0 { audio_is_heard(audio[1..], later, interval, room - 1) }
}

pub proof fn unpadded_ends_at(padded: [u8], end: Int) {
  require 0 <= end <= padded.size, end == 0 or padded[end - 1] != 0
  require every i in end..padded.size { padded[i] == 0 }

  claim unpadded(padded) == padded[..end]
  decreases padded.size

  if end < padded.size { unpadded_ends_at(padded[..padded.size - 1], end) }
}

pub proof fn block_reads_back(text: [u8]) {
  require text.size <= 4080, text.last() != 0

  claim is_block(block_of(text)) and unpadded(block_of(text)[1..]) == text
}

pub proof fn audio_has_no_notices(audio: [u8], interval: Int, room: Int, position: Int) {
  require audio.size <= room

  claim notices_in(audio, interval, room, position) == []
  decreases audio.size

  if audio.size > 0 {
    audio_has_no_notices(audio[1..], interval, room - 1, position + 1)
  }
}

pub proof fn notices_join(first: [u8], second: [u8], interval: Int, room: Int, position: Int) {
  require room_after(first, interval, room) >= 0

  claim notices_in(first + second, interval, room, position)
    == notices_in(first, interval, room, position) + notices_in(
      second,
      interval,
      room_after(first, interval, room),
      position + audio_in(first, interval, room).size,
    )
  decreases first.size

  if first.size > 0 {
    if room > 0 {
      notices_join(first[1..], second, interval, room - 1, position + 1)
    } else {
      notices_join(first[1 + 16 * Int(first[0])..], second, interval, interval, position)
    }
  }
}

// What's known of each part of a stream holds for the whole, if no block is divided.
pub proof fn parts_join(first: [u8], second: [u8], interval: Int, room: Int) {
  require room_after(first, interval, room) >= 0

  claim audio_in(first + second, interval, room)
    == audio_in(first, interval, room)
      + audio_in(second, interval, room_after(first, interval, room))
  claim room_after(first + second, interval, room)
    == room_after(second, interval, room_after(first, interval, room))
  decreases first.size

  if first.size > 0 {
    if room > 0 {
      parts_join(first[1..], second, interval, room - 1)
    } else {
      parts_join(first[1 + 16 * Int(first[0])..], second, interval, interval)
    }
  }
}
