// Measures the ID3v2 tag that audio may begin with. It holds such things as cover art, and takes no
// time to play.

// `length` needs no more of the audio than this.
pub const header_size = 10

const footer_size = 10
const footer_flag = 16

// The length that the leading tag claims, even if the audio is shorter, or 0 if there's no tag.
pub fn length(audio: [u8]) -> Size {
  ['I', 'D', '3', version, revision, flags, a, b, c, d, ..] = audio else return 0
  if version is not 2..=4 or revision == 255 or [a, b, c, d].any(byte => byte >= 128) { return 0 }
  size = ((Int(a) * 128 + b) * 128 + c) * 128 + d
  has_footer = version == 4 and (flags & footer_flag) != 0
  header_size + size + if has_footer { footer_size } else { 0 }
}
