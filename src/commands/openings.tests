// Generated starts of audio: a tag, or something that could be mistaken for one.

pub type TagVersion = u8 where 2 <= it <= 4
pub type TagRevision = u8 where it < 255
pub type TagSize = Int where 0 <= it < 1 << 28
pub data Tag { version: TagVersion, revision: TagRevision, flags: u8, size: TagSize }

fn Tag.length(self) -> Int {
  @size + if @version == 4 and @flags / 16 % 2 == 1 { 20 } else { 10 }
}

// A long tag is cut short, so that it claims more than the audio holds.
fn Tag.bytes(self) -> List<u8> {
  size = [21, 14, 7, 0].map(shift => u8((@size >> shift) & 127))
  concat(["ID3", [@version, @revision, @flags], size, "c".repeat(min(@length() - 10, 200))])
}

// Any one of these bytes turns a tag into plain audio.
pub table Flaw | index: Int | byte: u8 {
  first_letter | 0          | 'i'
  last_letter  | 2          | '2'
  old_version  | 3          | 1
  new_version  | 3          | 5
  revision     | 4          | 255
  first_size   | 6          | 128
  second_size  | 7          | 128
  third_size   | 8          | 128
  last_size    | 9          | 128
}

pub type Opening = tag(Tag) | two_tags(Tag, Tag) | flawed(Tag, Flaw) | late(Tag)

// Its bytes, and the position that times count from.
pub fn Opening.build(self) -> (List<u8>, Int) {
  match self {
    :tag(only) => (only.bytes(), only.length())
    :two_tags(first, second) => (first.bytes() + second.bytes(), first.length())
    :late(only) => (concat(["a", only.bytes()]), 0)
    :flawed(only, flaw) => {
      var bytes = only.bytes()
      bytes[flaw.index] = flaw.byte
      (bytes, 0)
    }
  }
}
