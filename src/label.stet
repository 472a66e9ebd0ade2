// What a player shows. Each part has one job, with the spec functions for it.
part label/text, label/changes, label/shortening, proofs/label

import unicode
import ./cues { Cue, Kind, is_printable, is_title }
import ./escaping { after_title, escaped_from, escaped_size, title_in }

// `note` is the take's title, and cues.Kind says why it's called that. Either title may be empty.
pub data Label { chapter: Text = "", note: Text = "" }

// The most bytes of label text that a listener's player can hold.
pub type Capacity = Int
  where 32 <= it <= max_capacity and it % 16 == 0, "has to be a multiple of 16 from 32 to 4080"

pub const max_capacity = 255 * 16

// A label as claims see it.
pub spec data Titles { chapter: List<u8> = [], note: List<u8> = [] }

pub spec fn Titles.of(self, kind: Kind) -> [u8] {
  if kind is :chapter { @chapter } else { @note }
}

pub spec fn Label.titles(self) -> Titles { Titles { chapter: @chapter.bytes, note: @note.bytes } }
