// Generated audio with cues, and a model of the label that they ask for.
import server/scenarios { write_file }
import ../cues { Kind }
import ../label { Capacity, Label }
import ../main { output_of }
import ../samples { Glyph, SmallPosition, title_of }

pub type Mark = (SmallPosition, Kind, List<Glyph>)
pub data Recording { sound: List<u8>, marks: List<Mark> }

// Replaces the files audio, cues and woven.
pub fn Recording.weave(self, interval: Int, capacity: Capacity = 4080) {
  write_file("audio", @sound)
  write_file(
    "cues",
    @marks.map(((at, kind, title)) => "{at} {kind.word} {title_of(title)}").join("\n"),
  )
  _ = output_of("weave audio cues --interval {interval} --label-bytes {capacity}", "woven")
}

// The label that's asked for at a position, by the rules for ties in NOTES.md and with no sorting.
pub fn Recording.label_at(self, position: Int) -> Label {
  var chapter = "", note = ""
  for now in 0..=position {
    for (at, kind, glyphs) in @marks {
      if at == now and kind is :chapter { (chapter, note) = (title_of(glyphs), "") }
    }

    for (at, kind, glyphs) in @marks {
      if at == now and kind is :note { note = title_of(glyphs) }
    }
  }

  Label { chapter, note }
}
