// Tells the studio how late each label appears, and which cues aren't shown.
import unicode
import ./bitrate { Bitrate }
import ./excerpt { Extent }
import ./schedule { Fate, Outcome }

// A table with a row for each cue, and then a summary. It has no final newline.
pub fn render(outcomes: [Outcome], rate: Bitrate?, extent: Extent? = none) -> Text {
  start = extent?.start else 0
  heading = if extent is some(sent) { "excerpt from {sent.start} to {sent.end}\n" } else { "" }
  var rows: List<List<Text>> = [["cue at", "label at", "late by", "result", "cue"]]
  rows += outcomes.map(outcome => row(outcome, rate, start))
  heading
    + unicode.format_table(rows, [:right, :right, :right, :left, :left])
    + summary(outcomes, rate, start)
}

fn row(outcome: Outcome, rate: Bitrate?, start: Size) -> List<Text> {
  Outcome { cue, fate } = outcome
  [
    "{cue.at}",
    if fate is :shown(at, _) { "{at}" } else { "-" },
    if lateness(outcome, start) is some(bytes) { distance(bytes, rate) } else { "-" },
    describe(fate),
    "{cue.kind.word} {cue.title}",
  ]
}

fn summary(outcomes: [Outcome], rate: Bitrate?, start: Size) -> Text {
  delays = outcomes.filter_map(outcome => lateness(outcome, start))
  var text = "{delays.size.with_commas()} of {outcomes.size.with_noun("cue", "cues")} shown"
  for fate in [
    Fate.too_close,
    Fate.no_room,
    Fate.unchanged,
    Fate.after_last_block,
    Fate.outside_excerpt,
  ] {
    count = outcomes.count(outcome => outcome.fate == fate)
    if count > 0 { text += ", {count.with_commas()} {describe(fate)}" }
  }

  if delays.max() is some(worst) { text += ", at most {distance(worst, rate)} late" }
  text
}

// A cue that's carried into an excerpt is only late from its start.
fn lateness(outcome: Outcome, start: Size) -> Size? {
  if outcome.fate is :shown(at, _) { at - max(outcome.cue.at, start) } else { none }
}

fn distance(bytes: Size, rate: Bitrate?) -> Text {
  if rate is some(known) and bitrate.playing_time(bytes, known) is some(time) {
    "{bytes} B ({time} s)"
  } else {
    "{bytes} B"
  }
}

fn describe(fate: Fate) -> Str {
  match fate {
    :shown(_, false) => "shown"
    :shown(_, true) => "shortened"
    :unchanged => "unchanged"
    :too_close => "too close"
    :no_room => "without room"
    :after_last_block => "after last block"
    :outside_excerpt => "outside excerpt"
  }
}
