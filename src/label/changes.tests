fn lines_between(from: Label, to: Label) -> Text {
  from.cues_to(to, 7).map(cue => cue.line()).join("")
}

test "only what changed becomes a cue" {
  showing = Label { chapter: "A", note: "1" }
  expect lines_between(showing, showing) == ""
  expect lines_between(showing, Label { chapter: "A" }) == "7 take\n"
  expect lines_between(showing, Label { chapter: "B" }) == "7 chapter B\n"
  expect lines_between(showing, Label { chapter: "B", note: "1" }) == "7 chapter B\n7 take 1\n"
  expect lines_between(showing, Label {}) == "7 chapter\n"
}
