import ./samples { chapter, note }

// The labels of blocks at 10 and 20, in a player with 17 bytes for titles, and the cues' fates.
fn play(list: [Cue], span: Span = Span {}) -> (List<Label?>, List<Fate>) {
  var schedule = Schedule(32, span)
  for cue in list { schedule.add(cue) }
  labels: List<Label?> = [schedule.label_at(10), schedule.label_at(20)]
  (labels, schedule.outcomes().map(outcome => outcome.fate))
}

expect play([]) == ([none, none], [])

test "a cue goes in the first block that isn't before it" {
  (labels, fates) = play([chapter(10, "A"), note(11, "1"), note(21, "2")])
  expect labels == [Label { chapter: "A" }, Label { chapter: "A", note: "1" }]
  expect fates == [:shown(10, false), :shown(20, false), :after_last_block]
}

test "takes on both sides of a chapter don't hide or delay it" {
  (labels, fates) = play([note(1, "1"), chapter(2, "A"), note(3, "2"), note(4, "3")])
  expect labels == [Label { chapter: "A", note: "3" }, none]
  expect fates == [:too_close, :shown(10, false), :too_close, :shown(10, false)]
}

test "the later of two close chapters is shown, and it clears the take" {
  (labels, fates) = play([note(0, "1"), chapter(11, "A"), chapter(12, "B")])
  expect labels == [Label { note: "1" }, Label { chapter: "B" }]
  expect fates == [:shown(10, false), :too_close, :shown(20, false)]
}

test "a cue that changes nothing leaves its block empty" {
  (labels, fates) = play([note(0, "1"), note(11, "2"), note(12, "1")])
  expect labels == [Label { note: "1" }, none]
  expect fates == [:shown(10, false), :too_close, :unchanged]
}

test "a long chapter leaves no room for a take" {
  (labels, fates) = play([chapter(0, "Down the Rabbit-Hole"), note(15, "1")])
  expect labels == [Label { chapter: "Down the Rabbi…" }, none]
  expect fates == [:shown(10, true), :no_room]
}

test "the last chapter before a span, and the last take since, are carried in" {
  list = [chapter(0, "A"), note(1, "1"), chapter(2, "B"), note(3, "2"), note(4, "3")]
  (labels, fates) = play(list, Span { start: 5 })
  expect labels == [Label { chapter: "B", note: "3" }, none]
  expect fates
    == [:outside_excerpt, :outside_excerpt, :shown(10, false), :outside_excerpt, :shown(10, false)]
}

test "what's replaced at the very start isn't carried, and what's replaced later is too close" {
  earlier = [chapter(0, "A"), note(1, "1")]
  span = Span { start: 5 }
  expect play(earlier + [note(5, "2")], span).1
    == [:shown(10, false), :outside_excerpt, :shown(10, false)]
  expect play(earlier + [chapter(5, "B")], span).1
    == [:outside_excerpt, :outside_excerpt, :shown(10, false)]
  expect play(earlier + [chapter(6, "B")], span).1 == [:too_close, :too_close, :shown(10, false)]
}

test "a cue at a span's end is left out, though a block is there" {
  (labels, fates) = play([note(19, "1"), chapter(20, "A"), note(21, "2")], Span { end: 20 })
  expect labels == [none, Label { note: "1" }]
  expect fates == [:shown(20, false), :outside_excerpt, :outside_excerpt]
}
