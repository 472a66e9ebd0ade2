import ./samples { chapter, note }

test "each fate has its row" {
  outcomes = [
    Outcome { cue: chapter(0, "A"), fate: :too_close },
    Outcome { cue: chapter(7, "B"), fate: :shown(10, false) },
    Outcome { cue: chapter(11, "C"), fate: :shown(20, true) },
    Outcome { cue: note(25, "1"), fate: :no_room },
    Outcome { cue: chapter(35, "C"), fate: :unchanged },
    Outcome { cue: note(41, "2"), fate: :after_last_block },
  ]

  expect render(outcomes, none) == """
    cue at  label at  late by  result            cue
         0         -        -  too close         chapter A
         7        10      3 B  shown             chapter B
        11        20      9 B  shortened         chapter C
        25         -        -  without room      take 1
        35         -        -  unchanged         chapter C
        41         -        -  after last block  take 2
    2 of 6 cues shown, 1 too close, 1 without room, 1 unchanged, 1 after last block, at most 9 B late
    """
}

test "with a bitrate, lateness is also a time" {
  expect render([Outcome { cue: chapter(8000, "A"), fate: :shown(16_000, false) }], 128) == """
    cue at  label at           late by  result  cue
      8000     16000  8000 B (0.500 s)  shown   chapter A
    1 of 1 cue shown, at most 8000 B (0.500 s) late
    """
}

test "an excerpt's report says what was sent, and counts a carried cue from the start" {
  outcomes = [
    Outcome { cue: chapter(0, "A"), fate: :shown(18, false) },
    Outcome { cue: note(2, "1"), fate: :outside_excerpt },
    Outcome { cue: note(20, "2"), fate: :shown(26, false) },
    Outcome { cue: note(27, "3"), fate: :after_last_block },
  ]

  expect render(outcomes, none, Extent { start: 10, end: 30 }) == """
    excerpt from 10 to 30
    cue at  label at  late by  result            cue
         0        18      8 B  shown             chapter A
         2         -        -  outside excerpt   take 1
        20        26      6 B  shown             take 2
        27         -        -  after last block  take 3
    2 of 4 cues shown, 1 after last block, 1 outside excerpt, at most 8 B late
    """
}

test "a long list has a row for every cue, and the summary counts them all" {
  outcomes = List.filled_by(3600, i => Outcome {
    cue: note(i, "{i}"),
    fate: if i % 3 == 0 { :shown(i + i % 1000, false) } else { :too_close },
  })

  report = render(outcomes, none)
  lines = report.lines()
  expect lines.size == 3602
  expect every i in 0..3600 {
    lines[i + 1].trim().starts_with("{i} ") and lines[i + 1].ends_with(" take {i}")
  }

  expect lines[3601] == "1,200 of 3,600 cues shown, 2,400 too close, at most 999 B late"
}

expect render([], none).ends_with("\n0 of 0 cues shown")
