// Rewriting a whole stream for another interval.
import server/scenarios { CommandResult, run_command }
import ../main { output_of, with_tool }
import ../samples { SmallInterval }
import ../wire { block, greeting_for, rate_8 }
import ./recordings { Recording }

test "respace moves each label to the next block, and reports what that costs" with scenarios {
  stderr = """
    cue at  label at        late by  result            cue
         4         8  4 B (0.004 s)  shown             chapter A
        12         -              -  after last block  take 2
    1 of 2 cues shown, 1 after last block, at most 4 B (0.004 s) late\n
    """
  stdout = greeting_for(8, rate_8) + "aaaabbbb{block("A")}ccccdd"
  with_tool(() => {
    _ = output_of("weave audio cues --interval 4 --bitrate 8")
    expect run_command("respace new --interval 8") == CommandResult { stdout, stderr }
  })
}

test "respacing keeps the audio, and is the same as extracting and weaving" (
  recording: Recording,
  first: SmallInterval,
  second: SmallInterval,
) with scenarios {
  with_tool(() => {
    recording.weave(first)
    respaced = output_of("respace woven --interval {second}", "respaced")
    expect output_of("strip respaced") == recording.sound
    _ = output_of("extract woven", "found")
    expect output_of("weave audio found --interval {second}") == respaced
  })
}
