// What a command may overwrite, and what a failure or a second run leaves of its output.
import server/scenarios {
  check_all_or_nothing, check_concurrent, read_file, run_command, start_command, write_file,
}
import ../main { audio, cue_list, refusal, with_tool, woven }
import ../wire { block }

test "weave doesn't overwrite its inputs" with scenarios {
  with_tool(() => {
    expect run_command("weave audio cues -o ./audio").exit_code == 2
    expect run_command("weave audio cues -o cues").exit_code == 2
    expect read_file("audio") == audio and read_file("cues") == cue_list
  })
}

test "no command overwrites the stream that it reads" with scenarios {
  with_tool(() => {
    for command in ["extract", "strip", "respace --interval 9"] {
      expect run_command("{command} woven -o woven").exit_code == 2 and read_file("woven") == woven
    }
  })
}

test "the cue list can't be the audio too" with scenarios {
  message = "the audio and the cue list are the same file or pipe"
  with_tool(() => {
    for names in ["cues cues", "cues ./cues", "cues cues -o woven"] {
      refused = run_command("weave {names}")
      expect refused.exit_code == 2 and refused.stdout == "" and refused.stderr.contains(message)
      expect read_file("woven") == woven
    }
  })
}

test "whatever fails, the output is the old one or the new one" with scenarios {
  with_tool(() => check_all_or_nothing("weave audio cues --interval 5 -o woven"))
}

test "whatever fails in a command that reads a stream, its output is old or new" with scenarios {
  command = each("extract", "strip", "respace --interval 5")
  with_tool(() => {
    write_file("earlier", "an earlier result")
    check_all_or_nothing("{command} woven -o earlier")
  })
}

test "whatever fails, a new output is whole or isn't there" with scenarios {
  command = each("weave audio cues", "extract woven", "strip woven", "respace woven --interval 5")
  with_tool(() => check_all_or_nothing("{command} -o new"))
}

test "whatever fails, an excerpt's output is the old one or the new one" with scenarios {
  command = each("weave audio cues", "respace woven")
  with_tool(() => {
    write_file("earlier", "an earlier result")
    check_all_or_nothing("{command} --interval 5 --from 2 --to 13 -o earlier")
  })
}

test "a stream that's damaged near its end leaves the output alone" with scenarios {
  command = each("extract", "strip", "respace --interval 50000")

  // There's enough audio that some of it is written before the damage is found.
  start = "ICY 200 OK\nicy-metaint: 100000\n\n{"a".repeat(100_000)}{block("A")}"
  with_tool(() => {
    write_file("damaged", start + "b".repeat(100_000) + "\u{1}Stream")
    expect run_command("{command} damaged -o woven")
      == refusal(1, "the stream ends inside the block after 200000 bytes of audio")
    expect read_file("woven") == woven
  })
}

test "two commands at once act as if one ran after the other" with scenarios {
  with_tool(() => {
    check_concurrent("weave audio cues --interval 5 -o woven", "weave audio cues -o woven")
  })
}

test "a reader that goes away ends the tool with 141" with scenarios {
  with_tool(() => {
    process = start_command("weave audio cues")
    process.close_output()
    expect process.wait_for_exit(1m) == 141
  })
}
