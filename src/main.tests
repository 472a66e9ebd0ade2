// These tests run the real main on a simulated machine.
import server/scenarios {
  CommandResult, check_all_or_nothing, check_concurrent, read_file, run_command, start_command,
  write_file,
}

const audio = "aaaabbbbccccdd"
const cue_list = "0 chapter A\n9 take 1\n10 take 2\n"

// The audio and the cues above, at an interval of 4.
const woven = "ICY 200 OK\r\nicy-metaint: 4\r\n\r\n"
  + "aaaa\u{1}StreamTitle='A';bbbb\u{0}cccc\u{2}StreamTitle='A | 2';{"\u{0}".repeat(12)}dd"

fn with_tool(scene: fn()) {
  scenarios.run(
    main,
    autostart: false,
    files: [("audio", audio), ("cues", cue_list), ("woven", woven)],
    scene,
  )
}

fn refusal(exit_code: Int, message: Str) -> CommandResult {
  CommandResult { exit_code, stderr: "titleweave: {message}\n" }
}

test "weave writes the stream, and reports on standard error" with scenarios {
  stderr = """
    cue at  label at  late by  result     cue
         0         4      4 B  shown      chapter A
         9         -        -  too close  take 1
        10        12      2 B  shown      take 2
    2 of 3 cues shown, 1 too close, at most 4 B late\n
    """
  with_tool(() => {
    expect run_command("weave - cues --interval 4", input: audio)
      == CommandResult { stdout: woven, stderr }
    expect run_command("weave audio cues --interval 4 -o new") == CommandResult { stderr }
    expect read_file("new") == woven
  })
}

test "weave refuses bad input, and leaves the output alone" with scenarios {
  with_tool(() => {
    write_file("timed", "0 chapter A\n0:01 take 1")
    expect run_command("weave audio timed -o woven")
      == refusal(1, "line 2 of the cue list: a time needs --bitrate")
    expect run_command("weave x cues -o woven") == refusal(2, "\"x\": no such file or folder")
    expect read_file("woven") == woven
  })
}

test "an option that's out of range is refused" with scenarios {
  with_tool(() => {
    for option in [
      "interval 0", "bitrate 0", "label-bytes 16", "label-bytes 40", "label-bytes 4096",
    ] {
      refused = run_command("weave audio cues --{option}")
      expect refused.exit_code == 2 and refused.stderr.contains("has to be")
    }
  })
}

test "weave doesn't overwrite its inputs" with scenarios {
  with_tool(() => {
    expect run_command("weave audio cues -o ./audio").exit_code == 2
    expect run_command("weave audio cues -o cues").exit_code == 2
    expect read_file("audio") == audio and read_file("cues") == cue_list
  })
}

test "whatever fails, the output is the old one or the new one" with scenarios {
  with_tool(() => check_all_or_nothing("weave audio cues --interval 5 -o woven"))
}

test "two commands at once act as if one ran after the other" with scenarios {
  with_tool(() => {
    check_concurrent("weave audio cues --interval 5 -o woven", "weave audio cues -o woven")
  })
}

test "a reader that goes away ends the tool with 141" with scenarios {
  with_tool(() => {
    process = start_command("weave audio cues")
    process.close_output()
    expect process.wait_for_exit(1m) == 141
  })
}
