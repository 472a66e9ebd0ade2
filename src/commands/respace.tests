// Rewriting a whole stream for another interval.
import server/scenarios { CommandResult, run_command }
import ../main { output_of, with_tool }
import ../samples { SmallInterval }
import ../wire { block, greeting_for, rate_8 }
import ./recordings { Recording }

test "respace moves each label to the next block, and reports what that costs" with scenarios {
  stderr = """
    cue at  label at        late by  result            cue
         4         8  4 B (0.004 s)  shown             chapter A
        12         -              -  after last block  take 2
    1 of 2 cues shown, 1 after last block, at most 4 B (0.004 s) late\n
    """
  stdout = greeting_for(8, rate_8) + "aaaabbbb{block("A")}ccccdd"
  with_tool(() => {
    _ = output_of("weave audio cues --interval 4 --bitrate 8")
    expect run_command("respace new --interval 8") == CommandResult { stdout, stderr }
  })
}

test "respace gives another program's labels our separator and escapes" with scenarios {
  input = "HTTP/1.0 200 OK\nicy-name: Radio\nContent-Length: 99\nIcy-MetaInt:8\n\n"
    + "abcdefgh{block(`AC\DC|Live';StreamUrl='x`)}ijklmnop{block("Take 2: 'slow'; again")}"
    + "qrstuvwx\u{0}yz"
  with_tool(() => {
    ended = run_command("respace - --interval 12", input: input)
    expect ended.exit_code == 0
    expect ended.stdout
      == "HTTP/1.0 200 OK\r\nicy-name: Radio\r\nicy-metaint: 12\r\n\r\n"
        + "abcdefghijkl{block(`AC\\DC | Live`)}mnopqrstuvwx{block(`Take 2: 'slow'\; again`)}yz"
  })
}

test "respacing keeps the audio, and is the same as extracting and weaving" (
  recording: Recording,
  first: SmallInterval,
  second: SmallInterval,
) with scenarios {
  with_tool(() => {
    recording.weave(first)
    respaced = output_of("respace woven --interval {second}", "respaced")
    expect output_of("strip respaced") == recording.sound
    _ = output_of("extract woven", "found")
    expect output_of("weave audio found --interval {second}") == respaced
  })
}
