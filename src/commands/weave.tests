// Weaving a whole book: the stream, the report, and what is refused.
import server/scenarios {
  CommandResult, read_file, read_file_bytes, run_command, start_command, write_file,
}
import ../label { Capacity, Label }
import ../main { audio, output_of, refusal, with_book, with_tool, woven }
import ../samples { SmallInterval }
import ../wire { block, greeting_for }
import ./recordings { Recording }

test "weave writes the stream, and reports on standard error" with scenarios {
  stderr = """
    cue at  label at  late by  result     cue
         0         4      4 B  shown      chapter A
         9         -        -  too close  take 1
        10        12      2 B  shown      take 2
    2 of 3 cues shown, 1 too close, at most 4 B late\n
    """
  with_tool(() => {
    expect run_command("weave - cues --interval 4", input: audio)
      == CommandResult { stdout: woven, stderr }
    expect run_command("weave audio cues --interval 4 -o new") == CommandResult { stderr }
    expect read_file("new") == woven
  })
}

test "weave takes times, and reports lateness in seconds, as the README shows" with scenarios {
  list = """
    0       chapter Down the Rabbit-Hole
    0:02.1  take    Take 1
    0:02.3  take    Take 2; 'slower'
    0:06    chapter Alice's Evidence
    """
  stderr = """
    cue at  label at           late by  result     cue
         0      8192  8192 B (0.512 s)  shown      chapter Down the Rabbit-Hole
     33600         -                 -  too close  take Take 1
     36800     40960  4160 B (0.260 s)  shown      take Take 2; 'slower'
     96000     98304  2304 B (0.144 s)  shown      chapter Alice's Evidence
    3 of 4 cues shown, 1 too close, at most 8192 B (0.512 s) late\n
    """
  excerpt_report = """
    excerpt from 40000 to 80000
    cue at  label at           late by  result           cue
         0     48192  8192 B (0.512 s)  shown            chapter Down the Rabbit-Hole
     33600         -                 -  outside excerpt  take Take 1
     36800     48192  8192 B (0.512 s)  shown            take Take 2; 'slower'
     96000         -                 -  outside excerpt  chapter Alice's Evidence
    2 of 4 cues shown, 2 outside excerpt, at most 8192 B (0.512 s) late\n
    """
  with_tool(() => {
    write_file("audio", "a".repeat(160_000))
    write_file("cues", list)
    expect run_command("weave audio cues --bitrate 128 -o new") == CommandResult { stderr }
    expect run_command("weave audio cues --bitrate 128 --from 0:02.5 --to 0:05 -o new")
      == CommandResult { stderr: excerpt_report }
  })
}

test "crowded, tied and repeated cues are settled in a list from Windows" with scenarios {
  list = "\u{feff}# Proof 3\r\n\r\n1 chapter One\r\n5 chapter Two\r\n20 take B\r\n20 take A\r\n"
    + "30 take A\r\n40 take Slate\r\n40 chapter Three\r\n"
  with_book(() => {
    write_file("cues", list)
    ended = run_command("weave book cues --interval 12")
    expect ended.exit_code == 0 and ended.stderr.contains("unchanged  take A\n")
    expect ended.stdout
      == greeting_for(12)
        + "abcdefghijkl{block("Two")}mnopqrstuvwx{block("Two | A")}"
        + "yz0123456789\u{0}ABCDEFGHIJKL{block("Three | Slate")}"
  })
}

test "a time between two bytes goes to the later one, at a rate with a fraction" with scenarios {
  with_book(() => {
    write_file("cues", "0:00.091 chapter One\n0:00.092 take Take 1\n")
    ended = run_command("weave book cues --interval 8 --bitrate 0.7")
    expect ended.exit_code == 0
    expect ended.stdout
      == greeting_for(8, "icy-br: 0.7\r\n")
        + "abcdefgh{block("One")}ijklmnop{block("One | Take 1")}"
        + "qrstuvwx\u{0}yz012345\u{0}6789ABCD\u{0}EFGHIJKL\u{0}"
  })
}

test "a player that follows the stream shows what the cue list asks for" (
  recording: Recording,
  interval: SmallInterval,
  is_small: Bool,
) with scenarios {
  capacity: Capacity = if is_small { 32 } else { 64 }
  with_tool(() => {
    recording.weave(interval, capacity)
    whole = read_file_bytes("woven") else panic("weave wrote no file")
    var rest = whole.strip_prefix(greeting_for(interval)) else panic("the greeting is wrong")
    var showing = Label {}
    for i, byte in recording.sound {
      expect rest[0] == byte
      rest = rest[1..]
      if (i + 1) % interval != 0 { continue }
      size = 16 * Int(rest[0])
      if size > 0 {
        showing = label.decode(rest[1..=size].cut(0).0) else panic("the block isn't a label")
      }

      expect size <= capacity and showing == recording.label_at(i + 1).fitted(capacity)
      rest = rest[1 + size..]
    }

    expect rest.is_empty()
  })
}

test "a stream comes apart into audio and cues that weave it again" (
  recording: Recording,
  interval: SmallInterval,
) with scenarios {
  with_tool(() => {
    recording.weave(interval)
    expect output_of("strip woven") == recording.sound
    _ = output_of("extract woven", "found")
    expect output_of("weave audio found --interval {interval}") == read_file_bytes("woven")
  })
}

test "weave refuses bad input, and leaves the output alone" with scenarios {
  with_tool(() => {
    write_file("timed", "0 chapter A\n0:01 take 1")
    expect run_command("weave audio timed -o woven")
      == refusal(1, "line 2 of the cue list: a time needs --bitrate")
    expect run_command("weave x cues -o woven") == refusal(2, "\"x\": no such file or folder")
    expect read_file("woven") == woven
  })
}

test "an option that's out of range is refused" with scenarios {
  with_tool(() => {
    for option in [
      "interval 0", "bitrate 0", "label-bytes 16", "label-bytes 40", "label-bytes 4096",
    ] {
      refused = run_command("weave audio cues --{option}")
      expect refused.exit_code == 2 and refused.stderr.contains("has to be")
    }
  })
}

test "a bad cue list is refused without opening the audio or waiting for it" with scenarios {
  with_tool(() => {
    write_file("cues", "0:01 take 1")
    expect run_command("weave missing cues")
      == refusal(1, "line 1 of the cue list: a time needs --bitrate")
    expect start_command("weave - cues").wait_for_exit(1m) == 1
  })
}

test "a comment can't hide cues behind a line separator, but a title may hold one" with scenarios {
  with_book(() => {
    write_file("cues", "# Alice, second proof\u{2028}0 chapter One\u{2028}20 take Take 1\u{2028}")
    expect run_command("weave book cues --interval 16")
      == refusal(1, "line 1 of the cue list: it's a comment with a line or paragraph separator")

    write_file("cues", "# A comment\n0 chapter One\u{2028}Two\u{2029}Three\n")
    ended = run_command("weave book cues --interval 16")
    expect ended.exit_code == 0 and ended.stderr.contains("1 of 1 cue shown")
    expect ended.stdout
      == greeting_for(16)
        + "abcdefghijklmnop{block("One\u{2028}Two\u{2029}Three")}"
        + "qrstuvwxyz012345\u{0}6789ABCDEFGHIJKL\u{0}"
  })
}
