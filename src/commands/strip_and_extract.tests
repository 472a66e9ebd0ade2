// Taking a stream apart, even one that is cut off or damaged.
import server/scenarios { CommandResult, read_file, read_file_bytes, run_command }
import ../main { audio, refusal, run_slowly, with_tool, woven }
import ../wire { block, greeting_for }

test "strip restores the audio, and extract lists the labels" with scenarios {
  with_tool(() => {
    expect run_command("strip woven") == CommandResult { stdout: audio }
    expect run_command("extract -", input: woven)
      == CommandResult { stdout: "4 chapter A\n12 take 2\n" }
  })
}

test "extract undoes escapes, and lists a title that's cleared" with scenarios {
  chapter = `AC\\DC \| 'live'\; 1`
  input = greeting_for(8)
    + "abcdefgh{block(chapter + ` | a\|b`)}ijklmnop\u{0}qrstuvwx{block(chapter)}"
    + "yz012345{block(chapter + " | Take 2")}6789ABCD{block("")}EFGHIJKL\u{0}"
  stdout = `8 chapter AC\DC | 'live'; 1` + "\n8 take a|b\n24 take\n32 take Take 2\n40 chapter\n"
  with_tool(() => {
    expect run_command("extract -", input: input) == CommandResult { stdout }
  })
}

test "a stream may arrive a byte at a time" with scenarios {
  with_tool(() => {
    expect run_slowly("strip - -o new", woven, 1).exit_code == 0 and read_file("new") == audio
  })
}

test "a stream may end before a block, but not inside one" with scenarios {
  start = "ICY 200 OK\nicy-metaint:2\n\nab"
  with_tool(() => {
    expect run_command("strip -", input: start) == CommandResult { stdout: "ab" }
    expect run_command("strip - -o audio", input: start + "\u{1}Stream")
      == refusal(1, "the stream ends inside the block after 2 bytes of audio")
    expect read_file("audio") == audio
  })
}

test "a stream that ends inside a later block leaves no new file" with scenarios {
  input = greeting_for(8) + "abcdefgh\u{0}ijklmnop\u{2}StreamTitle="
  with_tool(() => {
    expect run_command("strip - -o new", input: input)
      == refusal(1, "the stream ends inside the block after 16 bytes of audio")
    expect read_file("new") is none
  })
}

test "a stream that's cut anywhere gives the audio so far, or says where it ends" with scenarios {
  with_tool(() => {
    for size in "ICY 200".size..=woven.size {
      // The greeting is 30 bytes, and the blocks are at 34..51, 55..56 and 60..93.
      expected = match size {
        0..=29 => refusal(1, "the stream ends inside its greeting")
        30..=34 => CommandResult { stdout: audio[..size - 30] }
        35..=50 => refusal(1, "the stream ends inside the block after 4 bytes of audio")
        51..=55 => CommandResult { stdout: audio[..size - 47] }
        56..=60 => CommandResult { stdout: audio[..size - 48] }
        61..=92 => refusal(1, "the stream ends inside the block after 12 bytes of audio")
        else => CommandResult { stdout: audio[..size - 81] }
      }

      ended = run_command("strip - -o cut{size}", input: woven[..size])
      expect CommandResult { ..ended, stdout: read_file("cut{size}") else "" } == expected
      expect (read_file("cut{size}") is none) == (expected.exit_code == 1)
    }
  })
}

test "what isn't a stream is refused" with scenarios {
  with_tool(() => {
    expect run_command("strip audio")
      == refusal(1, "the stream doesn't begin with a greeting such as \"ICY 200 OK\"")
    expect run_command("extract -", input: woven[..20])
      == refusal(1, "the stream ends inside its greeting")
    expect run_command("extract -", input: woven.replace("Title", "Tile"))
      == refusal(1, "the block after 4 bytes of audio isn't a UTF-8 StreamTitle label")
  })
}

test "a damaged stream is read or refused" (position: u8, new_byte: u8?) with scenarios {
  var input = copy woven.bytes
  index = Int(position) % input.size
  if new_byte is some(byte) { input[index] = byte } else { input.truncate(index) }
  with_tool(() => {
    exit_code = run_command("strip - -o new", input: input).exit_code
    expect exit_code == if read_file_bytes("new") is none { 1 } else { 0 }
  })
}
