// Titles that are shortened to fit --label-bytes.
import server/scenarios { CommandResult, run_command, write_file }
import ../main { output_of, with_book, with_tool }
import ../wire { block, greeting_for }

// Weaves the book with these cues. At least one of them has to be reported as shortened.
fn shortened_stream(list: Str, options: Str) -> Text {
  write_file("cues", list)
  ended = run_command("weave book cues {options}")
  expect ended.exit_code == 0 and ended.stderr.contains("shortened")
  ended.stdout
}

test "weave fits labels to a smaller player" with scenarios {
  with_tool(() => {
    write_file("cues", "0 chapter Down the Rabbit-Hole\n0 take 1")
    _ = output_of("weave audio cues --interval 4 --label-bytes 32")
    expect run_command("extract new") == CommandResult { stdout: "4 chapter Down the Rabbi…\n" }
  })
}

test "carried cues are fitted to the player" with scenarios {
  with_book(() => {
    write_file("cues", "0 chapter Down the Rabbit-Hole\n4 take Take 1\n40 chapter Tears\n")
    ended = run_command("weave book cues --interval 10 --label-bytes 32 --from 25")
    expect ended.exit_code == 0
    expect ended.stderr.contains("shortened") and ended.stderr.contains("without room")
    expect ended.stdout
      == greeting_for(10) + "z012345678{block("Down the Rabbi…")}9ABCDEFGHI{block("Tears")}JKL"
  })
}

test "long chapter titles keep their numbers, as the README shows" with scenarios {
  list = """
    0 chapter The Adventure of the Speckled Band, Part 1
    20 chapter The Adventure of the Speckled Band, Part 2
    40 chapter The Adventure of the Speckled Band, Part 10
    """
  stdout = greeting_for(16)
    + "abcdefghijklmnop{block("The Adventure of the Speckle… 1")}"
    + "qrstuvwxyz012345{block("The Adventure of the Speckle… 2")}"
    + "6789ABCDEFGHIJKL{block("The Adventure of the Speckl… 10")}"
  stderr = """
    cue at  label at  late by  result     cue
         0        16     16 B  shortened  chapter The Adventure of the Speckled Band, Part 1
        20        32     12 B  shortened  chapter The Adventure of the Speckled Band, Part 2
        40        48      8 B  shortened  chapter The Adventure of the Speckled Band, Part 10
    3 of 3 cues shown, at most 16 B late\n
    """
  extracted = """
    16 chapter The Adventure of the Speckle… 1
    32 chapter The Adventure of the Speckle… 2
    48 chapter The Adventure of the Speckl… 10\n
    """
  with_book(() => {
    write_file("cues", list)
    expect run_command("weave book cues --interval 16 --label-bytes 48")
      == CommandResult { stdout, stderr }
    expect run_command("extract -", input: stdout) == CommandResult { stdout: extracted }
  })
}

test "long takes keep their numbers" with scenarios {
  list = """
    0 chapter One
    2 take Pickup after the cough, take 12
    20 take Pickup after the cough, take 007
    40 take Take 3
    """
  with_book(() => {
    expect shortened_stream(list, "--interval 16 --label-bytes 48")
      == greeting_for(16)
        + "abcdefghijklmnop{block("One | Pickup after the coug… 12")}"
        + "qrstuvwxyz012345{block("One | Pickup after the cou… 007")}"
        + "6789ABCDEFGHIJKL{block("One | Take 3")}"
  })
}

test "titles that don't end in a number lose their ends" with scenarios {
  list = """
    0 chapter Speckled Band, Part 2b
    14 chapter Copper Beeches, Part-2
    26 chapter Blue Carbuncle, Part II
    38 chapter Chapter 12: Silver Blaze
    """
  with_book(() => {
    expect shortened_stream(list, "--interval 12 --label-bytes 32")
      == greeting_for(12)
        + "abcdefghijkl{block("Speckled Band,…")}mnopqrstuvwx{block("Copper Beeches…")}"
        + "yz0123456789{block("Blue Carbuncle…")}ABCDEFGHIJKL{block("Chapter 12: Si…")}"
  })
}

test "a numbered title that just fits is whole, and only a last number is kept" with scenarios {
  list = """
    0 chapter The Pool, Part 12
    20 chapter The Pool, Part 123
    40 chapter The Mock Turtle 12 34
    """
  with_book(() => {
    expect shortened_stream(list, "--interval 16 --label-bytes 32")
      == greeting_for(16)
        + "abcdefghijklmnop{block("The Pool, Part 12")}"
        + "qrstuvwxyz012345{block("The Pool, … 123")}"
        + "6789ABCDEFGHIJKL{block("The Mock Tu… 34")}"
  })
}

test "titles that differ only before their last number may shorten alike" with scenarios {
  list = """
    0 chapter The Adventure of the Speckled Band, Part 1 of 4
    20 chapter The Adventure of the Speckled Band, Part 2 of 4
    """
  with_book(() => {
    write_file("cues", list)
    ended = run_command("weave book cues --interval 16 --label-bytes 48")
    expect ended.exit_code == 0 and ended.stderr.contains("unchanged")
    expect ended.stdout
      == greeting_for(16)
        + "abcdefghijklmnop{block("The Adventure of the Speckle… 4")}"
        + "qrstuvwxyz012345\u{0}6789ABCDEFGHIJKL\u{0}"
  })
}

test "the cut before a number splits no character and no escape" with scenarios {
  list = """
    0 chapter Le vieux cafe\u{301} du port 10
    20 chapter Alice's A|B tests 7
    40 chapter 第一章の長い題名 3
    """
  with_book(() => {
    expect shortened_stream(list, "--interval 16 --label-bytes 32")
      == greeting_for(16)
        + "abcdefghijklmnop{block("Le vieux ca… 10")}"
        + "qrstuvwxyz012345{block(`Alice's A\|B… 7`)}"
        + "6789ABCDEFGHIJKL{block("第一章の… 3")}"
  })
}

test "a take may be just its number, even when it's carried into an excerpt" with scenarios {
  list = "0 chapter Prologue\n4 take Pickup 12\n30 take Pickup 3\n"
  with_book(() => {
    expect shortened_stream(list, "--interval 10 --label-bytes 32 --from 10 --to 40")
      == greeting_for(10)
        + "klmnopqrst{block("Prologue | … 12")}uvwxyz0123{block("Prologue | P… 3")}456789ABCD\u{0}"
  })
}

test "a chapter isn't cut inside a number, as the README shows" with scenarios {
  list = """
    0 chapter The Chapter 123: Silver Blaze
    9 chapter And then… 1984 came
    17 chapter The Chapter 12: Silver Blaze
    25 chapter Summer of 1984, Part 2
    33 chapter 123456789012345678
    41 chapter A long road 1,000 miles
    """
  with_book(() => {
    expect shortened_stream(list, "--interval 8 --label-bytes 32")
      == greeting_for(8)
        + "abcdefgh{block("The Chapter …")}ijklmnop{block("And then… …")}"
        + "qrstuvwx{block("The Chapter 12…")}yz012345{block("Summer of … 2")}"
        + "6789ABCD{block("…")}EFGHIJKL{block("A long road 1,…")}"
  })
}

test "a take isn't cut inside a number, and has no room if nothing else is left" with scenarios {
  list = """
    0 chapter Tears
    2 take Take 123456
    14 take 1234567890
    26 take Take 12345
    38 chapter Prologue
    40 take Pickup 123
    """
  with_book(() => {
    write_file("cues", list)
    ended = run_command("weave book cues --interval 12 --label-bytes 32")
    expect ended.exit_code == 0 and ended.stderr.contains("without room  take 1234567890\n")
    expect ended.stdout
      == greeting_for(12)
        + "abcdefghijkl{block("Tears | Take …")}mnopqrstuvwx{block("Tears")}"
        + "yz0123456789{block("Tears | … 12345")}ABCDEFGHIJKL{block("Prologue | Pic…")}"
  })
}

test "respace fits labels to a smaller player" with scenarios {
  with_tool(() => {
    write_file("cues", "0 chapter Down the Rabbit-Hole\n0 take 1")
    _ = output_of("weave audio cues --interval 4", "woven")
    _ = output_of("respace woven --interval 5 --label-bytes 32")
    expect run_command("extract new") == CommandResult { stdout: "5 chapter Down the Rabbi…\n" }
  })
}

test "respace keeps a number, even in a title that was shortened earlier" with scenarios {
  input = greeting_for(16)
    + "abcdefghijklmnop{block("The Adventure of the Speckle… 1")}"
    + "qrstuvwxyz012345{block("Tears | Slower on the last line 4")}6789ABCDEFGHIJKL\u{0}"
  with_tool(() => {
    ended = run_command("respace - --interval 24 --label-bytes 32", input: input)
    expect ended.exit_code == 0 and ended.stderr.contains("shortened")
    expect ended.stdout
      == greeting_for(24)
        + "abcdefghijklmnopqrstuvwx{block("The Adventur… 1")}"
        + "yz0123456789ABCDEFGHIJKL{block("Tears | Slow… 4")}"
  })
}

test "respace cuts no title inside a number" with scenarios {
  input = greeting_for(16)
    + "abcdefghijklmnop{block("The Chapter 123: Silver Blaze")}"
    + "qrstuvwxyz012345{block("Tears | Line 2048 again")}"
    + "6789ABCDEFGHIJKL\u{0}"
  with_tool(() => {
    ended = run_command("respace - --interval 24 --label-bytes 32", input: input)
    expect ended.exit_code == 0 and ended.stderr.contains("shortened")
    expect ended.stdout
      == greeting_for(24)
        + "abcdefghijklmnopqrstuvwx{block("The Chapter …")}"
        + "yz0123456789ABCDEFGHIJKL{block("Tears | Line …")}"
  })
}
