// Runs the real main on a simulated machine, for the tests in src/commands/. That folder has a file
// for each subject.
import tasks
import server/scenarios { CommandResult, read_file_bytes, run_command, start_command, write_file }
import ./wire { block, greeting_for }

pub const audio = "aaaabbbbccccdd"
pub const cue_list = "0 chapter A\n9 take 1\n10 take 2\n"

// The audio and the cues above, at an interval of 4.
pub const woven = greeting_for(4) + "aaaa{block("A")}bbbb\u{0}cccc{block("A | 2")}dd"

pub const book = "abcdefghijklmnopqrstuvwxyz0123456789ABCDEFGHIJKL"
const book_cues = """
  0 chapter One
  2 take Take 1
  6 take Take 2
  20 chapter Two
  30 take Pickup
  36 chapter Three
  """

// An ID3v2 tag of 16 bytes.
pub const small_tag = "ID3\u{3}\u{0}\u{0}\u{0}\u{0}\u{0}\u{6}COVER!"

// Runs the scene on a machine that has the files audio, cues and woven.
pub fn with_tool(scene: fn()) {
  scenarios.run(
    main,
    autostart: false,
    files: [("audio", audio), ("cues", cue_list), ("woven", woven)],
    scene,
  )
}

// The same, with the file book too, and its cues in place of the others.
pub fn with_book(scene: fn()) {
  with_tool(() => {
    write_file("book", book)
    write_file("cues", book_cues)
    scene()
  })
}

// Runs a command that should succeed, and returns the file that it writes.
pub fn output_of(command: Str, file: Str = "new") -> List<u8> {
  expect run_command("{command} -o {file}").exit_code == 0
  read_file_bytes(file) else panic("the command wrote no file")
}

// Gives a command its input in pieces.
pub fn run_slowly(command: Str, input: [u8], piece_size: Int) -> CommandResult {
  process = start_command(command)
  for piece in input.chunks(piece_size) {
    process.type_bytes(piece)
    _ = tasks.sleep(10ms)
  }

  process.close_input()
  exit_code = process.wait_for_exit(1m) else panic("the command didn't finish")
  CommandResult { exit_code, stderr: process.stderr() }
}

pub fn refusal(exit_code: Int, message: Str) -> CommandResult {
  CommandResult { exit_code, stderr: "titleweave: {message}\n" }
}
