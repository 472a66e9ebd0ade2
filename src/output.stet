// Where a command's result goes: to standard output, to a file, or to a pipe that's given as --out.
import file_changes
import io

// A command says `pause` before it may wait for input, so that a listener gets all that's ready.
pub type Step = bytes([u8]) | pause

// An ordinary file is saved whole or not at all. Anything else gets the result as it's made.
pub fn write_to<E>(out: Path?, fill: fn(fn(Step) fails io.Error) fails E | io.Error) {
  // Nothing is written in place unless it was just found not to be an ordinary file.
  claim never uses files except [
    files.read,
    io.save_or_print,
    file_changes.create,
    io.File.write_at,
  ]
  claim before file_changes.create(opened, _) {
    last io.stat(opened) returned found and found is some(stat) and stat.kind is not :file
  }

  if out is some(path) and is_live(path) {
    var pipe = Pipe { file: file_changes.create(path) }
    fill(step => match step {
      :bytes(bytes) => pipe.ready.extend(bytes)
      :pause => pipe.flush()
    }) catch failure {
      // As on standard output, what was ready still goes. The first failure is the one to report.
      pipe.flush() catch _ {}
      fail failure
    }

    pipe.flush()
  } else {
    io.save_or_print(out, add => fill(step => if step is :bytes(bytes) { add(bytes) }))
  }
}

// True of a pipe or a terminal, for which `io.save_or_print` would hold back 64 KB. It doesn't do
// that for these two names, which it takes as standard output.
fn is_live(path: Path) -> Bool {
  if path.display() is "/dev/stdout" | "/dev/fd/1" { return false }
  io.stat(path) is some(found) and found.kind is :pipe | :socket | :char_device
}

// `ready` holds what one read of the input has led to, so that small parts share a write.
type Pipe { file: io.File, position: Size = 0, ready: List<u8> = [] }

fn Pipe.flush(edit self) {
  @file.write_at(@position, @ready)
  @position += @ready.size
  @ready.clear()
}
