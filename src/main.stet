// The command line: its options, its files and its exit codes.
import cli
import io
import system { Stat }
import unix { Stderr }
import ./bitrate { Bitrate }
import ./cues
import ./excerpt { Extent }
import ./framing { Interval }
import ./greeting { Greeting }
import ./label { Capacity }
import ./output { Step }
import ./report
import ./schedule { Outcome }
import ./stream
import ./transfer { Woven }

// Weaves chapter and take labels into an audio stream. AUDIO or STREAM may be - for standard input.
type Command =
  | weave(audio: cli.FileOrDash, cues: cli.File, Weave)  // put a cue list into audio
  | extract(stream: cli.FileOrDash, Output)  // list a stream's cues
  | strip(stream: cli.FileOrDash, Output)  // remove the labels, which leaves the audio
  | respace(stream: cli.FileOrDash, Respace)  // rewrite a stream for another interval

data Weave {
  interval: Interval = 8192,  // audio bytes between label blocks
  label_bytes: Capacity = label.max_capacity,  // the largest label that the player can hold
  bitrate: Bitrate?,  // the audio's constant rate, which lets positions be times
  from: Text?,  // send the audio from this byte position or time
  to: Text?,  // send the audio up to this byte position or time
  chapter: Text?,  // send just the chapter with this title
  out: cli.File?,  // write here, and not to standard output
}

data Respace {
  interval: Interval,                          // audio bytes between label blocks
  label_bytes: Capacity = label.max_capacity,  // the largest label that the player can hold
  from: Text?,                                 // send the audio from this byte position or time
  to: Text?,                                   // send the audio up to this byte position or time
  out: cli.File?,                              // write here, and not to standard output
}

data Output {
  out: cli.File?,  // write here, and not to standard output
}

Command is cli.Cli

Respace is cli.Cli {
  from as "--from POSITION", to as "--to POSITION", out as "-o --out FILE"
}

Output is cli.Cli { out as "-o --out FILE" }

Weave is cli.Cli {
  bitrate as "--bitrate KBPS",
  from as "--from POSITION",
  to as "--to POSITION",
  chapter as "--chapter TITLE",
  out as "-o --out FILE"
}

// No command writes a file except by the one call that saves all of an ordinary one or nothing.
claim never uses files except [files.read, output.write_to]

fn weave(audio: Path?, cue_list: Path, options: Weave) {
  refuse_clashes(audio, cue_list, options)
  entries = cues.parse(io.read(cue_list), options.bitrate)
  request = match options.chapter {
    some(title) => excerpt.chapter(title, entries)
    none => excerpt.between(options.from, options.to, options.bitrate)
  }

  var input = io.reader_or_stdin(audio)
  new_greeting = Greeting(options.interval, options.bitrate)
  results = write_stream(options.out?.path(), new_greeting, write => {
    transfer.weave(edit input, entries, request, options.interval, options.label_bytes, write)
  })

  print_report(results, options.bitrate)
}

fn respace(source: Path?, options: Respace) {
  out = options.out?.path()
  refuse_overwrite(source, out)
  var input = io.reader_or_stdin(source)
  received = greeting.read(edit input)
  request = excerpt.between(options.from, options.to, received.rate())
  results = write_stream(out, Greeting { ..received, interval: options.interval }, write => {
    transfer.respace(
      edit input,
      request,
      received.interval,
      options.interval,
      options.label_bytes,
      write,
    )
  })

  print_report(results, received.rate())
}

// What `extract` or `strip` keeps of a stream.
type Wanted = cues | audio

fn take_apart(source: Path?, out: Path?, wanted: Wanted) {
  refuse_overwrite(source, out)
  var input = io.reader_or_stdin(source)
  interval = greeting.read(edit input).interval
  output.write_to(out, write => match wanted {
    :cues => { _ = transfer.extract(edit input, interval, write) }
    :audio => { _ = transfer.strip(edit input, interval, write) }
  })
}

data Results { outcomes: List<Outcome> = [], extent: Extent? = none }

// Sends the greeting at once, and then what `body` writes. It leaves the report to its caller, so
// that a long cue list is freed before the report is made.
fn write_stream<E>(
  out: Path?,
  new_greeting: Greeting,
  body: fn(fn(Step) fails io.Error) -> Woven fails E | io.Error,
) -> Results {
  // A greeting that's too long is refused before the output is opened.
  start = new_greeting.encode()

  // The library's save returns nothing from its closure, so the results come out by this.
  var results = Results {}
  output.write_to(out, write => {
    write(:bytes(start))
    write(:pause)
    woven = body(write)
    results = Results { outcomes: woven.outcomes, extent: woven.extent }
  })

  results
}

// Unlike `io.print_error`, this fails if the text is lost. A reader such as `head` may stop early.
fn print_report(results: Results, rate: Bitrate?) {
  written = Stderr.write(report.render(results.outcomes, rate, results.extent) + "\n")
  if written is :failed(reason) and reason is not :closed {
    fail io.Error { path: "standard error", reason }
  }
}

// Refuses the files and options of `weave` that can't go together, before anything is opened.
fn refuse_clashes(audio: Path?, cue_list: Path, options: Weave) {
  refuse_overwrite(audio, options.out?.path())
  refuse_overwrite(cue_list, options.out?.path())
  if common_file(audio else "/dev/stdin", cue_list) is not none {
    fail cli.invalid("titleweave", "the audio and the cue list are the same file or pipe")
  }

  if options.chapter is not none and (options.from is not none or options.to is not none) {
    fail cli.invalid("titleweave", "--chapter can't go with --from or --to")
  }
}

// A shell may have redirected either standard stream to the other's file. Only a regular file can
// be harmed, so a terminal or a socket may be both.
fn refuse_overwrite(input: Path?, out: Path?) {
  if common_file(input else "/dev/stdin", out else "/dev/stdout") is some(both)
      and both.kind is :file {
    fail cli.invalid("titleweave", "the output is one of the inputs")
  }
}

// The file, pipe or device that both paths lead to. It's none if they differ, or one is missing.
fn common_file(first: Path, second: Path) -> Stat? {
  found = try io.stat(first)
  if found.is_same_file(try io.stat(second)) { found } else { none }
}

fn run() {
  match cli.read<Command>("titleweave") {
    :weave(audio, cue_list, options) => weave(audio.path(), cue_list.path(), options)
    :extract(source, options) => take_apart(source.path(), options.out?.path(), :cues)
    :strip(source, options) => take_apart(source.path(), options.out?.path(), :audio)
    :respace(source, options) => respace(source.path(), options)
  }
}

fn main() -> u8 {
  run() catch failure {
    return match failure {
      cues.BadCue(e) => io.report(1, "titleweave: {e}")
      greeting.Problem(e) => io.report(1, "titleweave: {e}")
      stream.Damage(e) => io.report(1, "titleweave: {e}")
      excerpt.Refusal(e) => io.report(2, "titleweave: {e}")
      io.Error(e) => io.report(2, "titleweave: {e}")
      cli.Error(e) => cli.report(e)
    }
  }

  0
}
