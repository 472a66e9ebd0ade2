# titleweave

titleweave is a command for an audiobook studio that streams proofs to its reviewers. It puts small labels between the bytes of a recording, so that a reviewer's player shows which chapter and take is playing. It never decodes or changes the audio.

| Command | What it does |
|-|-|
| `weave` | It makes a stream from audio and a cue list, which says where each chapter and take begins. |
| `respace` | It rewrites a stream for a player that wants its labels at another interval, or smaller. |
| `extract` | It lists a stream's labels as a cue list. |
| `strip` | It removes the labels, which leaves the audio. |

## Try it

Run this from the project's folder. It builds the program, and weaves four cues into ten seconds of stand-in audio.

```sh
stet build
mkdir -p tmp/try && cp tmp/main tmp/try/titleweave
cd tmp/try && PATH="$PWD:$PATH"

head -c 160000 /dev/urandom > book.mp3   # stands in for 10 seconds at 128 kbit/s
cat > book.cues <<'END'
# A byte position or a time, "chapter" or "take", and a title
0       chapter Down the Rabbit-Hole
0:02.1  take    Take 1
0:02.3  take    Take 2; 'slower'
0:06    chapter Alice's Evidence
END

titleweave weave book.mp3 book.cues --bitrate 128 --interval 8192 -o proof.icy
```

The stream is now in proof.icy, with a block for a label after every 8,192 bytes of audio. The other commands can work on that:

```sh
titleweave respace proof.icy --interval 16000 --label-bytes 32 -o small.icy
titleweave extract small.icy                  # prints a cue list
titleweave strip small.icy | cmp - book.mp3   # the same audio
```

To keep the program, copy `titleweave` to a folder on your PATH. `titleweave weave --help` lists that command's options.

Audio and streams are handled as they arrive, and may be `-` for standard input. Without `-o`, the result goes to standard output. With it, an ordinary file is saved whole or not at all, and a pipe, such as a named one or `>(command)`, gets what's ready before the command waits for more input.

A time in a cue list needs `--bitrate`. If the audio begins with an ID3v2 tag, as an MP3 with cover art does, times count from the end of that tag. Byte positions, the interval and the report's positions count from the file's first byte, and the tag is woven like any other audio.

The exit code is 1 for a bad cue list or stream, and 2 for a bad option, an excerpt that's refused, audio and a cue list that are the same file or pipe, or a file that can't be read or written. A cue that can't be shown isn't an error.

## The report

`weave` and `respace` print a report on standard error. It says how late each label appears, or why it doesn't. This is the one from `weave` above:

```text
cue at  label at           late by  result     cue
     0      8192  8192 B (0.512 s)  shown      chapter Down the Rabbit-Hole
 33600         -                 -  too close  take Take 1
 36800     40960  4160 B (0.260 s)  shown      take Take 2; 'slower'
 96000     98304  2304 B (0.144 s)  shown      chapter Alice's Evidence
3 of 4 cues shown, 1 too close, at most 8192 B (0.512 s) late
```

| Result | Meaning |
|-|-|
| shown | It's in the first block at or after its position. |
| shortened | It's shown, but cut to fit `--label-bytes`, with `…` where it's cut. A number at its end stays. The take is cut before the chapter. |
| too close | A later cue replaces it before that block. A chapter replaces both titles, and a take only a take. |
| without room | It's a take, and the chapter is cut, or only `…` would be left of the take. |
| unchanged | The player already shows that label, perhaps because two titles shorten alike. |
| after last block | The audio ends before the next block. |
| outside excerpt | It's neither inside the excerpt nor carried into it. |

## Long titles

If a title that ends in an ordinary space and digits doesn't fit, the number stays, and the words before it give way. That goes for chapters and takes, in `weave` and `respace`, even if the title was shortened before. These examples use `--label-bytes 48`:

| Title | The player shows |
|-|-|
| `The Adventure of the Speckled Band, Part 1` | `The Adventure of the Speckle… 1` |
| `The Adventure of the Speckled Band, Part 10` | `The Adventure of the Speckl… 10` |
| `The Adventure of the Speckled Band, Part II` | `The Adventure of the Speckled …` |

If there's room for nothing else, it's just `… 10`. If even that doesn't fit, the title is cut like one with no number, so `Pickup 123` in six bytes is `Pic…`.

A title is never cut between two of the digits 0 to 9, wherever they are in it. It keeps as many of its first characters as fit without that. Only digits make a number, so `1,000` counts as two numbers. These examples use `--label-bytes 32`:

| Title | The player shows |
|-|-|
| `The Chapter 123: Silver Blaze` | `The Chapter …` |
| `The Chapter 12: Silver Blaze` | `The Chapter 12…` |
| `A long road 1,000 miles` | `A long road 1,…` |

If only `…` is left, a chapter shows that, and a take is "without room".

## Excerpts

You can send one chapter, or any other part of a book:

```sh
titleweave weave book.mp3 book.cues --bitrate 128 --from 0:02.5 --to 0:05 -o part.icy
titleweave weave book.mp3 book.cues --bitrate 128 --chapter "Alice's Evidence" -o chapter.icy
titleweave respace proof.icy --interval 16000 --from 0:06 -o rest.icy
```

An excerpt is the audio from `--from` up to, but not including, `--to`. Either may be left out, and the end may be beyond the audio. Each is a byte position or a time, as in a cue list. `respace` takes the rate for a time from the greeting's `icy-br`. `--chapter` is only for `weave`, and goes from the chapter cue with exactly that title to the next one, or to the audio's end. Both commands finish when they reach the end, so you can cut a recording that's still being piped in.

The result is an ordinary stream. The chapter and take in force at the start are carried in, as if they were cued there, and cues at or after the end are left out. The report's positions still count from the whole file's first byte, but a carried cue's lateness counts from the excerpt's start. `respace` has no rows for labels at or after the end. This is the first command's report:

```text
excerpt from 40000 to 80000
cue at  label at           late by  result           cue
     0     48192  8192 B (0.512 s)  shown            chapter Down the Rabbit-Hole
 33600         -                 -  outside excerpt  take Take 1
 36800     48192  8192 B (0.512 s)  shown            take Take 2; 'slower'
 96000         -                 -  outside excerpt  chapter Alice's Evidence
2 of 4 cues shown, 2 outside excerpt, at most 8192 B (0.512 s) late
```

An excerpt is refused if it has no audio, if a position can't be read or is too large, or if a time has no known rate. So is a title that no chapter cue has or that several have, and `--chapter` together with `--from` or `--to`.

## The stream

The format is ICY (SHOUTcast) metadata. A stream begins with a greeting, `ICY 200 OK` with `icy-metaint: N`, which ends at a blank line. After every N bytes of audio comes a block: a byte that counts 16-byte units, and then `StreamTitle='CHAPTER | TAKE';` in UTF-8, padded with zeros. A count of 0 means that nothing changed. In a title, a backslash goes before `\`, `|`, and a `;` that follows a `'`.

## Limits

**Times and excerpts**
- Times assume a constant bitrate, and nothing checks yours against the audio. For a variable rate, give byte positions.
- Only one leading ID3v2 tag is skipped. A second tag, or any other kind of header, counts as playing time, and so makes timed labels early.
- An excerpt is cut by bytes, so it may split an MP3 frame or leave a WAV's header behind.

**Labels**
- A label has at most 4,080 bytes, or fewer if you give `--label-bytes`.
- Only a title's last number is kept, so a shortened `Part 1 of 4` keeps the 4.
- A stream records only where its labels appear. So `extract` lists those positions, and `respace` counts lateness from them. For the least delay, weave again from the original cue list.
- Other players show our backslashes, since ICY has no escapes of its own. `respace` adds them to other programs' titles too, so `AC\DC` goes out as `AC\\DC`.
- `respace` puts spaces around another program's bare `|`, so a label that fitted may be cut.
- Labels have to be UTF-8. `strip`, `extract` and `respace` stop at one that they can't read, so a single Latin-1 title from another program keeps you from the rest of the audio.

**Streams and files**
- A greeting has at most 16,384 bytes, counting its blank line. A longer one is refused without waiting for the rest, and `respace` also refuses to write one.
- A stream that's cut off in its audio strips without complaint, since it has no length or checksum, and `Content-Length` isn't checked. So may one that lost or gained bytes in a silence of zeros. To be sure, compare the result with the original.
- If a pipeline's first command fails, the second may still replace its `-o` file with a short result, and exit with 0.
- Ctrl-C with an ordinary `-o` file saves nothing, and leaves a hidden temporary file. Send a live recording to its file by `>`.
- Audio that's rewritten during a run can come out as a mix of old and new, without warning.

## What's proved, and what's tested

A proof covers every input, while a test tries only some. The proofs begin once the options, the greeting and the cue list have been read. They say what a command has handed to its output if it succeeds, however its input arrives, so long as that input doesn't change meanwhile.

**These are proved:**
- **Your audio is unchanged.** `weave` writes exactly your audio, or the excerpt that you asked for, with a block after each whole interval. `strip` gives exactly that audio back.
- **No label is early or out of date.** A cue never shows before its position, and a time is never placed early at the bitrate that you give. Each block brings the player up to date, and is empty only if nothing changed.
- **A take never hides, delays or shortens a chapter title.**
- **Every label fits, and one that already fits is left whole.** A shortened title keeps as much of its start as fits without a cut between two digits. The number at its end stays if there's room for it after the `…`, and a take has only the room that its chapter leaves.
- **Quotes and separators survive.** A label that's made from a cue list reads back with the same titles.
- **`extract` and `respace` follow the stream.** `extract` lists cues that make the same labels at the same positions. `respace` writes what `weave` would, given the stream's audio and such cues.
- **Every cue gets one result,** which agrees with the stream and means what the table under "The report" says.
- **Only real damage is called damage.** After the greeting, that's a block that's cut off or isn't a label, and none is let through before the end that you asked for. Which blocks count as labels is only tested.
- **An ordinary `-o` file is written only by a library call that saves all of it or nothing,** unless it was swapped in for a pipe or a device at that very moment.

**These are checked on every run:** cues are woven in order and in time for their blocks, and the title for `--chapter` is still there once the cues are sorted. If not, the program would panic. Each greeting is measured too before it's written, and refused if it's too long.

**These are only tested:**
- The program reads options, cue lists, times and greetings rightly, measures the leading tag, and refuses the right excerpts.
- It understands other programs' labels.
- A cut keeps accents and emoji whole, and a time goes to the very first byte that isn't early.
- The report's text is right, including its lateness and its summary.
- The output gets all that's handed to it, and a pipe gets that promptly. A crash, a failing disk or a damaged stream leaves an `-o` file either as it was or complete.
- No command overwrites its input, `weave` doesn't take one file as both its inputs, and a lost report is an error.
- The commands succeed on good input, never hang or panic, and don't wait for audio that an excerpt doesn't need. That memory doesn't grow with the audio that's skipped was only measured by hand.

For a programmer, src/plan.stet says what a stream and its results have to be, and src/transfer.stet has each command's claims. The tests of whole commands are in src/commands/, and the scripts in test/ try the built program. `stet prove --thorough` and `stet test --thorough --scripts` check it all.
