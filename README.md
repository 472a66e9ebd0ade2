# titleweave

Weaves chapter and take labels into an audio stream, extracts them again, and re-spaces them for another listener. It can send a whole book, one chapter or any excerpt. It never decodes or changes the audio.

Build it with `stet build`, and copy tmp/main to a folder on your PATH as `titleweave`. Then try:

```sh
head -c 160000 /dev/urandom > book.mp3   # stands in for 10 seconds at 128 kbit/s
cat > book.cues <<'END'
# A byte position or a time, "chapter" or "take", and a title
0       chapter Down the Rabbit-Hole
0:02.1  take    Take 1
0:02.3  take    Take 2; 'slower'
0:06    chapter Alice's Evidence
END

titleweave weave book.mp3 book.cues --bitrate 128 --interval 8192 -o proof.icy
titleweave respace proof.icy --interval 16000 --label-bytes 32 -o small.icy
titleweave extract small.icy                  # prints a cue list
titleweave strip small.icy | cmp - book.mp3   # the same audio
```

Audio and streams are handled as they arrive, and may be `-` for standard input. Without `-o`, the result goes to standard output. With it, an ordinary file is saved whole or not at all, and a pipe, such as a named one or `>(command)`, gets what's ready before the command waits for more input. Times need `--bitrate`, and assume that it's constant. For a variable rate, give byte positions.

If the audio begins with an ID3v2 tag, as an MP3 with cover art does, times count from the end of that tag. Byte positions, the interval and the report's positions count from the file's first byte, and the tag is woven like any other audio. Only that one tag is skipped. A second tag, or any other kind of header, counts as playing time, and so makes timed labels early.

The exit code is 1 for a bad cue list or stream, and 2 for a bad option, an excerpt that's refused, audio and a cue list that are the same file or pipe, or a file that can't be read or written. A cue that can't be shown isn't an error.

## The report

`weave` and `respace` print one on standard error. This is the first one from above:

```text
cue at  label at           late by  result     cue
     0      8192  8192 B (0.512 s)  shown      chapter Down the Rabbit-Hole
 33600         -                 -  too close  take Take 1
 36800     40960  4160 B (0.260 s)  shown      take Take 2; 'slower'
 96000     98304  2304 B (0.144 s)  shown      chapter Alice's Evidence
3 of 4 cues shown, 1 too close, at most 8192 B (0.512 s) late
```

| Result | Meaning |
|-|-|
| shown | It's in the first block at or after its position. |
| shortened | The same, but cut to fit `--label-bytes`, with `…` where it's cut. A number at its end stays. The take is cut before the chapter. |
| too close | A later cue replaces it before that block. A chapter replaces both titles, and a take only a take. |
| without room | It's a take, and the chapter is cut, or only `…` would be left of the take. |
| unchanged | The player already shows that label, perhaps because two titles shorten alike. |
| after last block | The audio ends before the next block. |
| outside excerpt | It's neither inside the excerpt nor carried into it. |

A stream only records where its labels appear. So `extract` lists those positions, and `respace` counts lateness from them. For the least delay, weave again from the original cue list.

## Long titles

If a title that ends in an ordinary space and digits doesn't fit, the number stays, and the words before it give way. That goes for chapters and takes, in `weave` and `respace`, even if the title was shortened before. With `--label-bytes 48`:

| Title | The player shows |
|-|-|
| `The Adventure of the Speckled Band, Part 1` | `The Adventure of the Speckle… 1` |
| `The Adventure of the Speckled Band, Part 10` | `The Adventure of the Speckl… 10` |
| `The Adventure of the Speckled Band, Part II` | `The Adventure of the Speckled …` |

If there's room for nothing else, it's just `… 10`. If even that doesn't fit, the title is cut like one with no number, so `Pickup 123` in six bytes is `Pic…`.

A title is never cut between two of the digits 0 to 9, wherever they are in it. It keeps as many of its first characters as fit without that. Only digits make a number, so `1,000` counts as two numbers. With `--label-bytes 32`:

| Title | The player shows |
|-|-|
| `The Chapter 123: Silver Blaze` | `The Chapter …` |
| `The Chapter 12: Silver Blaze` | `The Chapter 12…` |
| `A long road 1,000 miles` | `A long road 1,…` |

If only `…` is left, a chapter shows that, and a take is "without room".

## Excerpts

```sh
titleweave weave book.mp3 book.cues --bitrate 128 --from 0:02.5 --to 0:05 -o part.icy
titleweave weave book.mp3 book.cues --bitrate 128 --chapter "Alice's Evidence" -o chapter.icy
titleweave respace proof.icy --interval 16000 --from 0:06 -o rest.icy
```

An excerpt is the audio from `--from` up to, but not including, `--to`. Either may be left out, and the end may be beyond the audio. Each is a byte position or a time, as in a cue list. `respace` takes the rate for a time from the greeting's `icy-br`. `--chapter` is only for `weave`, and goes from the chapter cue with exactly that title to the next one, or to the audio's end. Both commands finish when they reach the end, so you can cut a recording that's still being piped in.

**The cut is by bytes,** so it may split an MP3 frame or leave a WAV's header behind.

The result is an ordinary stream. The chapter and take in force at the start are carried in, as if they were cued there, and cues at or after the end are left out. The report's positions still count from the whole file's first byte, but a carried cue's lateness counts from the excerpt's start. `respace` has no rows for labels at or after the end. This is the first command's report:

```text
excerpt from 40000 to 80000
cue at  label at           late by  result           cue
     0     48192  8192 B (0.512 s)  shown            chapter Down the Rabbit-Hole
 33600         -                 -  outside excerpt  take Take 1
 36800     48192  8192 B (0.512 s)  shown            take Take 2; 'slower'
 96000         -                 -  outside excerpt  chapter Alice's Evidence
2 of 4 cues shown, 2 outside excerpt, at most 8192 B (0.512 s) late
```

An excerpt is refused if it has no audio, if a position can't be read or is too large, or if a time has no known rate. So is a title that no chapter cue has or that several have, and `--chapter` together with `--from` or `--to`.

## The stream

It's ICY (SHOUTcast) metadata. A greeting, `ICY 200 OK` with `icy-metaint: N`, ends at a blank line, and has at most 16,384 bytes, counting that line. `strip`, `extract` and `respace` refuse a longer one without waiting for the rest, and `respace` also refuses to write one. After every N bytes of audio comes a block: a byte that counts 16-byte units, and then `StreamTitle='CHAPTER | TAKE';` in UTF-8, padded with zeros. A count of 0 means that nothing changed. In a title, a backslash goes before `\`, `|`, and a `;` that follows a `'`.

Beware of what follows from this format:
- **Other players show our backslashes,** since ICY has no escapes of its own. `respace` adds them to other programs' titles too, so `AC\DC` goes out as `AC\\DC`.
- **A stream that's cut off in its audio strips without complaint,** since it has no length or checksum, and `Content-Length` isn't checked. So may one that lost or gained bytes in a silence of zeros. To be sure, compare the result with the original.
- **Labels have to be UTF-8.** `strip`, `extract` and `respace` stop at one that they can't read, so a single Latin-1 title from another program keeps you from the rest of the audio.

## What's proved, and what's tested

The proofs say what a command has written if it succeeds. They begin once the options, the greeting and the cue list have been read, and end at the bytes that it hands to its output. They suppose that the input doesn't change meanwhile: audio that's rewritten during a run can come out as a mix of old and new, without warning. src/plan.stet says what the stream and the results have to be, and src/transfer.stet has each command's claims.

**Proved of the commands,** however the input's bytes arrive:
- `weave` writes your audio unchanged, or exactly the excerpt's bytes of it, with a block after each whole interval.
- Each block brings the player up to date with the latest chapter and take, shortened to fit. For an excerpt, cues before its start count too, but none at or after its end. A block is empty exactly when the label hasn't changed.
- A cue leaves no trace in the stream before its position.
- A tag that arrives in pieces, or has label blocks inside it, is measured as if it came whole.
- An excerpt goes from `--from` to `--to`, or from the chapter cue with that title to the next one. Adjoining excerpts join up. The report is given the start and end of the audio that was really sent, which is never empty.
- A take never hides, delays or shortens a chapter title: each block leaves the player with the chapter that it would have without any takes.
- `strip` writes exactly the stream's audio, and the audio in a woven stream is exactly what was woven.
- The cues that `extract` writes rebuild every label that it read, each at its block's position.
- `respace` writes what `weave` would, given the stream's audio, and its labels as cues.
- Every cue gets one result, which agrees with the stream and means what the table under "The report" says.
- After its greeting, a stream is refused as damaged only if it ends inside a block or has one that doesn't read as a label, and no such stream is accepted. For an excerpt, that goes for the blocks before its end. If a position is a time, damage among the first ten bytes of audio may be refused too.

**Proved of labels and cues:**
- Every label fits `--label-bytes`. One that already fits is left whole, and so is a chapter that fits by itself. A take is dropped only if the chapter is cut, or if it doesn't fit and cutting it would leave just `…`.
- The number at a title's end is shown whole whenever `…`, a space and that number fit. A take has only the room that the whole chapter title leaves.
- If a title is shown with a number at its very end, that number is its own, with every digit.
- A title is never cut between two of the digits 0 to 9.
- A shortened title is as many of its first characters as fit without such a cut, then `…`, and the number at its end if that has room. The proof takes the unicode library's word for where a character starts, so keeping accents and emoji whole is only tested.
- A label reads back with the same chapter and take, whole or shortened, for any titles that a cue list can give. What's made of another program's labels, and which blocks count as labels at all, is otherwise only tested.
- Each cue that's read is placed once: a byte position as it is, and a time with the tag's length added. They come out in the order of those positions, with chapters first at a tie. That every line's cue is read is only tested.
- A time, once it's read, is never placed early, counted from the tag's end at the `--bitrate` that you give. Nothing checks that rate against the audio. That it goes to the very first byte that isn't early is proved of the arithmetic, but only tested of the commands.

**Proved of the output:** a command writes only by a library call that saves all of an ordinary file or nothing, unless it has just found that `--out` isn't an ordinary file. A pipe may get part of a result.

**Checked on every call:** that cues reach the weaver in order and in time for their blocks, and that the title for `--chapter` is still there once the cues are placed. If not, the program would panic. That a greeting that's written has at most 16,384 bytes is checked too, and the command is refused if not.

**Only tested:**
- Reading cue lists and times, which includes reading back what `extract` wrote, and that the later line wins a tie.
- Which audio begins with a tag, and how long that tag is.
- Reading and writing greetings, the limit on one that's read, and that each command gets the right options, files and interval.
- Reading `--from` and `--to`, and which excerpts are refused.
- That a command waits for nothing past an excerpt's end. That its memory doesn't grow with the audio it skips was only measured by hand.
- The report's text: its first line for an excerpt, its rows, its lateness and its summary.
- That `send` in src/transfer.stet, which keeps the proofs' record of the output, really writes it, and that src/output.stet passes it all on.
- That a pipe gets the result as promptly by `-o` as by `>`.
- That a crash, a failing disk or a damaged stream leaves any command's `--out` file either as it was or complete.
- That no command writes its result to a file that it reads, that `weave` doesn't take one file or pipe as both its inputs, and that a lost report is an error.
- That the commands succeed on good input, and never hang or panic.
