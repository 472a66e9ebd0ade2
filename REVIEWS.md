# Reviews

## 2027-01-08, at 421d82f

### Bug: a named pipe given as `--out` gets nothing until about 64 KB is ready

```sh
echo '0 chapter One' > cues
mkfifo player
cat player > got &
(head -c 20000 /dev/zero; sleep 4) | titleweave weave - cues -o player &
sleep 2; wc -c < got
```

- **Right answer:** 20067, as with `> player`. NOTES.md says that `weave` "sends its greeting at once", and README.md that audio and streams "are handled as they arrive".
- **What it did:** 0. Not even the greeting came until the input ended. `respace` and `extract` do the same, so `extract - -o PIPE` lists no cues while a recording is live. Nothing is lost in the end.

### For the owner to decide

These gaps are named in README.md or NOTES.md, and could hurt:
1. **Part of a number can follow a `…`.** At `--label-bytes 32`, the chapter `And then… 1984 came` is sent as `And then… 19…`. NOTES.md allows that for digits that don't end the title, but its rule 12 and the ticket say "with every digit", with no exception.
2. **A take loses its number as the count grows** (the open question in NOTES.md). At 48 bytes, beside `Advice from a Caterpillar`, `Take 9` is `… 9`, but `Take 10` is `Ta…`, and `Take 11` is reported as `unchanged`. At 32 bytes, beside `Tears`, `Take 123456` is `Take 1…`, which a reviewer might quote as take 1. Beside a shortened chapter, such as the ticket's own, no take is shown at all.
3. **`strip` can give wrong audio with exit code 0.** A stream cut in its audio gave 99,846 of 160,000 bytes. Two streams of 20,000 zeros each, joined by `cat`, gave 40,065 bytes.
4. **Audio that's rewritten in place during `weave`** gave a mix of the old and the new, with exit code 0. Replacing it by a rename is safe.
5. **A second ID3 tag makes timed labels early.** With one of 64 KB at 128 kbit/s, the label for `0:01` came before any sound, and was reported as 0.024 s late.
6. **Another program's labels.** A Latin-1 byte stops the command even if it's only in a `StreamUrl`. The title `a\\b` is extracted as `a\b`, and `say 'x'; y='z'` as `say 'x`, without warning.

Smaller things:
- Audio that's cut short during `weave` rightly gives exit code 2, but the message is "it's busy".
- `weave book.mp3 cues -o out 2>> book.mp3` appends the report to the audio.
- A cue list whose lines end in U+2028, and which begins with a comment, gives "0 of 0 cues shown" and exit code 0.
- A chapter title of 1 MB with 10,000 takes needs 7 s if it's digits, and 24 s if it's one letter with accents. No real title is like that.

### Tried, with nothing found

- The 23 given cases, and 6,000 random ones against a separate model. Each was woven and then re-spaced twice, unless its excerpt was rightly refused as empty (1,750 were, at some step). Every stream was stripped, extracted and woven again. They mixed tags, times, ties, excerpts, numbers of up to 20 digits, ellipses, quotes, separators, accents and emoji. Of the report, only the count of cues was compared.
- 634 MB with 200,000 shuffled cues through `weave | respace | strip` (2 s, same checksum), 200,000 cues at one position, and a stream woven inside another.
- The largest and malformed positions, rates and intervals; links, closed standard streams, a growing file, and pipes that stall for 70 s.

## 2027-01-08, second review, at b6a3d87

**No new bug.** The code hasn't changed since the review above, and its bug is still there.

### For the owner to decide

Each follows the rules as they're written, and could hurt:
1. **`Part 1 of 4` keeps the wrong number.** At `--label-bytes 48`, `The Adventure of the Speckled Band, Part 1 of 4` is sent as `The Adventure of the Speckle… 4`, and `Part 2 of 4` is `unchanged`. That's the ticket's rule, but the player never changes, and a reviewer of part 1 would quote "4".
2. **A failed command in a pipeline can cost a good `--out` file.** What it has sent by then is a valid stream, so the next command saves that and exits with 0. With 160,000 bytes of audio, `weave book cues --from 999999 | respace - --interval 4096 -o keep.icy` left just a greeting in keep.icy. `respace damaged.icy --interval 4096 | strip - -o keep.mp3` left 57,344 bytes. The first command does print its error, but a script needs `pipefail` to notice, and the old file is gone by then.
3. **Ctrl-C loses a live recording.** After 5 MB was piped into `weave - cues -o live.icy`, it left no live.icy, which keeps rule 7. It did leave a hidden `.live.icy.….saving~` of 4.7 MB, without a word. Such a file stays until the next save to that name. With `> live.icy`, the stream is written as it arrives.

Smaller things:
- NOTES.md says that with a `--to` beyond the audio, a cue past the audio's end is "after last block". If it's past `--to` as well, it's "outside excerpt": try `2000000 take b` with `--to 1000000` and 160,000 bytes. The program agrees with README.md and the excerpts' ticket, so it's the note that says too much.
- `respace` puts spaces around another program's bare `|`, so a label that fitted can be cut. `StreamTitle='Rock|Pop Part 123';` is 32 bytes, and at `--label-bytes 32` becomes `Rock | Pop… 123`. A bar at the end is dropped: `A |` becomes `A`.
- `cat cues | titleweave weave - /dev/stdin` reads one pipe as both inputs, and gives a stream with no audio and exit code 0.

### Tried, with nothing found

- The report's whole text, which the first review left out: 20,143 runs of `weave` and `respace` against a new model, comparing each stream, 67,876 rows, the lateness in seconds and the summaries, apart from column spacing. Another 1,532 excerpts were rightly refused. They mixed `--chapter`, times, tags and fractional rates, and titles with flags, joined emoji, keycaps, Hangul, Hindi, Thai and accented separators.
- Live input from standard input, a named pipe and a descriptor, to a pipe or a redirected file, in all four commands. Non-blocking pipes and sockets, a report of 1 MB whose reader stalls for 75 s, and named pipes whose other end comes 130 s late.
- Five signals during a save, a limit on file size, eight saves to one name at once, a private file, a dangling link, odd file names, and an input reached as `--out` through `..` or a descriptor.
- Cue lists in UTF-16 or with odd times and spaces, other servers' greetings and labels, and a greeting cut at every byte.
- 6 GB through `weave | respace | extract` (7 s), 20 MB at `--interval 1` (1 s), and a million labels through `respace` (1.4 s).
