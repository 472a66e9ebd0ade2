# Reviews

## 2027-01-08, at 421d82f

### Bug: a named pipe given as `--out` gets nothing until about 64 KB is ready

```sh
echo '0 chapter One' > cues
mkfifo player
cat player > got &
(head -c 20000 /dev/zero; sleep 4) | titleweave weave - cues -o player &
sleep 2; wc -c < got
```

- **Right answer:** 20067, as with `> player`. NOTES.md says that `weave` "sends its greeting at once", and README.md that audio and streams "are handled as they arrive".
- **What it did:** 0. Not even the greeting came until the input ended. `respace` and `extract` do the same, so `extract - -o PIPE` lists no cues while a recording is live. Nothing is lost in the end.

### For the owner to decide

These gaps are named in README.md or NOTES.md, and could hurt:
1. **Part of a number can follow a `…`.** At `--label-bytes 32`, the chapter `And then… 1984 came` is sent as `And then… 19…`. NOTES.md allows that for digits that don't end the title, but its rule 12 and the ticket say "with every digit", with no exception.
2. **A take loses its number as the count grows** (the open question in NOTES.md). At 48 bytes, beside `Advice from a Caterpillar`, `Take 9` is `… 9`, but `Take 10` is `Ta…`, and `Take 11` is reported as `unchanged`. At 32 bytes, beside `Tears`, `Take 123456` is `Take 1…`, which a reviewer might quote as take 1. Beside a shortened chapter, such as the ticket's own, no take is shown at all.
3. **`strip` can give wrong audio with exit code 0.** A stream cut in its audio gave 99,846 of 160,000 bytes. Two streams of 20,000 zeros each, joined by `cat`, gave 40,065 bytes.
4. **Audio that's rewritten in place during `weave`** gave a mix of the old and the new, with exit code 0. Replacing it by a rename is safe.
5. **A second ID3 tag makes timed labels early.** With one of 64 KB at 128 kbit/s, the label for `0:01` came before any sound, and was reported as 0.024 s late.
6. **Another program's labels.** A Latin-1 byte stops the command even if it's only in a `StreamUrl`. The title `a\\b` is extracted as `a\b`, and `say 'x'; y='z'` as `say 'x`, without warning.

Smaller things:
- Audio that's cut short during `weave` rightly gives exit code 2, but the message is "it's busy".
- `weave book.mp3 cues -o out 2>> book.mp3` appends the report to the audio.
- A cue list whose lines end in U+2028, and which begins with a comment, gives "0 of 0 cues shown" and exit code 0.
- A chapter title of 1 MB with 10,000 takes needs 7 s if it's digits, and 24 s if it's one letter with accents. No real title is like that.

### Tried, with nothing found

- The 23 given cases, and 6,000 random ones against a separate model. Each was woven and then re-spaced twice, unless its excerpt was rightly refused as empty (1,750 were, at some step). Every stream was stripped, extracted and woven again. They mixed tags, times, ties, excerpts, numbers of up to 20 digits, ellipses, quotes, separators, accents and emoji. Of the report, only the count of cues was compared.
- 634 MB with 200,000 shuffled cues through `weave | respace | strip` (2 s, same checksum), 200,000 cues at one position, and a stream woven inside another.
- The largest and malformed positions, rates and intervals; links, closed standard streams, a growing file, and pipes that stall for 70 s.
