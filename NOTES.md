# Notes

## Open questions
None.

## Rules that must always hold
1. Removing the labels gives me my file back, byte for byte and tag and all, however often it was re-spaced. From an excerpt it gives exactly the bytes that I asked for, so adjoining excerpts join up into my file.
2. I never see a label before its cue. A cue's time counts from the end of the leading tag.
3. Every block brings my player up to date, with the chapter and take in force at that point of the whole book. An excerpt leaves aside only the cues at or after its end.
4. A take note never hides, delays or shortens a chapter title.
5. Quotes and separators in my titles come back as I wrote them.
6. A label always fits its block. It's sent whole if it can be, and a shortened title ends on a whole character.
7. Shortening shows a number with every digit or not at all, and the number after a `…` is the title's own.
8. The report accounts for every cue: how late it appears, or why it doesn't. For `respace`, those are the cues before any end that I asked for.
9. A run that fails never leaves me a half-written `--out` file.
10. The same audio gives the same stream and report from a file as from a pipe, however few bytes arrive at once.
11. A pipe gets my stream as promptly by `-o` as by `>`.

## Other rules

### Cue lists
- Cues may be listed in any order, and play in the order of their final positions. At one position, chapters come before takes, and otherwise the later line wins.
- A time that falls between two bytes goes to the later one. A position past 2^56 is refused as too large, even if it's the tag that takes it there.
- Lines end in LF or CR LF. A comment that holds a lone CR, U+2028, U+2029 or any control character but a tab is refused, since it could be hiding cues.
- A title loses the spaces and tabs at its ends. It may hold a tab, but no other control character. An empty title clears the chapter or the take.
- A cue whose line ends in U+2028 or U+2029 has the following lines in its title.
- A chapter clears the take, and shares its label with a take that follows it.

### The leading tag
- Audio has one if its first ten bytes are `ID3`, a version of 2, 3 or 4, a revision other than 255, a flags byte, and four size bytes below 128. Anything else, even audio of under ten bytes, has none, and isn't an error.
- The size bytes hold seven bits each, the most significant first. The tag's length is that size plus 10, and 10 more if the version is 4 and the flags have the bit of value 16.
- If the tag claims more than the audio holds, timed cues are "after last block".
- `weave` checks the cue list before it opens the audio. It sends its greeting at once, but no audio until it has ten bytes or the audio ends.

### Streams
- The first block comes after a whole interval, so a cue at 0 is one interval late. Audio that ends on a whole interval is followed by a block, and is never padded to make one.
- A greeting begins with `ICY 200`, `HTTP/1.0 200` or `HTTP/1.1 200`, and has one `icy-metaint` and no `Transfer-Encoding`. An `icy-br` that isn't one number is no known rate.
- `respace` keeps a greeting's other headers, apart from `Content-Length`. It ends each line with CR LF, so a greeting can outgrow the limit even at the same interval.
- A stream that ends inside its greeting or a block is refused. So is a block that isn't a label, even before an excerpt's start, since it's the only sign that bytes were lost.
- In another program's label, the first bare `|` separates a chapter from a take. A bare `';` is part of the title, unless the label ends there or another field, such as `StreamUrl='`, begins. Those fields are dropped.

### Excerpts
- A chapter or take that a cue at the excerpt's very start replaces isn't carried, so it's "outside excerpt" and not "too close". A take with no chapter before it is carried by itself.
- The audio's end leaves no cue out of an excerpt. A cue that's at or past it, but before any end that I asked for, is in the last block if that's at its very position, and is otherwise "after last block".
- `--from 0` is an excerpt too, so its report has the first line, and it's refused if the audio is empty. `--from 0:00` leaves out the leading tag, and `--to 0:00` is the tag alone.
- `--chapter` is refused if the next chapter cue is at the same position, since the excerpt has no audio.
- Positions and the title are checked before any output. A refusal that depends on the audio or its tag comes after the greeting.
- `respace` waits for the first ten bytes of audio only if `--from` or `--to` is a time. Damage among them is an error even if it's past the end, since it leaves the tag in doubt.

### Files, pipes and the report
- A command refuses to write its result to a file that it reads, whether that's named or redirected. `weave` refuses one device as both its inputs too, even a terminal or /dev/null. Neither check can see a file behind a pipe, and a shell's `>` empties a file before the command starts.
- A file is read as far as it went when it was opened. To follow a recording that's still growing, pipe it in.
- A terminal that's given as `-o` is treated like a pipe. After a failure, either has got what standard output would have, which may be part of the result.
- If the reader of an `-o` pipe goes away, the exit code is 2. For standard output, even as `-o /dev/stdout`, it's 141.
- The report shows a title's tabs and text-direction overrides as `�`, though the stream keeps them.
- A report that can't be written gives exit code 2, though the result is complete by then.
