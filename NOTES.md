# Notes

## Open questions
None.

## Rules that must always hold
1. Removing the labels gives me my file back, byte for byte and tag and all, however often it was re-spaced. From an excerpt it gives exactly the bytes that I asked for, so adjoining excerpts join up into my file.
2. I never see a label before its cue, and every block brings my player up to date.
3. A take note never hides, delays or shortens a chapter title.
4. Quotes and separators in my titles come back as I wrote them.
5. A label always fits its block, and a shortened title ends on a whole character.
6. The report accounts for every cue: how late it appears, or why it doesn't. For `respace`, those are the cues before any end that I asked for.
7. A run that fails never leaves me a half-written `--out` file.
8. A timed label never comes before its time, counted from the end of the leading tag.
9. The same audio gives the same stream and report from a file as from a pipe, however few bytes arrive at once.
10. After each of an excerpt's blocks, my player shows the chapter and take in force at that point of the whole book, leaving aside cues at or after the excerpt's end.
11. A label that fits is sent whole.
12. The number that's shown after a `…` is the title's own, with every digit.
13. Shortening never shows some of a number's digits without the rest.
14. A pipe gets my stream as promptly by `-o` as by `>`.

## Other rules
- Cues may be listed in any order, and play in the order of their final positions, with the tag's length added to each time. At one position, chapters come before takes, and otherwise the later line wins.
- A time that falls between two bytes goes to the later one.
- Audio has a leading tag if its first ten bytes are `ID3`, a version of 2, 3 or 4, a revision other than 255, a flags byte, and four size bytes below 128. Anything else, even audio of under ten bytes, has none, and isn't an error.
- The size bytes hold seven bits each, the most significant first. The tag's length is that size plus 10, and 10 more if the version is 4 and the flags have the bit of value 16.
- If the tag claims more than the audio holds, timed cues are "after last block". A position past 2^56 is refused as too large, even if it's the tag that takes it there.
- `weave` checks the cue list before it opens the audio. It sends its greeting at once, but no audio until it has ten bytes or the audio ends.
- A cue list's lines end in LF or CR LF. A comment that holds a lone CR, U+2028, U+2029 or any control character but a tab is refused, since it could be hiding cues.
- A title loses the spaces and tabs at its ends. It may hold a tab, but no other control character. It may hold U+2028 or U+2029, so a cue whose line ends in one has the following lines in its title. An empty title clears the chapter or the take.
- Crowded cues don't queue. Of two chapters between the same two blocks, the later is shown and the earlier is too close.
- A chapter clears the take, and shares its label with a take that follows it.
- A title ends in a number if it ends with an ordinary space and then one or more of the digits 0 to 9. If it doesn't fit, it becomes as many of its first characters as fit, which may be none, then `…`, that space and the whole number. That goes for chapters and takes, and for a title that was shortened earlier.
- The format is ICY, with the escapes in README.md. `respace` adds them to other programs' titles too. A `;` that begins a chapter isn't escaped, though it follows the label's opening quote.
- A stream keeps only where its labels appear, and not its cues' own positions.
- The first block comes after a whole interval, so a cue at 0 is one interval late. Audio that ends on a whole interval is followed by a block. Audio is never padded to make one.
- A stream has no length or checksum, and `Content-Length` isn't checked. One that's read may end anywhere but inside its greeting or a block.
- A greeting begins with `ICY 200`, `HTTP/1.0 200` or `HTTP/1.1 200`, and has one `icy-metaint` and no `Transfer-Encoding`. `respace` keeps its other headers, apart from `Content-Length`. It ends each line with CR LF, so a greeting can outgrow the limit even at the same interval.
- A block that isn't a UTF-8 `StreamTitle` stops every command, even `strip`, since it's the only sign that bytes were lost. That includes a Latin-1 label, and a block before an excerpt's start. Fields after the title, such as `StreamUrl`, are dropped.
- In another program's label, the first bare `|` is taken to separate a chapter from a take. A bare `';` is part of the title, unless the label ends there or another field, such as `StreamUrl='`, begins.
- A command refuses to write its result to a file that it reads, whether that's named or redirected. It can't see a file behind a pipe, and a shell's `>` empties one before the command starts.
- `weave` refuses audio and a cue list that are the same file, pipe or device, even a terminal or /dev/null. It can't see a file behind a pipe there either.
- A file is read as far as it went when it was opened. To follow a recording that's still growing, pipe it in.
- A terminal that's given as `-o` is treated like a pipe. After a failure, either has got what standard output would have, which may be part of the result.
- If the reader of an `-o` pipe goes away, the exit code is 2. For standard output, even as `-o /dev/stdout`, it's 141.
- The report shows a title's tabs and text-direction overrides as `�`. The stream keeps them.
- A report that can't be written gives exit code 2, though the result is complete by then.
- A chapter or take that a cue at an excerpt's very start replaces isn't carried, so it's "outside excerpt" and not "too close". A take with no chapter before it is carried by itself.
- Only an end that I asked for leaves cues out. With no `--to`, or one beyond the audio, a cue that's at or past the audio's end, but before any `--to`, fares as in the whole stream: it's in the last block if that's at its very position, and otherwise "after last block". The same goes for the last chapter.
- `--from 0` is an excerpt too, so its report has the first line, and it's refused if the audio is empty. `--from 0:00` leaves out the leading tag, and `--to 0:00` is the tag alone.
- `--chapter` is refused if the next chapter cue is at the same position, since the excerpt has no audio.
- An excerpt's positions and title are checked before any output. A refusal that depends on the audio or its tag comes after the greeting, which still goes at once.
- `respace` waits for the first ten bytes of audio only if `--from` or `--to` is a time. Damage among them is an error even if it's past the end, since it leaves the tag in doubt. Labels at or after the end never get a row. An `icy-br` that isn't one number is no known rate.
