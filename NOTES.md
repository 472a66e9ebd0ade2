# Notes

## Open questions
- **Should a stream record its length or a checksum?** It doesn't, as ICY has none. So `strip` can give wrong audio and exit with 0, if the stream was cut off in its audio, or if bytes were lost or added in a silence of zeros, which pass for empty blocks. Another server's `Content-Length` isn't checked either, so that part of a capture can be read.
- **Should `strip` go on past a label that it can't read?** It stops, which keeps damage from passing as audio. But one Latin-1 title from another program then keeps you from the rest of the audio.
- **Which format?** SPEC.md names none. It describes ICY (SHOUTcast) metadata, so the program writes that. ICY has no escapes, so ours are our own, and another player shows their backslashes. `respace` adds them to other programs' titles too, so `AC\DC` goes out as `AC\\DC`. A `;` that begins a chapter isn't escaped, though it follows the label's opening quote.
- **Should crowded cues queue up?** We assume not. A player shows the *current* chapter and take, so of two chapters between the same two blocks, the later is shown and the earlier is reported as too close.
- **What does a chapter's priority mean?** We take it to mean rule 3, and that a new chapter clears the take. A chapter and a take that follows it share one label, so neither has to wait.
- **Should a stream remember its cues' exact positions?** It doesn't, as ICY has no place for them. So `extract` gives the places where labels appear, and `respace` counts lateness from those.

## Rules that must always hold
1. Removing the labels gives me my file back, byte for byte and tag and all, however often it was re-spaced.
2. I never see a label before its cue, and every block brings my player up to date.
3. A take note never hides, delays or shortens a chapter title.
4. Quotes and separators in my titles come back as I wrote them.
5. A label always fits its block, and a shortened title ends on a whole character.
6. The report accounts for every cue: how late it appears, or why it doesn't.
7. A run that fails never leaves me a half-written `--out` file.
8. A timed label never comes before its time, counted from the end of the leading tag.
9. The same audio gives the same stream and report from a file as from a pipe, however few bytes arrive at once.

## Other rules
- Cues may be listed in any order, and play in the order of their final positions, with the tag's length added to each time. At one position, chapters come before takes, and otherwise the later line wins.
- A time that falls between two bytes goes to the later one.
- Audio has a leading tag if its first ten bytes are `ID3`, a version of 2, 3 or 4, a revision other than 255, a flags byte, and four size bytes below 128. Anything else, even audio of under ten bytes, has none, and isn't an error.
- The size bytes hold seven bits each, the most significant first. The tag's length is that size plus 10, and 10 more if the version is 4 and the flags have the bit of value 16.
- If the tag claims more than the audio holds, timed cues are "after last block". A position past 2^56 is refused as too large, even if it's the tag that takes it there.
- `weave` checks the cue list before it opens the audio. It sends its greeting at once, but no audio until it has ten bytes or the audio ends.
- A cue list's lines end in LF or CR LF. A comment that holds a lone CR, or any control character but a tab, is refused, since it could be hiding cues.
- A title loses the spaces and tabs at its ends. It may hold a tab, but no other control character. An empty title clears the chapter or the take.
- The first block comes after a whole interval, so a cue at 0 is one interval late. Audio that ends on a whole interval is followed by a block. Audio is never padded to make one.
- A stream that's read may end anywhere but inside its greeting or a block.
- A greeting begins with `ICY 200`, `HTTP/1.0 200` or `HTTP/1.1 200`, and has one `icy-metaint` and no `Transfer-Encoding`. `respace` keeps its other headers, apart from `Content-Length`.
- A block that isn't a UTF-8 `StreamTitle` stops every command, even `strip`, since it's the only sign that bytes were lost. Fields after the title, such as `StreamUrl`, are dropped.
- In another program's label, the first bare `|` is taken to separate a chapter from a take. A bare `';` is part of the title, unless the label ends there or another field, such as `StreamUrl='`, begins.
- A command refuses to write its result to a file that it reads, whether that's named or redirected. It can't see a file behind a pipe, and a shell's `>` empties one before the command starts.
- A file is read as far as it went when it was opened. To follow a recording that's still growing, pipe it in.
- Standard output may hold part of the result after a failure.
- The report shows a title's tabs and text-direction overrides as `�`. The stream keeps them.
- A report that can't be written gives exit code 2, though the result is complete by then.
