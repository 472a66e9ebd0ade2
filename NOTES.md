# Notes

## Open questions
- **Should times skip a tag at the start of the audio?** They don't, as SPEC.md calls the audio opaque. But 500 KB of cover art at 64 kbit/s then puts every timed label about a minute before its words, with no warning.
- **Should a stream record its length or a checksum?** It doesn't, as ICY has none. So `strip` can give wrong audio and exit with 0, if the stream was cut off in its audio, or if bytes were lost or added in a silence of zeros, which pass for empty blocks. Another server's `Content-Length` isn't checked either, so that part of a capture can be read.
- **Should `strip` go on past a label that it can't read?** It stops, which keeps damage from passing as audio. But one Latin-1 title from another program then keeps you from the rest of the audio.
- **Which format?** SPEC.md names none. It describes ICY (SHOUTcast) metadata, so the program writes that. ICY has no escapes, so ours are our own, and another player shows their backslashes. `respace` adds them to other programs' titles too, so `AC\DC` goes out as `AC\\DC`. A `;` that begins a chapter isn't escaped, though it follows the label's opening quote.
- **Should crowded cues queue up?** We assume not. A player shows the *current* chapter and take, so of two chapters between the same two blocks, the later is shown and the earlier is reported as too close.
- **What does a chapter's priority mean?** We take it to mean rule 3, and that a new chapter clears the take. A chapter and a take that follows it share one label, so neither has to wait.
- **Should a stream remember its cues' exact positions?** It doesn't, as ICY has no place for them. So `extract` gives the places where labels appear, and `respace` counts lateness from those.

## Rules that must always hold
1. Removing the labels gives me my audio back, byte for byte, however often it was re-spaced.
2. I never see a label before its cue, and every block brings my player up to date.
3. A take note never hides, delays or shortens a chapter title.
4. Quotes and separators in my titles come back as I wrote them.
5. A label always fits its block, and a shortened title ends on a whole character.
6. The report accounts for every cue: how late it appears, or why it doesn't.
7. A run that fails never leaves me a half-written `--out` file.

## Other rules
- Cues may be listed in any order. At one position, chapters come before takes, and otherwise the later line wins.
- A time that falls between two bytes goes to the later one. Times count from the file's first byte, so a tag or a header counts as audio.
- A cue list's lines end in LF or CR LF. A comment that holds a lone CR, or any control character but a tab, is refused, since it could be hiding cues.
- A title loses the spaces and tabs at its ends. It may hold a tab, but no other control character. An empty title clears the chapter or the take.
- The first block comes after a whole interval, so a cue at 0 is one interval late. Audio that ends on a whole interval is followed by a block. Audio is never padded to make one.
- A stream that's read may end anywhere but inside its greeting or a block.
- A greeting begins with `ICY 200`, `HTTP/1.0 200` or `HTTP/1.1 200`, and has one `icy-metaint` and no `Transfer-Encoding`. `respace` keeps its other headers, apart from `Content-Length`.
- A block that isn't a UTF-8 `StreamTitle` stops every command, even `strip`, since it's the only sign that bytes were lost. Fields after the title, such as `StreamUrl`, are dropped.
- In another program's label, the first bare `|` is taken to separate a chapter from a take. A bare `';` is part of the title, unless the label ends there or another field, such as `StreamUrl='`, begins.
- A command refuses to write its result to a file that it reads, whether that's named or redirected. It can't see a file behind a pipe, and a shell's `>` empties one before the command starts.
- A file is read as far as it went when it was opened. To follow a recording that's still growing, pipe it in.
- Standard output may hold part of the result after a failure.
- The report shows a title's tabs and text-direction overrides as `�`. The stream keeps them.
- A report that can't be written gives exit code 2, though the result is complete by then.
