# Notes

## Open questions
- **Which format?** SPEC.md names none. It describes ICY (SHOUTcast) metadata, so the program writes that. ICY has no escapes, so ours are our own, and another player shows their backslashes.
- **Should crowded cues queue up?** We assume not. A player shows the *current* chapter and take, so of two chapters between the same two blocks, the later is shown and the earlier is reported as too close.
- **What does a chapter's priority mean?** We take it to mean rule 3, and that a new chapter clears the take. A chapter and a take that follows it share one label, so neither has to wait.
- **Should a stream remember its cues' exact positions?** It doesn't, as ICY has no place for them. So `extract` gives the places where labels appear, and `respace` counts lateness from those.

## Rules that must always hold
1. Removing the labels gives me my audio back, byte for byte, however often it was re-spaced.
2. I never see a label before its cue, and every block brings my player up to date.
3. A take note never hides, delays or shortens a chapter title.
4. Quotes and separators in my titles come back as I wrote them.
5. A label always fits its block, and a shortened title ends on a whole character.
6. The report accounts for every cue: how late it appears, or why it doesn't.
7. A run that fails leaves my files as they were.

## Other rules
