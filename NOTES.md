# Notes

## Open questions about the spec
- **How is a recording named?** The spec doesn't say. Here it's a whole number that the editor
  chooses, which keeps every entry of a page the same size.
- **Does "killed" include a power cut?** It's taken to, and a failing disk as well.

## Rules that must always hold
1. Any position plays exactly the recording and sample that my edits put there, even on the first
   or last sample of a clip.
2. An edit changes only what I asked for. Everything before it stays, and everything after it slides.
3. An edit that was acknowledged is never lost, and one that was interrupted is wholly there or
   wholly absent.
4. Every total in the tree is the number of samples beneath it.
5. An edit touches only a few pages for each level of the tree, however much it cuts.
6. No page is used twice or lost, so the space that a cut frees is used again.
7. A damaged file is reported, and is never played as if it were sound.
