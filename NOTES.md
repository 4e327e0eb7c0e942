# Notes

## Open questions about the spec
- **What is the baseline?** The spec doesn't say. It's the tree as it was when it was first watched,
  until the user names another folder.
- **Which is "the build folder"?** It's taken to be the maintainer's own, such as target/, and not
  the one where the watcher builds its copy.
- **What is "other work"?** Only what shows as a change to a watched file. Load from elsewhere on
  the machine isn't looked for.
- **What is the minimum number of clean pairs?** It's 12, unless the user chooses another.

## Rules that must always hold
1. My samples are pooled only with those of byte-identical sources, and undoing an edit gets its
   earlier samples back.
2. If a save or a build of mine overlapped either timing of a pair, neither timing counts.
3. I see no verdict before the minimum number of clean pairs.
4. I'm never told "faster" unless most pairs were faster, nor "slower" unless most were slower, and
   noise alone seldom earns either.
5. Further runs go to the benchmark whose answer is least clear.
6. The watcher never writes to my tree, and leaves nothing running behind it.
