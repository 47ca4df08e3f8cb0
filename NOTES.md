# Notes

## Open questions about the spec
None.

## Rules that must always hold
1. I can unload an overlay just when no later one references its labels or nodes. A refusal names
   exactly the later overlays that reference it directly.
2. After an unload or a replace, the tree, and what I may unload, are just what loading the overlays
   that are left, with their present texts and in their original order, would give.
3. Every reference in the live tree resolves to a label or a node that exists.
4. No two nodes share a label.
5. A load, an unload or a replace that's refused changes nothing, not even what `show` gives.
6. However many shells are at work, I never see or build on half of an overlay, or on the board
   between a replaced overlay's old text and its new.
7. A blank text never loads or replaces an overlay. Any other replace of a loaded overlay is accepted
   exactly when the new text fits, loads in its place and breaks no later overlay. A refusal over
   later overlays names exactly the broken ones.
8. An overlay that points at a node by its path loads, and the dump shows the path as I wrote it.
9. Apart from tabs and line endings, no overlay and no base is accepted with a character that a string
   can't hold, so `show` never sends me one.

## Other rules
### Overlays
- An overlay belongs to the board, and stays loaded when its shell disconnects.
- Shells have no shares, so one may fill the board.
- A value may refer to a label that's further down in the same overlay, but a fragment's target has
  to exist by that point.
- A reference in a value that a later value hides still has to resolve and still blocks an unload,
  since the hidden value can come back.
- Repeating a label on the node that already has it is allowed, and references that label.

### Refusals
- A load or a replace is refused for the first of these: the text's own size, a name that isn't valid
  (load), its encoding, its syntax, a control character, a blank text, an unknown name (replace), a
  full board, a name that's taken (load), not loading in its place, and breaking later overlays
  (replace). To a replace, a name that no overlay could have is just an unknown one.
- A control character, in the base or in an overlay, gets `remove this control character` only if the
  text would be well formed with a tab in place of each one.
- A comment that never ends gets `a comment isn't closed`, at its `/*`, unless there's an earlier
  mistake. No comment starts in a string, in a path or just after an `&`.
- A refusal over a label that's taken gives the label and its node, and not the overlay that added it.
- If a later overlay would lose both the label and the node in `cam: camera@10 { };`, the reason names
  the label.
- The log has only the first line of a refusal.

### Replies
- `why` spells out five references for each overlay, and counts the rest.
- A dump lists labels, properties and children in the order they were first added, and prints cells
  in hexadecimal.

### The server and its connections
- A base tree that can't be read, or that breaks a rule, stops the server with exit code 2.
- A line counts only once its line break has arrived, even if the shell then stops sending. So a text
  whose closing `.` line never arrives isn't loaded.
- A connection is closed after an hour of silence, or five minutes in the middle of a request. It's
  also closed if there isn't the memory to read a request or to pass on its reply.
- A shell may send many commands without waiting, and each reply is sent as soon as it's ready. It
  can't count on sending more than 16 MiB while it leaves a large reply unread.
