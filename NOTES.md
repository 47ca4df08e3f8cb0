# Notes

## Open questions about the spec
None.

## Rules that must always hold
1. I can't unload an overlay while a later one references its labels or nodes, and otherwise I can.
2. When my unload is refused, I'm told exactly which later overlays are in the way.
3. After an unload, the tree is just what loading the remaining overlays, in their original order,
   would give.
4. Every reference in the live tree resolves to a label or a node that exists.
5. No two nodes share a label.
6. A load, an unload or a replace that's refused changes nothing, not even what `show` gives.
7. However many shells are at work, I never see or build on half of an overlay, or on the board
   between a replaced overlay's old text and its new.
8. After a replace, the tree, and what I may unload, are just what loading all the overlays in their
   order, with the new text for the old, would give.
9. My replace is accepted exactly when the new text isn't blank, fits, loads in its place and breaks
   no later overlay. A refusal over later overlays names exactly the broken ones.
10. An overlay that points at a node by its path loads, and the dump shows the path as I wrote it.
11. Apart from a line feed or a tab, `show` never sends me a character that a string can't hold.
12. A blank text never loads or replaces an overlay.
13. The server never starts on a base that has a character which a sent text can't have.

## Other rules
- An overlay belongs to the board, and stays loaded when its shell disconnects. One whose closing `.`
  never arrives isn't loaded.
- A line counts only once its line break has arrived, even if the shell then stops sending.
- An overlay's name has letters, digits and `._+-`, and doesn't start with a dot. Two loaded overlays
  can't share one.
- A property has the value from the latest loaded overlay that sets it. A reference in a value that's
  been replaced still has to resolve and still blocks an unload, since that value can come back.
- A value may refer to a label or a node that's further down in the same overlay, but a fragment's
  target has to exist by that point.
- A path in a value references each node on it, as a fragment's does, but none of their labels. So it
  blocks an unload, and a replace that takes the node away breaks the overlay.
- Repeating a label on the node that already has it is allowed, and references that label.
- Setting a property that an earlier overlay set isn't a reference to that overlay.
- A refused unload names only the overlays that reference this one directly.
- A refusal over a label gives the label and its node, and not the overlay that added it.
- `why` speaks of the present, and not of a past refusal. It spells out five references for each
  overlay, and counts the rest.
- A replace is refused for the first of these: the text's own size, its encoding, its syntax, a
  control character, a blank text, an unknown name, the board's size, not loading in its place, and
  breaking later overlays. A name that no overlay could have is just an unknown one.
- A load of a blank text is refused for that before a full board or a name that's taken, but after a
  name that isn't valid.
- The reason is `remove this control character` when the text would be well formed with a tab in
  place of each one. Any other text keeps its own reason. That goes for the base too.
- A comment that never ends gets `a comment isn't closed`, at its `/*`, unless there's an earlier
  mistake. No comment starts in a string, in a path or just after an `&`.
- If a later overlay would lose both the label and the node in `cam: camera@10 { };`, the reason names
  the label.
- The log has the first line of a refusal. For a replace, that names every broken overlay.
- Shells have no shares, so one may fill the board.
- A dump lists labels, properties and children in the order they were first added, and prints cells
  in hexadecimal.
- A request that the server can't finish, as when memory runs out, gets an error and changes nothing.
  If there isn't even the memory to read a request or to pass on its reply, the connection is closed.
- A base tree that can't be read, or that breaks a rule, stops the server with exit code 2.
- A connection is closed after an hour of silence, or five minutes in the middle of a request.
- A shell may send many commands without waiting, and each reply is sent as soon as it's ready. A
  shell that leaves a large reply unread is dropped after a minute, so it can't count on sending more
  than 16 MiB before it reads.
