# Notes

## Open questions about the spec
- **Should the tree survive a restart?** The spec calls it the running tree and says nothing of
  saving it. For now it's in memory only, so a restart goes back to the base tree.
- **Who may connect?** The spec has no accounts. For now anyone who can reach the port may load and
  unload any overlay.
- **Does setting a property that an earlier overlay also set count as referencing that overlay?** The
  spec names only labels and nodes, so for now it doesn't. The later value wins while it's loaded.
- **Is a path in a string, or a numeric phandle, a reference?** Devicetree gives them that meaning in
  places, as in `aliases { serial0 = "/uart"; };`. For now they're plain values, so the overlay that
  added /uart can still be unloaded. The alternative is to list the properties that hold references.
- **Should `why` explain a past refusal?** For now it's about the tree as it is, so it lists nothing
  once the blockers have gone. The alternative is to keep each overlay's last refusal.
- **Should a load that's refused over a label name the overlay that added the label?** For now the
  reply and the log give the label and its node.
- **May an overlay have a line with just a `.`, as in a comment?** For now that line always ends it,
  and the lines after it are run as commands. The alternative is to have `load` give the text's size.
- **Are README.md's limits right, and should each shell have a share?** The spec gives none. For now
  one shell may fill the board, and each shell that leaves a dump unread holds its memory for a minute.

## Rules that must always hold
1. I can't unload an overlay while a later one references its labels or nodes, and otherwise I can.
2. When my unload is refused, I'm told exactly which later overlays are in the way.
3. After an unload, the tree is just what loading the remaining overlays, in their original order,
   would give.
4. Every reference in the live tree resolves to a label that exists.
5. No two nodes share a label.
6. A load or an unload that's refused changes nothing.
7. However many shells are at work, I never see or build on half of an overlay.

## Other rules
- An overlay belongs to the board, and stays loaded when its shell disconnects. One whose closing `.`
  never arrives isn't loaded.
- A line counts only once its line break has arrived, even if the shell then stops sending.
- An overlay's name has letters, digits and `._+-`, and doesn't start with a dot. Two loaded overlays
  can't share one.
- A property has the value from the latest loaded overlay that sets it. A reference in a value that's
  been replaced still has to resolve and still blocks an unload, since that value can come back.
- A value may refer to a label that's further down in the same overlay, but a fragment's target has
  to exist by that point.
- Repeating a label on the node that already has it is allowed, and references that label.
- A refusal names only the overlays that reference this one directly.
- `why` spells out five references for each overlay, and counts the rest.
- A dump lists labels, properties and children in the order they were first added, and prints cells
  in hexadecimal.
- A request that the server can't finish, as when memory runs out, gets an error and changes nothing.
  If there isn't even the memory to read a request or to pass on its reply, the connection is closed.
- A base tree that can't be read, or that breaks a rule, stops the server with exit code 2.
- A connection is closed after an hour of silence, or five minutes in the middle of a request.
- A shell may send many commands without waiting, and each reply is sent as soon as it's ready. A
  shell that leaves a large reply unread is dropped after a minute, so it can't count on sending more
  than 16 MiB before it reads.
