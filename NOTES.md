# Notes

## Open questions about the spec
- **Should the tree survive a restart?** The spec calls it the running tree and says nothing of
  saving it. For now it's in memory only, so a restart goes back to the base tree.
- **Who may connect?** The spec has no accounts. For now anyone who can reach the port may load and
  unload any overlay.
- **Does setting a property that an earlier overlay also set count as referencing that overlay?** The
  spec names only labels and nodes, so for now it doesn't. The later value wins while it's loaded.

## Rules that must always hold
1. I can't unload an overlay while a later one references its labels or nodes, and otherwise I can.
2. When my unload is refused, I'm told exactly which later overlays are in the way.
3. After an unload, the tree is just what loading the remaining overlays, in their original order,
   would give.
4. Every reference in the live tree resolves to a label that exists.
5. No two nodes share a label.
6. A load or an unload that's refused changes nothing.
7. However many shells are at work, I never see or build on half of an overlay.
