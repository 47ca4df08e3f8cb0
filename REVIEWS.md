# Reviews

## 2027-01-07, of 62db622
**No bug found.** All of this was tried on the built server:
- 30,000 random loads, replaces and unloads against a model written for this review, with labels and
  paths in values. Every reply, dump and `why` agreed, each request had its log line, and dumps read
  back as a base unchanged.
- About 70 odd texts: cut-off comments, strings and paths, numbers at the edge of 32 bits, control
  characters in each position, and lines that look like HTTP or like the closing `.`. Also the limits
  on size, depth and names, with LF and CR LF.
- A base that's empty, cut short, too large, not UTF-8, a link or a pipe.
- Eight shells racing replaces and one overlay's name, 16 shells on a tree of 420,000 nodes, 90,000
  commands sent at once, shells that hang up midway or read slowly, and a shutdown while busy.
- Full boards of 13 dense shapes, and replaces that break up to 998 overlays. The slowest command
  took 3.4 s. The largest tree had 1,310,000 nodes, and the largest dump 94 MB, where README.md said 60.

### For the owner to decide
The program does what it was asked to in each of these, but they could hurt a user.
1. **A mistyped file name wipes an overlay.** With README.md's `board` function,
   `{ echo replace alarm; cat typo.dtso; printf '\n.\n'; } | board` gets `ok` if nothing later needs
   `alarm`. Its nodes are gone, and so is the text that `show` gave, which may be a colleague's only
   copy. An earlier ticket asks that a replace by no lines be accepted.
2. **A lone CR doesn't end a `//` comment in the base, which isn't checked for control characters.**
   The example board with CR line endings and a `//` comment on its first line starts the server with
   an empty tree, and no warning.
3. **A change can be made without its shell being told.** A load whose shell closed the connection
   right after the `.` was still made. After a lost reply, only `list` and `show` tell what happened.

These gaps were settled earlier, and are still as README.md and NOTES.md describe them:
- A line with just a `.` in a comment ends the text. Loading the lines `/*`, `.`, `unload a` and `*/`
  was refused, and then unloaded `a`.
- `serial0 = "/uart";` didn't stop the overlay that added /uart from being unloaded.
- Shells have no shares. Ten unread dumps of the largest tree took the server from 1.0 GB to 1.6 GB.
