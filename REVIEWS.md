# Reviews

## 2027-01-07, of 62db622
**No bug found.** All of this was tried on the built server:
- 30,000 random loads, replaces and unloads against a model written for this review, with labels and
  paths in values. Every reply, dump and `why` agreed, each request had its log line, and dumps read
  back as a base unchanged.
- About 70 odd texts: cut-off comments, strings and paths, numbers at the edge of 32 bits, control
  characters in each position, and lines that look like HTTP or like the closing `.`. Also the limits
  on size, depth and names, with LF and CR LF.
- A base that's empty, cut short, too large, not UTF-8, a link or a pipe.
- Eight shells racing replaces and one overlay's name, 16 shells on a tree of 420,000 nodes, 90,000
  commands sent at once, shells that hang up midway or read slowly, and a shutdown while busy.
- Full boards of 13 dense shapes, and replaces that break up to 998 overlays. The slowest command
  took 3.4 s. The largest tree had 1,310,000 nodes, and the largest dump 94 MB, where README.md said 60.

### For the owner to decide
The program does what it was asked to in each of these, but they could hurt a user.
1. **A mistyped file name wipes an overlay.** With README.md's `board` function,
   `{ echo replace alarm; cat typo.dtso; printf '\n.\n'; } | board` gets `ok` if nothing later needs
   `alarm`. Its nodes are gone, and so is the text that `show` gave, which may be a colleague's only
   copy. An earlier ticket asks that a replace by no lines be accepted.
2. **A lone CR doesn't end a `//` comment in the base, which isn't checked for control characters.**
   The example board with CR line endings and a `//` comment on its first line starts the server with
   an empty tree, and no warning.
3. **A change can be made without its shell being told.** A load whose shell closed the connection
   right after the `.` was still made. After a lost reply, only `list` and `show` tell what happened.

These gaps were settled earlier, and are still as README.md and NOTES.md describe them:
- A line with just a `.` in a comment ends the text. Loading the lines `/*`, `.`, `unload a` and `*/`
  was refused, and then unloaded `a`.
- `serial0 = "/uart";` didn't stop the overlay that added /uart from being unloaded.
- Shells have no shares. Ten unread dumps of the largest tree took the server from 1.0 GB to 1.6 GB.

## 2027-01-07, second review, of 5e4d67a
**No bug found.** This one looked where the first didn't, on the built server:
- 300,000 slightly damaged texts against a parser written for this review. It agreed on which ones
  load, and on the dump and `show` of the 32,000 that did. Also Unicode's whole range in a comment and
  in a string, requests sent a byte at a time, and a CR LF split between packets at the size limit.
- A long life: 480,000 requests, many of them refused, over 10,000 connections. Memory stayed at 3 MB
  and no file was left open. One shell also filled the board with dense texts, and replaced and dumped
  them over and over, without reaching its own memory limit.
- Replaces that take out a broken overlay of 1 MiB, with all its nodes under one parent or all its
  labels on one node. None took 0.4 s.
- Timeouts by the real clock: pauses on both sides of five minutes in a text, idle shells, and replies
  left unread. The hour of silence wasn't waited out.
- Small and large requests while another shell kept the board busy, more shells than the server has
  files for, a server that's paused and resumed, and a second server on the same port.
- The log, with escapes, quotes and bad UTF-8 in names, lines that name 999 overlays, and a reader that
  stalls or goes away, or a full disk. Also `(base)` as a name in each command.
- The release build, with 60,000 more damaged texts, the long life and `test/largest.py --all-nodes`.

### For the owner to decide
None of these breaks a rule, but they could hurt a user. The first review's list still stands.
1. **A replace can undo a colleague's edit without a word.** Two shells ran `show t`, and got
   `/{x=<1>;y=<1>;};`. One replaced it with `x=<2>`, and then the other with `y=<2>`. Both got `ok`,
   and `x` was 1 again.
2. **A large dump is cut off in a pager.** With README.md's `board` function, a 7.4 MB dump piped to a
   reader that waited 100 s gave only 0.9 MB, and `Connection reset by peer`. NOTES.md has this limit
   of a minute, but README.md says that the server holds a dump "until it's read".
3. **The log can miss requests.** While nothing read standard error, 14,515 of 20,000 refusals weren't
   logged. The server library then wrote one line with that count. README.md says that each is logged.
