# Live Board Tree Server

A TCP server that holds one board's running tree while engineers load, replace and unload overlays
from several shells. An overlay can be unloaded only when no later overlay references its labels or
nodes.

## Running it

    stet build
    tmp/main --listen 127.0.0.1:9000 --base examples/board.dts

Without `--base`, the tree starts as an empty root. It's kept in memory, and there's no sign-in, so
listen only where you trust everyone who can connect. Each load, replace, unload and refusal is
logged to standard error.

Any program that sends lines over TCP is a client. In bash:

    board() {
      local replies status=0
      replies=$(mktemp) || return
      ( exec 3<>/dev/tcp/127.0.0.1/9000 && { cat; echo quit; } >&3 | cat <&3 ) >|"$replies" || status=$?
      { rm -f "$replies"; cat; } <"$replies" && return $status
    }

    { echo load sensor; cat examples/sensor.dtso; printf '\n.\n'; } | board
    board <<'END'
    load alarm
    / { alarm { source = <&temp>; }; };
    .
    unload sensor
    why sensor
    END

The second call prints a reply for each command, and one for `quit`:

    ok
    .
    refused: it's referenced by alarm
    .
    ok
    alarm references label temp
    alarm references node /soc/i2c@2000/sensor@48
    .
    ok
    .

`board` takes all the replies into a temporary file before it prints any, so a pager can pause for as
long as it likes.

**If you write your own client, read each reply as it arrives, and within a minute.** The server drops
a client that reads nothing of a large reply for a minute, and the rest is lost. It only sees progress
in steps of up to about 360 KB, so read at least that much a minute. A smaller reply that's left unread
can be cut off too, some minutes after a `quit`.

## Commands

| Command | What it does |
|-|-|
| `load NAME` | Loads the overlay on the lines that follow, up to a line with just a `.` |
| `replace NAME` | Takes text as `load` does, and swaps it for that overlay's text in one step |
| `unload NAME` | Unloads it, or names the later overlays that reference it |
| `why NAME` | Lists the references that now stand in the way of unloading it, if any |
| `show NAME` | Prints its lines as they were sent, each ended by a plain line feed |
| `list` | Lists the loaded overlays, oldest first |
| `dump`, `dump /a/path`, `dump &{/a/path}`, `dump &label` | Prints the tree or a subtree as source |
| `quit` | Closes the connection |

A reply starts with `ok`, `refused: REASON` or `error: REASON`, and ends with a line with just a `.`.
Any other command gets an error and closes the connection, so that the text after a mistyped `load`
isn't run as commands.

**A line with just a `.` always ends an overlay's text, even inside a comment.** The lines after it
are run as commands.

`load` and `replace` refuse a blank text, which has no lines or nothing but spaces, tabs and line
endings, with `refused: the overlay has no text`. That's what a mistyped file name would send. To empty
an overlay on purpose, replace it with a comment or with `/ { };`. The base may be empty.

## Overlays

Overlays and the base tree are written in a subset of devicetree source, as in examples/.
- Each fragment starts at `/`, `&label` or `&{/a/path}`, and holds properties and nodes. A node that
  isn't there yet is added. Any node may be given labels, as in `temp: sensor@48 { };`.
- A property is a flag, or has a list of `"strings"`, `<32-bit cells and &labels>`, `[hex bytes]`
  and `&labels`.
- A value may have `&{/a/path}` wherever it may have a `&label`, as in
  `interrupt-parent = <&{/soc/gpio@1000}>;`, and `&{/}` is the root. The node has to exist, though the
  same text may add it further down. A dump prints the path as it was written.
- Comments, `/dts-v1/;` and `/plugin/;` are allowed. Deletions, includes, macros, expressions,
  `/bits/` and `__overlay__` nodes are refused.
- A string can't hold a control character, a line separator or a mark that changes the direction of
  text. Those are refused in comments and between words too, apart from tabs and line endings (LF or
  CR LF), so that `show` can't send one to a terminal and a lone CR can't hide a node in a comment.
  One in the base stops the server with exit code 2.

An overlay *references* each label that it names and the node which has that label, each node on a
path that it gives, for a fragment or in a value, and each existing node that it opens with
`name { };`.

**A path in a string isn't a reference,** and nor is a numeric phandle. So `serial0 = "/uart";` doesn't
keep the overlay that added /uart from being unloaded. Write `serial0 = &{/uart};` or
`serial0 = &uart;` for that.

An overlay or the base may have 1 MiB of text. Up to 1,000 overlays, with 4 MiB in all, may be
loaded. Nodes go 32 deep, and names have up to 128 characters. Each change copies or rebuilds the
tree, which takes about 0.2 s for 70,000 nodes. At the limits, a tree of 1,280,000 nodes took up to
2.6 s for a command, and about 1.5 GB. A dump can be 95 MB. A replace takes up to about three times as
long as an unload, however many overlays it would break.

## Replacing an overlay

A replaced overlay keeps its place, so its new text sees only the base and earlier overlays, and later
overlays' values still win. A label may move to another node, and later overlays follow it. References
are worked out afresh, and the limits count the new text instead of the old.

**The last accepted replace wins, whole.** If you and a colleague each `show` an overlay, edit it and
replace it, you both get `ok`, and the first edit is lost without a warning. So keep each person's
changes in a separate overlay.

A replace is refused if it would break a later overlay. Those are tried in order, each without the
broken ones before it. One is broken if it could no longer load, or if at some `name { };` or `label:`
it would now add a node or a label where it used to find another's. The reply names them all:

    refused: it would break isp, tune
    isp: there is no node /soc/i2c@2000/camera@1a/port
    tune: there is no node &link
    .

## What's proved and what's tested

The proofs start once a command and its text have been parsed. To judge them, read the claims and
the terms that they're stated in:

| In src/ | What it says |
|-|-|
| history.stet | what an overlay adds and references, when it can't load, and when a replace breaks it |
| board_terms.stet | which loads and replaces are accepted, and what tree the loaded overlays stand for |
| owner_terms.stet | which reply each change gets, and what that reply means |
| tree_terms.stet | what it means for a tree to hold just what its overlays call for |

The claims are in owner.stet, board.stet, tree.stet and overlay.stet. overlay.stet also defines a text
that's safe to show, and value.stet what a value refers to.

Any request can still run out of memory or stack. It then gets an error in place of the answer that's
promised here, and changes nothing.

Proved:
- After every load, replace and unload, the live tree is exactly what applying the loaded overlays to
  the base, in their order, would give. It has all the nodes and labels that they and the base add,
  and no others, and each property has the latest value that was set. Which overlays may be unloaded
  is also the same as if they had been loaded afresh.
- Every reference in the live tree is to a label or a node that exists, and every label is on a node
  that exists. No two nodes share a label, and no two loaded overlays share a name.
- No loaded overlay has a blank text. A load or a replace with one gets `the overlay has no text`.
- A load is accepted just when its text isn't blank, there's room, its name is free, every label and
  path that it points at exists, none of its labels is on another node, and no node would be too deep.
- Unloading a loaded overlay is refused just when a later one references its labels or nodes. The
  reply names just those overlays, once each and oldest first.
- After an accepted unload, the remaining overlays still load, and each changes the same nodes as
  before.
- A replace is accepted just when its name is loaded, and the new text isn't blank, fits, loads in its
  place and breaks no later overlay. It changes that overlay's text, and no other's, and keeps their
  order.
- If all that's wrong with a replace is that it breaks later overlays, the reply's first line names
  just those, oldest first. Replacing an overlay by its own text is never refused.
- A load, a replace or an unload that's answered with `ok` has been made, and the base is still the
  same. A request that's refused, gets an error or only looks changes nothing. If your connection
  drops before the reply arrives, the change may or may not have been made.
- Working out a load, a replace or an unload can't panic.
- No text that the parser accepts, for the base or for an overlay, has a control character but tabs
  and line feeds.

Only tested:
- Parsing commands and overlays, reading the base, and the limits on an overlay's name and text.
- That only CR LF becomes LF on the way to the parser, the reason that's given for a control
  character, and that `show` sends just the text that the parser kept.
- The text of `dump`, `list`, `show` and `why`, including the order of a dump, and the reasons that are
  given for a refused load or replace, or for each broken overlay. The lookups behind `dump` and `why`
  are proved, but not how they're written out. Whole replies are compared with a plain model's over
  random sessions (src/model.tests).
- That requests are taken one at a time, and each reply goes to the shell that asked. Several shells
  that work at once are checked against the same model (src/scenes/races.tests).
- That a shell which sends many commands at once gets each reply when it's ready.
- The log, timeouts and shutdown.
- That `board`, as it's given above, takes in every reply while its reader pauses
  (test/board_function.py). slow/board_function.sh pauses for up to eight minutes.
- The largest inputs and running out of memory, on the built server (test/largest.py).
  slow/largest.sh adds trees with many more nodes, and times a replace against an unload.
  src/owner.tests stops a request with a panic.

## The code

| In src/ | |
|-|-|
| main.stet, talk.stet, protocol.stet | start the server, and read requests from each connection |
| intake.stet | the way from a file or a connection to a parsed overlay |
| owner.stet | the one task that holds the board and answers requests in order |
| board.stet | the loaded overlays, and the rules for loading, replacing and unloading |
| tree.stet, dump.stet | the tree, how an overlay is applied to it, and how it's printed |
| tree_reapply.stet | how a replace tries each later overlay, and takes a broken one out again |
| overlay.stet, value.stet, target.stet, names.stet, comments.stet | the source language |
| history.stet | what overlays mean, for the proofs; none of it runs |
| `*_terms.stet` | the other terms that claims and contracts use; none of it runs |
| `*_lemmas.stet` | steps of the proofs, which promise nothing by themselves |
