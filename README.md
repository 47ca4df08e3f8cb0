# Live Board Tree Server

A TCP server that holds one board's running tree while engineers load and unload overlays from
several shells. An overlay can be unloaded only when no later overlay references its labels or nodes.

## Running it

    stet build
    tmp/main --listen 127.0.0.1:9000 --base examples/board.dts

Without `--base`, the tree starts as an empty root. It's kept in memory, and there's no sign-in, so
listen only where you trust everyone who can connect. Each load, unload and refusal is logged to
standard error.

Any program that sends lines over TCP is a client. In bash:

    board() { ( exec 3<>/dev/tcp/127.0.0.1/9000; { cat; echo quit; } >&3; cat <&3 ) }

    { echo load sensor; cat examples/sensor.dtso; echo .; } | board
    board <<'END'
    load alarm
    / { alarm { source = <&temp>; }; };
    .
    unload sensor
    why sensor
    END

The second call prints a reply for each command, and one for `quit`:

    ok
    .
    refused: it's referenced by alarm
    .
    ok
    alarm references label temp
    alarm references node /soc/i2c@2000/sensor@48
    .
    ok
    .

## Commands

| Command | What it does |
|-|-|
| `load NAME` | Loads the overlay on the lines that follow, up to a line with just a `.` |
| `unload NAME` | Unloads it, or names the later overlays that reference it |
| `why NAME` | Lists the references that now stand in the way of unloading it, if any |
| `list` | Lists the loaded overlays, oldest first |
| `dump`, `dump /a/path`, `dump &label` | Prints the tree or a subtree as source |
| `quit` | Closes the connection |

A reply starts with `ok`, `refused: REASON` or `error: REASON`, and ends with a line with just a `.`.
Any other command gets an error and closes the connection, so that the text after a mistyped `load`
isn't run as commands.

## Overlays

Overlays and the base tree are written in a subset of devicetree source, as in examples/.
- Each fragment starts at `/`, `&label` or `&{/a/path}`, and holds properties and nodes. A node that
  isn't there yet is added. Any node may be given labels, as in `temp: sensor@48 { };`.
- A property is a flag, or has a list of `"strings"`, `<32-bit cells and &labels>`, `[hex bytes]`
  and `&labels`.
- Comments, `/dts-v1/;` and `/plugin/;` are allowed. Deletions, includes, macros, expressions,
  `/bits/`, paths as values and `__overlay__` nodes are refused.

An overlay *references* each label that it names and the node which has that label, each node on a
path that it gives, and each existing node that it opens with `name { };`.

An overlay or the base may have 1 MiB of text. Up to 1,000 overlays, with 4 MiB in all, may be
loaded. Nodes go 32 deep, and names have up to 128 characters. Each change copies or rebuilds the
tree, which takes about 0.2 s for 70,000 nodes. At the limits, a tree of 680,000 nodes took up to a
second for a command, and about 800 MB.

## What's proved and what's tested

Proved:
- After every load and unload, the live tree is exactly what applying the loaded overlays to the
  base, in the order they were loaded, would give.
- Every reference in the live tree is to a label that exists, and every label is on a node that
  exists. No two nodes share a label.
- A refused load or unload changes nothing.
- Unloading a loaded overlay is refused just when a later one is recorded as referencing its labels
  or nodes, and the refusal holds just those overlays' names. Recording what an overlay adds and
  references is only tested.

Checked on every unload: that the remaining overlays still load. If they didn't, the client would get
an error and the tree would stay as it was.

Only tested:
- What applying an overlay does, which loads are accepted, and which references are recorded. These
  are compared with a plain model over random sessions (src/model.tests).
- Parsing, dumps, the wording of replies, `why`, the log, the limits, and shells that act at once.
- The largest inputs, on the built server (test/largest.py). slow/largest.sh adds the trees with the
  most nodes, and running out of memory.

## The code

| In src/ | |
|-|-|
| main.stet, talk.stet, protocol.stet | start the server, and read requests from each connection |
| owner.stet | the one task that holds the board and answers requests in order |
| board.stet | the loaded overlays, and the rules for loading and unloading |
| tree.stet, dump.stet | the tree, how an overlay is applied to it, and how it's printed |
| overlay.stet, value.stet, names.stet | the source language |
