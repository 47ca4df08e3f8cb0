# Live Board Tree Server

This TCP server lets engineers who are bringing up a board experiment with its hardware description
from several shells at once.

The description is a *tree* of named nodes, such as a bus and the sensors on it. Each node has
properties, and may have *labels* by which other parts of the tree refer to it. The server starts from
a *base* tree. An *overlay* is a named piece of text that adds nodes and labels to the tree and sets
properties in it. You load an overlay to try it, replace its text to change it, and unload it to take
its changes out again. The server refuses an unload while a later overlay references that overlay's
labels or nodes, so that no reference is ever left pointing at nothing.

## Running it

The server runs until you stop it with Ctrl-C, so it needs a terminal of its own. Build and start it
from the top of the project:

    stet build
    tmp/main --listen 127.0.0.1:9000 --base examples/board.dts

It's ready when it prints `listening on 127.0.0.1:9000`. Without `--base`, the tree starts as an empty
root. **The tree is kept only in memory,** so the overlays are gone when the server stops. **There's no
sign-in,** so listen only where you trust everyone who can connect.

In a second terminal, also at the top of the project, paste this function into bash. It sends its input
to the server and prints the replies. It collects them in a temporary file first, so a pager can pause
for as long as it likes.

    board() {
      local replies status=0
      replies=$(mktemp) || return
      ( exec 3<>/dev/tcp/127.0.0.1/9000 && { cat; echo quit; } >&3 | cat <&3 ) >|"$replies" || status=$?
      { rm -f "$replies"; cat; } <"$replies" && return $status
    }

Now load the example overlay, which adds a sensor with the label `temp`. Then load an alarm that refers
to that label, and try to unload the sensor:

    { echo load sensor; cat examples/sensor.dtso; printf '\n.\n'; } | board
    board <<'END'
    load alarm
    / { alarm { source = <&temp>; }; };
    .
    unload sensor
    why sensor
    END

Each command gets a reply that ends with a dot, and so does the `quit` that `board` adds to each call:

    ok
    .
    ok
    .
    ok
    .
    refused: it's referenced by alarm
    .
    ok
    alarm references label temp
    alarm references node /soc/i2c@2000/sensor@48
    .
    ok
    .

Once you've sent `unload alarm`, the server accepts `unload sensor`, and the tree is the base again.

The server logs each load, replace, unload and refusal to standard error. While nothing reads standard
error, the log drops lines and gives only their count.

## Commands

| Command | What it does |
|-|-|
| `load NAME` | Loads the overlay on the lines that follow, up to a line with just a `.` |
| `replace NAME` | Takes text as `load` does, and swaps it for that overlay's text in one step |
| `unload NAME` | Unloads the overlay, or names the later overlays that reference it |
| `why NAME` | Lists the references that now stand in the way of unloading the overlay, if any |
| `show NAME` | Prints the overlay's lines as they were sent, each ended by a plain line feed |
| `list` | Lists the loaded overlays, oldest first |
| `dump`, `dump /a/path`, `dump &{/a/path}`, `dump &label` | Prints the tree or a subtree as source |
| `quit` | Closes the connection |

An overlay's name may have letters, digits and `._+-`, but can't start with a dot. Two loaded overlays
can't share a name.

A reply starts with `ok`, `refused: REASON` or `error: REASON`, and ends with a line with just a `.`.
Any other command gets an error and closes the connection, so that the text after a mistyped `load`
isn't run as commands. If your connection drops before a reply arrives, the change may or may not have
been made, and `list` and `show` will tell you which.

**A line with just a `.` always ends an overlay's text, even inside a comment.** The lines after it
are run as commands.

`load` and `replace` refuse a blank text, which has no lines or nothing but spaces, tabs and line
endings, with `refused: the overlay has no text`. That's what a mistyped file name would send. To empty
an overlay on purpose, replace it with a comment or with `/ { };`. The base may be empty.

## Writing an overlay

Overlays and the base tree are written in a subset of devicetree source, as in examples/.
- Each fragment starts at `/`, `&label` or `&{/a/path}`, and holds properties and nodes. A node that
  isn't there yet is added. Any node may be given labels, as in `temp: sensor@48 { };`.
- A property is a flag, or has a list of `"strings"`, `<32-bit cells and &labels>`, `[hex bytes]`
  and `&labels`. If several loaded overlays set it, the latest one's value wins.
- A value may have `&{/a/path}` wherever it may have a `&label`, as in
  `interrupt-parent = <&{/soc/gpio@1000}>;`, and `&{/}` is the root. The node has to exist, though the
  same text may add it further down. A dump prints the path as it was written.
- Comments, `/dts-v1/;` and `/plugin/;` are allowed. Deletions, includes, macros, expressions,
  `/bits/` and `__overlay__` nodes are refused.
- A string can't hold a control character, a line separator or a mark that changes the direction of
  text. Those are refused in comments and between words too, apart from tabs and line endings (LF or
  CR LF), so that `show` can't send one to a terminal and a lone CR can't hide a node in a comment.
  One in the base stops the server with exit code 2.

An overlay *references* each label that it names and the node which has that label, each node on a
path that it gives, for a fragment or in a value, and each existing node that it opens with
`name { };`. Nothing else is a reference. So an overlay doesn't reference the labels of the nodes on a
path, or an earlier overlay that set the same property.

**A path in a string isn't a reference,** and nor is a numeric phandle. So `serial0 = "/uart";` doesn't
keep the overlay that added /uart from being unloaded. Write `serial0 = &{/uart};` or
`serial0 = &uart;` for that.

## Replacing an overlay

A replaced overlay keeps its place, so its new text sees only the base and earlier overlays, and later
overlays' values still win. A label may move to another node, and later overlays follow it. References
are worked out afresh, and the limits count the new text instead of the old.

**The last accepted replace wins, whole.** If you and a colleague each `show` an overlay, edit it and
replace it, you both get `ok`, and the first edit is lost without a warning. So keep each person's
changes in a separate overlay.

A replace is refused if it would break a later overlay. Those are tried in order, each without the
broken ones before it. One is broken if it could no longer load, or if at some `name { };` or `label:`
it would now add a node or a label where it used to find another's. The reply names them all,
as in this one:

    refused: it would break isp, tune
    isp: there is no node /soc/i2c@2000/camera@1a/port
    tune: there is no node &link
    .

## Limits

An overlay or the base may have 1 MiB of text. Up to 1,000 overlays, with 4 MiB in all, may be
loaded. Nodes may go 32 deep, and names may have up to 128 characters.

Each change copies or rebuilds the tree, which takes about 0.2 s for 70,000 nodes. A replace takes up
to about three times as long as an unload, however many overlays it would break. At the limits, a tree
of 1,280,000 nodes took up to 2.6 s for a command, and about 1.5 GB of memory. A dump can be 95 MB.

## Writing your own client

Any program that sends lines over TCP can be a client. **It has to read each reply as it arrives, and
within a minute.** The server drops a client that reads nothing of a large reply for a minute, and the
rest is lost. It only sees progress in steps of up to about 360 KB, so read at least that much a
minute. A smaller reply that's left unread can be cut off too, some minutes after a `quit`.

## What's proved and what's tested

A rule that's proved holds for every input, while one that's tested has only been tried on some. The
proofs start once a command and its text have been parsed. `stet prove` checks them, and
`stet test --scripts` runs the tests.

Any request can still run out of memory or stack. It then gets an error in place of the answer that's
promised here, and changes nothing.

These rules are proved:
- After every load, replace and unload, the live tree is exactly what applying the loaded overlays to
  the base, in their order, would give. It has all the nodes and labels that they and the base add,
  and no others, and each property has the latest value that was set. Which overlays may be unloaded
  is also the same as if they had been loaded afresh.
- Every reference in the live tree is to a label or a node that exists, and every label is on a node
  that exists. No two nodes share a label, and no two loaded overlays share a name.
- No loaded overlay has a blank text. A load or a replace with one gets `the overlay has no text`.
- A load is accepted just when its text isn't blank, there's room, its name is free, every label and
  path that it points at exists, none of its labels is on another node, and no node would be too deep.
- Unloading a loaded overlay is refused just when a later one references its labels or nodes. The
  reply names just those overlays, once each and oldest first.
- After an accepted unload, the remaining overlays still load, and each changes the same nodes as
  before.
- A replace is accepted just when its name is loaded, and the new text isn't blank, fits, loads in its
  place and breaks no later overlay. It changes that overlay's text, and no other's, and keeps their
  order.
- If all that's wrong with a replace is that it breaks later overlays, the reply's first line names
  just those, oldest first. Replacing an overlay by its own text is never refused.
- A load, a replace or an unload that's answered with `ok` has been made, and the base is still the
  same. A request that's refused, gets an error or only looks changes nothing.
- Working out a load, a replace or an unload can't panic.
- No text that the parser accepts, for the base or for an overlay, has a control character but tabs
  and line feeds.

The rest is only tested:
- Tests check how commands and overlays are parsed, how the base is read, and the limits on an
  overlay's name and text.
- They check that only CR LF becomes LF on the way to the parser, which reason is given for a control
  character, and that `show` sends just the text that the parser kept.
- They check the text of `dump`, `list`, `show` and `why`, including the order of a dump, and the
  reasons that are given for a refused load or replace, or for each broken overlay. The lookups behind
  `dump` and `why` are proved, but not how they're written out. Whole replies are compared with a plain
  model's over random sessions (src/model.tests).
- They check that requests are taken one at a time, and that each reply goes to the shell that asked.
  Several shells that work at once are compared with the same model (src/scenes/races.tests).
- They check the log, timeouts and shutdown, and that a shell which sends many commands at once gets
  each reply when it's ready.
- test/board_function.py runs the example above, and checks that `board` takes in every reply while its
  reader pauses. slow/board_function.sh pauses for up to eight minutes.
- test/largest.py gives the built server the largest inputs, and runs it out of memory. slow/largest.sh
  adds trees with many more nodes, and times a replace against an unload. src/owner.tests stops a
  request with a panic.

To judge the proofs, read the claims in owner.stet, board.stet, tree.stet and overlay.stet, and the
terms that they're stated in:

| In src/ | What it says |
|-|-|
| history.stet | what an overlay adds and references, when it can't load, and when a replace breaks it |
| board_terms.stet | which loads and replaces are accepted, and what tree the loaded overlays stand for |
| owner_terms.stet | which reply each change gets, and what that reply means |
| tree_terms.stet | what it means for a tree to hold just what its overlays call for |
| overlay.stet, value.stet | which texts are safe to show, and what a value refers to |

## The code

| In src/ | What it's for |
|-|-|
| main.stet, talk.stet, protocol.stet | starting the server, and reading requests from each connection |
| intake.stet | the way from a file or a connection to a parsed overlay |
| owner.stet | the one task that holds the board and answers requests in order |
| board.stet | the loaded overlays, and the rules for loading, replacing and unloading |
| tree.stet, dump.stet | the tree, how an overlay is applied to it, and how it's printed |
| tree_reapply.stet | how a replace tries each later overlay, and takes a broken one out again |
| overlay.stet, value.stet, target.stet, names.stet, comments.stet | the source language |
| history.stet | what overlays mean, for the proofs; none of it runs |
| `*_terms.stet` | the other terms that claims and contracts use; none of it runs |
| `*_lemmas.stet` | steps of the proofs, which promise nothing by themselves |
| scenes/ | tests of the whole server, with a file for each topic; main.tests has what they share |

NOTES.md lists the rules that must always hold, and the finer points of behavior.
