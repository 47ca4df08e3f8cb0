#!/usr/bin/env python3
"""Runs the largest inputs that the limits allow through the built server.

A development build checks all of an IdMap at each addition, which takes minutes for the largest
trees. So those have 2,000 nodes to an overlay, unless slow/largest.sh passes --all-nodes.
"""
import itertools
import socket
import string
import subprocess
import sys
import time

from built_server import COMMAND, PORT, running

MAX_SOURCE = 1 << 20
SHORT_NAMES = ["".join(letters) for letters in itertools.product(string.ascii_letters, repeat=3)]
ALL_NODES = "--all-nodes" in sys.argv
LEAVES = SHORT_NAMES + [f"{name}0" for name in SHORT_NAMES[:29_000]]  # about as many as fit
if not ALL_NODES:
    LEAVES = LEAVES[:2000]
STOPPED = ["error: the server couldn't do that, and nothing has changed"]

# For each part of the language, the text that takes the most memory: its start, item and end.
FLAGS = ("/{", "f;", "};")
DENSE_SHAPES = [
    ("", "/{};", ""),
    ("", "l:", "/{};"),
    ("/{", "n{};", "};"),
    FLAGS,
    ("/{p=<", "0 ", ">;};"),
    ("r:/{p=<", "&r", ">;};"),
    ("/{a{};p=<", "&{/a}", ">;};"),
    ("/{p=<>", ",<>", ";};"),
    ("/{p=[", "00", "];};"),
    ('/{p="', "s", '";};'),
]


class Shell:
    def __init__(self):
        self.stream = socket.create_connection(("127.0.0.1", PORT), timeout=120).makefile("rw")

    def ask(self, request):
        self.stream.write(request + "\n")
        self.stream.flush()
        return self.reply()

    def reply(self):
        """Returns the lines of the next reply, without the final dot."""
        lines = []
        while (line := self.stream.readline()) != ".\n":
            assert line, "the server closed the connection"
            lines.append(line[:-1])
        return lines

    def load(self, name, source):
        return self.ask(f"load {name}\n{source}\n.")

    def replace(self, name, source):
        return self.ask(f"replace {name}\n{source}\n.")


def padded(source):
    """Brings a source to the largest size, counting its last newline."""
    assert len(source) < MAX_SOURCE
    return source.ljust(MAX_SOURCE - 1)


def dense(start, item, end, size=MAX_SOURCE):
    """Repeats the item as often as fits in this size, counting the last newline."""
    return start + item * ((size - 1 - len(start + end)) // len(item)) + end


def many_nodes(top):
    """Returns an overlay of the largest size, with its leaves at the greatest depth."""
    leaves = "".join(f"{name}{{}};" for name in LEAVES)
    return padded(f"/{{{top}{{" + "n{" * 30 + leaves + "};" * 32)


def oversized_overlays(shell):
    too_large = [f"refused: an overlay may have at most {MAX_SOURCE} bytes"]
    assert shell.load("a", " " * MAX_SOURCE) == too_large
    assert shell.load("a", "x" * (3 * MAX_SOURCE) + "\nquit") == too_large
    assert shell.load("a", "quit\n" * MAX_SOURCE) == too_large
    assert shell.replace("a", " " * MAX_SOURCE) == too_large
    assert shell.ask("list") == ["ok"]


def blank_overlays(shell):
    assert shell.load("a", "//".rjust(MAX_SOURCE - 1)) == ["ok"]
    for blank in " \t\n":
        for submit in [shell.load, shell.replace]:
            assert submit("a", blank * (MAX_SOURCE - 1)) == ["refused: the overlay has no text"]


def most_nodes(shell):
    untouched = shell.ask("dump")
    for name in "abc":
        assert shell.load(name, many_nodes(name)) == ["ok"]
    assert shell.load("user", many_nodes("a")) == ["ok"]
    assert shell.load("extra", "//")[0].startswith("refused: the loaded overlays may have at most")

    node_count = len(LEAVES) + 31
    assert len(shell.ask("dump")) == 1 + 2 * (1 + 4 * node_count)
    assert shell.ask("unload a") == ["refused: it's referenced by user"]
    assert shell.ask("why a")[-1] == f"user references {node_count - 5} more"
    assert shell.replace("a", many_nodes("z")) == [
        "refused: it would break user",
        "user: there is no node /a",
    ]
    assert shell.ask("show a") == ["ok", many_nodes("a")]
    assert shell.replace("b", many_nodes("z")) == ["ok"]
    for name in ["b", "user", "a", "c"]:
        assert shell.ask(f"unload {name}") == ["ok"]
    assert shell.ask("dump") == untouched


def most_overlays(shell):
    users = [str(number).ljust(128, "x") for number in range(999)]
    assert shell.load("first", "/ { hub: hub { }; };") == ["ok"]
    for name in users:
        assert shell.load(name, f"&hub {{ {name} {{ }}; }};") == ["ok"]
    assert shell.load("extra", "//") == ["refused: at most 1000 overlays may be loaded"]
    assert shell.ask("unload first") == ["refused: it's referenced by " + ", ".join(users)]
    assert len(shell.ask("why first")) == 1 + 2 * len(users)
    assert shell.ask(f"unload {users[0]}") == ["ok"]
    assert shell.ask("list") == ["ok", "first", *users[1:]]


def longest_refusal(shell):
    """Breaks every other overlay, each at the longest path."""
    users = [str(number).ljust(128, "x") for number in range(999)]
    step = "n" * 128
    above = "/{" + f"{step}{{" * 30 + f"hub: {step}{{"
    assert shell.load("first", above + f"{step}{{" + "};" * 33) == ["ok"]
    for name in users:
        assert shell.load(name, f"&hub {{ {step} {{ }}; }};") == ["ok"]
    assert shell.replace("first", above + "};" * 32) == [
        "refused: it would break " + ", ".join(users),
        *[f"{name}: there is no node " + f"/{step}" * 32 for name in users],
    ]


def replace_on_full_board(shell):
    """The new text counts instead of the old, with 1,000 overlays and exactly 4 MiB."""
    sources = {
        "cam": "&i2c0 { cam: camera@10 { reg = <0x10>; port { }; }; };",
        "isp": "&cam { port { link: endpoint { }; }; };",
        "tune": "&link { lanes = <2>; };",
    }
    room = 4 * MAX_SOURCE - sum(len(source) + 1 for source in sources.values())
    sources.update({f"o{number}": "//".ljust((room + number) // 997 - 1) for number in range(997)})
    for name, source in sources.items():
        assert shell.load(name, source) == ["ok"]
    assert shell.replace("tune", "&link { lanes = <4>; };") == ["ok"]
    assert shell.replace("tune", "&link { lanes = <16>; };") == [
        "refused: the loaded overlays may have at most 4194304 bytes in all"
    ]


def replace_speed(shell):
    """On a full board, a replace takes a few times as long as an unload, whatever it breaks."""
    first = "/ { hub: hub { port { }; }; late: late { }; };"
    leaves = "".join(f"{name}{{}};" for name in SHORT_NAMES[:680])
    sources = [f"&hub {{ own{number} {{ {leaves} p = &late; }}; port {{ }}; }};" for number in range(999)]
    assert shell.load("first", first) == ["ok"]
    for number, source in enumerate(sources):
        assert shell.load(f"o{number}", source) == ["ok"]

    def seconds(request, line_count):
        start = time.monotonic()
        assert len(shell.ask(request)) == line_count
        return time.monotonic() - start

    unload = seconds("unload o998", 1)
    assert shell.load("o998", sources[-1]) == ["ok"]
    for source, line_count in [
        (first.replace("hub {", "moved {"), 1),
        (first.replace("port { };", ""), 1000),
        (first.replace("late:", ""), 1000),
    ]:
        replace = seconds(f"replace first\n{source}\n.", line_count)
        print(f"a replace took {replace:.2f} s, and an unload {unload:.2f} s")
        assert replace < 5 * unload


def longest_values(shell):
    items = {"numbers": "0 ", "references": "&r", "parts": ">,<"}
    sources = {name: dense(f"r: /{{{name}=<", item, ">;};") for name, item in items.items()}
    sources["flags"] = dense(*FLAGS)
    for name, source in sources.items():
        assert shell.load(name, padded(source)) == ["ok"]
    assert shell.ask("dump")[3].count("&r") == sources["references"].count("&r")
    for name in reversed(sources):
        assert shell.ask(f"unload {name}") == ["ok"]


def most_paths(shell):
    """Fills the board with values that point at nodes, by the shortest paths and the longest."""
    assert shell.load("nodes", "/{" + "a{" * 32 + "};" * 33) == ["ok"]
    paths = {"root": "/", "short": "/a", "deep": "/a" * 32, "deep2": "/a" * 32}
    values = {}
    for name, path in paths.items():
        reference = f"&{{{path}}}"
        source = dense(f"/{{{name}=<", reference, ">;};", MAX_SOURCE - 50)  # with room for "nodes"
        values[name] = [reference] * source.count(reference)
        assert shell.load(name, source) == ["ok"]
    assert shell.ask("dump &{/}")[2:6] == [f"\t{name} = <{' '.join(values[name])}>;" for name in paths]
    assert shell.ask("unload nodes") == ["refused: it's referenced by short, deep, deep2"]
    assert shell.ask("why nodes")[-1] == "deep2 references 27 more"
    assert shell.replace("nodes", "/{" + "a{" * 31 + "};" * 32) == [
        "refused: it would break deep, deep2",
        *[f"{name}: there is no node {paths[name]}" for name in ["deep", "deep2"]],
    ]
    assert shell.replace("nodes", "top: /{" + "a{" * 32 + "};" * 33) == ["ok"]
    for name in [*paths, "nodes"]:
        assert shell.ask(f"unload {name}") == ["ok"]


def late_mistakes(shell):
    """Puts each mistake at the very end of each dense text, and then fills a text with it."""
    for mistake, filler, reason in [
        ("\x1b", "\x1b", "remove this control character"),
        ("/*", "/* ", "a comment isn't closed"),
    ]:
        column = MAX_SOURCE - len(mistake)
        for shape in DENSE_SHAPES:
            source = dense(*shape, size=column).ljust(column - 1) + mistake
            assert shell.load("a", source) == [f"refused: line 1, column {column}: {reason}"]
        assert shell.load("a", dense("", filler, "")) == [f"refused: line 1, column 1: {reason}"]


def control_character_in_base():
    """The largest base, with CR LF line endings, has a lone CR at its very end."""
    source = many_nodes("base").rstrip()
    line_count = (MAX_SOURCE - 1 - len(source)) // 2
    with open("stray.dts", "w", newline="") as base:
        base.write((source + "\r\n" * line_count).rjust(MAX_SOURCE - 1) + "\r")
    command = [*COMMAND, "--base", "stray.dts"]
    server = subprocess.run(command, capture_output=True, text=True, timeout=120)
    assert server.returncode == 2
    assert f"remove this control character, on line {line_count + 1}, column 1" in server.stderr


def most_sent_ahead(shell):
    """Sends 16 MiB behind a dump that's too large for the sockets' buffers."""
    for name in "abcd":
        source = many_nodes(name) if ALL_NODES else dense(f"/{{{name}=<", "0 ", ">;};")
        assert shell.load(name, source) == ["ok"]
    tree = shell.ask("dump")
    assert shell.ask("dump" + "\nload extra\n".ljust(16 << 20, "x")[:-2] + "\n.") == tree
    assert shell.reply() == [f"refused: an overlay may have at most {MAX_SOURCE} bytes"]


def no_memory_to_parse(shell):
    assert shell.load("flags", padded(dense(*FLAGS))) == STOPPED
    assert shell.ask("list") == ["ok"]


def short_of_memory(shell):
    """However little memory there is, each request is either carried out or gets the error.

    Returns the outcomes that came up, each a command and whether it was stopped.
    """
    loaded = []
    outcomes = set()

    def is_done(request):
        reply = shell.ask(request)
        assert reply == STOPPED or reply[0] == "ok", reply
        outcomes.add((request.split()[0], reply == STOPPED))
        return reply != STOPPED

    for shape in DENSE_SHAPES:
        for size in [MAX_SOURCE // 4, MAX_SOURCE]:
            name = f"o{len(loaded)}"
            source = dense(*shape, size)
            if is_done(f"load {name}\n{source}\n."):
                loaded.append(name)
                is_done(f"why {name}")
                is_done(f"replace {name}\n{source}\n.")
                is_done(f"show {name}")
            is_done("dump")
            assert shell.ask("list") == ["ok", *loaded]

        while loaded:
            assert is_done(f"unload {loaded.pop()}")

    return outcomes


def out_of_memory(shell):
    """Loads until the owner runs out of memory, which mustn't cost it the tree."""
    loaded = []
    for name in "abcd":
        reply = shell.load(name, many_nodes(name))
        if reply != ["ok"]:
            break
        loaded.append(name)
    assert reply == STOPPED
    assert loaded and shell.ask("list") == ["ok", *loaded]
    for name in reversed(loaded):
        assert shell.ask(f"unload {name}") == ["ok"]


def run(scenario, options=(), settings=()):
    with running(options, settings):
        return scenario(Shell())


with open("base.dts", "w") as base:
    base.write(many_nodes("base") + "\n")
run(oversized_overlays)
run(blank_overlays)
run(most_nodes, options=["--base", "base.dts"])
run(most_overlays)
run(longest_refusal)
with open("bus.dts", "w") as base:
    base.write("/ { soc { i2c0: i2c@2000 { }; }; };")
run(replace_on_full_board, options=["--base", "bus.dts"])
run(longest_values)
run(most_paths)
run(late_mistakes)
control_character_in_base()
run(most_sent_ahead, options=["--base", "base.dts"])
run(no_memory_to_parse, settings=[("STET_MEMORY", "60M")])

seen = set()
for megabytes in [20, 30, 45, 70, 100, 150]:
    seen |= run(short_of_memory, settings=[("STET_MEMORY", f"{megabytes}M")])
assert {("load", True), ("load", False), ("dump", False)} <= seen

if ALL_NODES:
    run(out_of_memory, settings=[("STET_MEMORY", "300M")])
    run(replace_speed)
