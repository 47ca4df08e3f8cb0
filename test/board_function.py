#!/usr/bin/env python3
"""Runs the `board` function, as README.md gives it, on its example and with a reader that pauses.

The pauses only outlast the server's time limits if slow/board_function.sh passes --long-pauses.
"""
import itertools
import pathlib
import re
import socket
import struct
import subprocess
import sys
import textwrap
import time

from built_server import PORT, running

PROJECT = pathlib.Path(__file__).resolve().parent.parent
BLOCKS = re.findall(r"\n\n((?:    .*\n)+)", (PROJECT / "README.md").read_text())
_, FUNCTION, EXAMPLE, EXAMPLE_OUTPUT, *_ = map(textwrap.dedent, BLOCKS)
OK = b"ok\n.\n"

# How long to wait for something that takes a moment, if it happens at all.
PATIENCE = 30


def start_board(port):
    script = FUNCTION.replace("/9000", f"/{port}") + "board"
    return subprocess.Popen(["bash", "-c", script], stdin=subprocess.PIPE, stdout=subprocess.PIPE)


def board(commands):
    output, _ = start_board(PORT).communicate(commands, timeout=PATIENCE)
    return output


def example_runs_as_shown():
    script = FUNCTION.replace("/9000", f"/{PORT}") + EXAMPLE
    output = subprocess.check_output(["bash", "-c", script], cwd=PROJECT, timeout=PATIENCE)
    assert output.decode() == EXAMPLE_OUTPUT


def load_nodes(name, count):
    nodes = "".join(f"d{number} {{ r = <1 1 1 1 1 1 1 1>; }};" for number in range(count))
    assert board(f"load {name}\n/ {{ {name} {{ {nodes} }}; }};\n.\n".encode()) == OK + OK


def start_sending(commands):
    shell = start_board(PORT)
    shell.stdin.write(commands)
    shell.stdin.close()
    return shell


def dumps_are_taken_before_they_are_read():
    """The server would drop a shell that took a minute to get to the last command."""
    load_nodes("big", 2000)
    dumps = b"dump /big\n" * 200
    expected = board(dumps)
    shell = start_sending(dumps + b"unload big\n")
    deadline = time.monotonic() + PATIENCE
    while board(b"list\n") != OK + OK:
        assert time.monotonic() < deadline, "the server is still waiting for the reader"
        time.sleep(0.1)
    assert shell.stdout.read() == expected + OK and shell.wait() == 0


def connect_to_stand_in():
    """Returns a shell, and the server's end of its connection."""
    with socket.create_server(("127.0.0.1", 0)) as listener:
        listener.settimeout(PATIENCE)
        shell = start_board(listener.getsockname()[1])
        connection, _ = listener.accept()
    connection.settimeout(PATIENCE)
    return shell, connection


def replies_wait_for_nobody(size, is_typing):
    """Every byte leaves the connection while the reader, and maybe the writer, does nothing.

    Then no time limit can matter, whether it's the server's or the system's.
    """
    lines = "\t\\n %s $é *\n\n".encode()  # A shell mustn't interpret any of this.
    replies = b"ok\n" + lines * (size // len(lines)) + b".\n" + OK
    shell, connection = connect_to_stand_in()
    with connection:
        if not is_typing:
            shell.stdin.close()
        connection.sendall(replies)
        connection.shutdown(socket.SHUT_WR)
        shell.stdin.close()
        assert connection.makefile("rb").read() == b"quit\n"
    assert shell.stdout.read() == replies and shell.wait() == 0


def lost_connection_is_a_failure():
    """What did arrive is still printed."""
    shell, connection = connect_to_stand_in()
    shell.stdin.close()
    assert connection.makefile("rb").readline() == b"quit\n"
    connection.sendall(OK)
    connection.setsockopt(socket.SOL_SOCKET, socket.SO_LINGER, struct.pack("ii", 1, 0))
    connection.close()
    assert shell.stdout.read() == OK and shell.wait() != 0


def long_pauses():
    """The larger reply would meet the server's limit, and the smaller one the system's."""
    load_nodes("big", 25_000)
    load_nodes("ordinary", 4200)
    readers = [(b"dump /big\n" * 4, 100), (b"dump /ordinary\n", 480)]
    shells = [start_sending(commands) for commands, _ in readers]
    start = time.monotonic()
    for shell, (commands, pause) in zip(shells, readers):
        time.sleep(start + pause - time.monotonic())
        assert shell.stdout.read() == board(commands) and shell.wait() == 0


for size, is_typing in itertools.product([0, 70_000, 230_746, 4_800_000, 95_000_000], [False, True]):
    replies_wait_for_nobody(size, is_typing)
lost_connection_is_a_failure()

with running(options=["--base", PROJECT / "examples/board.dts"]):
    example_runs_as_shown()

with running():
    dumps_are_taken_before_they_are_read()
    if "--long-pauses" in sys.argv:
        long_pauses()
