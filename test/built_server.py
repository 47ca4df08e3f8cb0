"""Starts and stops the built server, for the scripts in this folder."""
import contextlib
import os
import subprocess

PORT = int(os.environ["PORT"])
COMMAND = [os.environ["PROGRAM"], "--listen", f"127.0.0.1:{PORT}"]


@contextlib.contextmanager
def running(options=(), settings=()):
    """Keeps a server listening for the length of a `with` block."""
    environment = {**os.environ, **dict(settings)}
    server = subprocess.Popen([*COMMAND, *options], stdout=subprocess.PIPE, env=environment)
    try:
        assert server.stdout.readline().startswith(b"listening")
        yield
    finally:
        server.kill()
        server.wait()
