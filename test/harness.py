"""Starts the built server for the scripts, and talks to it.

The test runner sets PROGRAM and PORT, and starts each script in an empty folder.
"""
import json
import os
import socket
import subprocess
import time
from contextlib import contextmanager

PORT = int(os.environ["PORT"])

FOX = [
    {"name": "shut", "closed": True, "sounds": ["rest", "M"]},
    {"name": "teeth", "sounds": ["F"]},
    {"name": "wide", "sounds": ["AA"]},
]


def speech(frames, count, ms=100):
    """A dialogue at 24 fps, whose sounds go M, F and AA in turn."""
    sounds = [
        {"name": ["M", "F", "AA"][n % 3], "start_ms": ms * n, "end_ms": ms * n + ms, "closed": n % 3 == 0}
        for n in range(count)
    ]
    return {"fps": 24, "frames": frames, "sounds": sounds}


def encode(calls):
    lines = (json.dumps({"id": id, "call": call, "args": args}) + "\n" for id, call, args in calls)
    return "".join(lines).encode()


class Client:
    def __init__(self):
        self.socket = socket.create_connection(("127.0.0.1", PORT), timeout=120)
        self.lines = self.socket.makefile("rb")

    def send(self, *calls):
        self.socket.sendall(encode(calls))

    def receive(self):
        return json.loads(self.lines.readline())

    def call(self, call, unless=(), **args):
        """Returns the call's result, or None if it's refused with one of the codes in `unless`."""
        self.send((0, call, args))
        reply = self.receive()
        if reply.get("id") == 0 and "error" in reply and reply["error"]["code"] in unless:
            return None
        assert reply["id"] == 0 and "result" in reply, reply
        return reply["result"]


@contextmanager
def server(memory=None):
    command = [os.environ["PROGRAM"], "--listen", f"127.0.0.1:{PORT}", "--data", "data"]
    env = {**os.environ, "STET_MEMORY": memory} if memory else None
    process = subprocess.Popen(command, stdout=subprocess.PIPE, env=env)
    try:
        assert process.stdout.readline().startswith(b"listening"), "the server didn't start"
        yield process
    finally:
        process.kill()
        process.wait()


@contextmanager
def timed(what):
    start = time.monotonic()
    yield
    print(f"{time.monotonic() - start:6.3f} s  {what}", flush=True)
