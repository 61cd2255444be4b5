#!/usr/bin/env python3
"""Fills the built server's memory, which a simulated test can't do."""
import shutil
from concurrent.futures import ThreadPoolExecutor
from contextlib import contextmanager

from harness import FOX, Client, server, speech, timed

ORDINARY = speech(240, 100)


def fill(client, shots, dialogue):
    """Puts shots until one is refused, and adds the confirmed ones to `shots`."""
    while client.call("put_shot", ["not_saved", "full"], shot=f"s{len(shots)}", puppet="fox", dialogue=dialogue):
        shots.append(f"s{len(shots)}")


def check_shots(client, shots, chart, unless=()):
    assert [row["shot"] for row in client.call("list")["shots"]] == sorted(shots)
    for shot in shots:
        result = client.call("chart", unless, shot=shot)
        assert result is None or result["chart"] == chart, shot


def try_shots(memory, dialogue, kept):
    shots = ["s0"]
    with server(memory):
        client = Client()
        client.call("put_puppet", puppet="fox", mouths=FOX)
        client.call("put_shot", shot="s0", puppet="fox", dialogue=dialogue)
        chart = client.call("chart", shot="s0")["chart"]

    for _ in range(2):
        with server(memory):
            client = Client()
            fill(client, shots, dialogue)
            check_shots(client, shots, chart, ["internal_error"])

    with server(memory):
        client = Client()
        check_shots(client, shots, chart, ["internal_error"])
        for shot in shots[kept:]:
            client.call("remove_shot", shot=shot)

    with server(memory):
        client = Client()
        client.call("put_shot", shot="new", puppet="fox", dialogue=dialogue)
        check_shots(client, shots[:kept] + ["new"], chart)


def put_puppets(owner):
    """Puts puppets until one is refused, and returns the confirmed ones."""
    mouths = [{"name": f"m{n}", "sounds": [f"{k:060}" for k in range(20)]} for n in range(100)]
    client, puppets = Client(), []
    while client.call("put_puppet", ["not_saved"], puppet=f"{owner}{len(puppets)}", mouths=mouths) == {}:
        puppets.append(f"{owner}{len(puppets)}")
    return puppets


def try_puppets():
    """Three clients at once fill the memory with what's stored, so that no chart fits."""
    shots = [f"s{n}" for n in range(200)]
    with server("128M"), ThreadPoolExecutor(3) as pool:
        client = Client()
        client.call("put_puppet", puppet="fox", mouths=FOX)
        for shot in shots:
            client.call("put_shot", shot=shot, puppet="fox", dialogue=ORDINARY)
        chart = client.call("chart", shot="s0")["chart"]
        puppets = sum(pool.map(put_puppets, "abc"), [])

    with server("128M"):
        client = Client()
        puppets += put_puppets("d")
        assert client.call("list")["puppets"] == sorted(puppets + ["fox"])
        check_shots(client, shots, chart, ["internal_error"])

        # This makes room with no restart.
        for puppet in puppets:
            client.call("remove_puppet", puppet=puppet)
        client.call("put_shot", shot="new", puppet="fox", dialogue=ORDINARY)
        assert client.call("chart", shot="new")["chart"] == chart


def try_crowd():
    """Calls that name many shots are still answered."""
    shots = [f"{n:064}" for n in range(7_000)]
    with server("128M"):
        client = Client()
        client.call("put_puppet", puppet="fox", mouths=FOX)
        for shot in shots:
            client.call("put_shot", shot=shot, puppet="fox", dialogue=speech(1, 1))
        put_puppets("a")
    with server("128M"):
        put_puppets("b")

    # How much a restart takes varies a little, so this makes sure that it's full again.
    with server("124M"):
        clients = [Client() for _ in range(7)]
        for n, client in enumerate(clients):
            client.send((1, "bring", {"shots": shots[n::7]}))
        assert all(client.receive()["error"]["code"] == "internal_error" for client in clients)


def try_replanning():
    """Charts that are out of date don't keep the viewed shot's new one from fitting."""
    shots = []
    with server("128M"):
        client = Client()
        client.call("put_puppet", puppet="fox", mouths=FOX)
        fill(client, shots, speech(20_000, 100))
        assert client.call("bring", ["internal_error"], shots=shots) is None
        client.call("view", shot=shots[-1])
        client.call("put_puppet", puppet="fox", mouths=FOX[::-1])
        client.call("chart", shot=shots[-1])


def try_largest_rows():
    """Each dialogue is over 1 MB when it's saved, and has just too many sounds for a list of 2^14."""
    sounds = [{"name": "A" * 56, "start_ms": n, "end_ms": n + 1} for n in range(2**14 + 1)]
    shots = []
    with server("256M"):
        client = Client()
        client.call("put_puppet", puppet="fox", mouths=FOX)
        fill(client, shots, {"fps": 1, "frames": 20, "sounds": sounds})

    with server("256M"):
        client = Client()
        client.call("remove_shot", shot=shots.pop())
        assert [row["shot"] for row in client.call("list")["shots"]] == sorted(shots)


def try_edit_too_large_to_read():
    """The line fits in memory, but its names don't."""
    with server("32M"):
        client = Client()
        mouths = [{"name": "a", "sounds": ["A"] * 600_000}]
        assert client.call("put_puppet", ["not_saved"], puppet="fox", mouths=mouths) is None
        assert client.call("list")["puppets"] == []


@contextmanager
def trial(what):
    with timed(what):
        yield
    shutil.rmtree("data")


def main():
    with trial("ordinary shots"):
        try_shots("128M", ORDINARY, kept=100)
    with trial("shots with large charts"):
        try_shots("128M", speech(20_000, 8_000), kept=5)
    with trial("shots with dense dialogue"):
        try_shots("64M", speech(24, 1_000, ms=1), kept=100)
    with trial("puppets"):
        try_puppets()
    with trial("a crowd"):
        try_crowd()
    with trial("replanning"):
        try_replanning()
    with trial("the largest rows"):
        try_largest_rows()
    with trial("an edit that's too large to read"):
        try_edit_too_large_to_read()


if __name__ == "__main__":
    main()
