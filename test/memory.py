#!/usr/bin/env python3
"""Fills the built server's memory, which a simulated test can't do."""
from harness import FOX, Client, server, speech, timed

ORDINARY = speech(240, 100)


def fill(client, shots, dialogue):
    """Puts shots until one is refused, and adds the confirmed ones to `shots`."""
    while client.call("put_shot", ["not_saved", "full"], shot=f"s{len(shots)}", puppet="fox", dialogue=dialogue):
        shots.append(f"s{len(shots)}")


def check_shots(client, shots, chart, unless=()):
    assert [row["shot"] for row in client.call("list")["shots"]] == sorted(shots)
    for shot in shots:
        result = client.call("chart", unless, shot=shot)
        assert result is None or result["chart"] == chart, shot


def try_shots(memory, dialogue, kept):
    shots = ["s0"]
    with server(memory):
        client = Client()
        client.call("put_puppet", puppet="fox", mouths=FOX)
        client.call("put_shot", shot="s0", puppet="fox", dialogue=dialogue)
        chart = client.call("chart", shot="s0")["chart"]

    for _ in range(2):
        with server(memory):
            client = Client()
            fill(client, shots, dialogue)
            check_shots(client, shots, chart, ["internal_error"])

    with server(memory):
        client = Client()
        check_shots(client, shots, chart, ["internal_error"])
        for shot in shots[kept:]:
            client.call("remove_shot", shot=shot)

    with server(memory):
        client = Client()
        client.call("put_shot", shot="new", puppet="fox", dialogue=dialogue)
        check_shots(client, shots[:kept] + ["new"], chart)


def main():
    with timed("ordinary shots"):
        try_shots("128M", ORDINARY, kept=100)


if __name__ == "__main__":
    main()
