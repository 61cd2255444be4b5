#!/usr/bin/env python3
"""Tries the built server on real sockets, at the largest sizes that it allows."""
import json
import random
import socket
from concurrent.futures import ThreadPoolExecutor

from harness import Client, server, timed

MOUTHS, FRAMES, SOUNDS, MAX_LINE = 1_000, 20_000, 20_000, 4 << 20


def mouth_name(number):
    return f"mouth-{number:058}"


def largest_puppet(rng):
    def sounds():
        return [f"sound-{rng.randrange(FRAMES)}" for _ in range(100)]

    return [
        {"name": mouth_name(n), "closed": n % 10 == 0, "sounds": sounds(), "near": sounds()}
        for n in range(MOUTHS)
    ]


def largest_dialogue():
    """Has a different sound on each frame, and every seventh needs closed lips."""
    sounds = [
        {"name": f"sound-{n}", "start_ms": 40 * n, "end_ms": 40 * n + 40, "closed": n % 7 == 0}
        for n in range(FRAMES)
    ]
    return {"fps": 25, "frames": FRAMES, "sounds": sounds}


def check_chart(chart, mouths, fixed):
    """Checks a chart of the largest dialogue against the spec's rules."""
    is_closed = {mouth["name"]: mouth["closed"] for mouth in mouths}
    rows = chart["frames"]
    assert [row["frame"] for row in rows] == list(range(1, FRAMES + 1))
    assert all(row["mouth"] in is_closed for row in rows)
    assert all(rows[place["frame"] - 1]["mouth"] == place["mouth"] for place in fixed)
    left_open = [row["frame"] for row in rows[::7] if not is_closed[row["mouth"]]]
    assert [conflict["frame"] for conflict in chart["conflicts"]] == left_open
    assert set(left_open) <= {place["frame"] for place in fixed}
    assert set(chart["bring"]) == {row["mouth"] for row in rows if row.get("fixed") != "shot"}


def try_largest_shot(client, mouths):
    with timed("put the largest puppet and shot"):
        client.call("put_puppet", puppet="fox", mouths=mouths)
        client.call("put_shot", shot="long", puppet="fox", dialogue=largest_dialogue())
    with timed("chart it"):
        check_chart(client.call("chart", shot="long")["chart"], mouths, [])

    fixed = [{"frame": n + 1, "mouth": mouth_name(MOUTHS - 1 - n % 20)} for n in range(FRAMES)]
    with timed("pin every frame"):
        client.call("pin", shot="long", frames=fixed)
    with timed("chart it"):
        check_chart(client.call("chart", shot="long")["chart"], mouths, fixed)
    with timed("shoot half of it, and unpin the rest"):
        client.call("shoot", shot="long", frames=fixed[: FRAMES // 2])
        client.call("unpin", shot="long", frames=list(range(FRAMES // 2 + 1, FRAMES + 1)))
    with timed("chart it"):
        chart = client.call("chart", shot="long")["chart"]
    check_chart(chart, mouths, fixed[: FRAMES // 2])
    return chart


def try_viewing(client, mouths):
    shots = [f"take-{n:02}" for n in range(20)]
    for shot in shots:
        client.call("put_shot", shot=shot, puppet="fox", dialogue=largest_dialogue())

    # A new order of mouths makes every chart out of date, and the last shot would be planned last.
    client.call("view", shot=shots[-1])
    client.call("put_puppet", puppet="fox", mouths=mouths[::-1])
    with timed("chart the viewed shot, with 19 more to plan"):
        client.send(*((n, "chart", {"shot": shot}) for n, shot in enumerate(reversed(shots))))
        viewed = client.receive()
        assert viewed["id"] == 0
    with timed("chart the rest"):
        assert sorted(client.receive()["id"] for _ in shots[1:]) == list(range(1, len(shots)))
    with timed("list the mouths for them all"):
        kits = client.call("bring", shots=shots)["puppets"]
    # The shots are all alike, so together they need just what one of them does.
    needed = dict.fromkeys(row["mouth"] for row in viewed["result"]["chart"]["frames"])
    assert kits == [{"puppet": "fox", "mouths": list(needed), "unavailable": []}]
    for shot in shots:
        client.call("remove_shot", shot=shot)
    client.call("put_puppet", puppet="fox", mouths=mouths)


def try_lost_mouths(client, mouths):
    """Every frame is pinned, the last one first, and then all the mouths but one are lost."""
    pins = [{"frame": n + 1, "mouth": mouth_name(MOUTHS - 1 - n % MOUTHS)} for n in range(FRAMES)]
    kept = mouth_name(0)
    client.call("put_puppet", puppet="hen", mouths=mouths)
    client.call("put_shot", shot="breakage", puppet="hen", dialogue=largest_dialogue())
    client.call("pin", shot="breakage", frames=pins[::-1])
    broken = [{**mouth, "available": mouth["name"] == kept} for mouth in mouths]
    client.call("put_puppet", puppet="hen", mouths=broken)

    with timed("chart a shot that's pinned to lost mouths"):
        chart = client.call("chart", shot="breakage")["chart"]
    check_chart(chart, mouths, pins)
    assert chart["unavailable"] == [pin for pin in pins if pin["mouth"] != kept]

    with timed("list its mouths"):
        kits = client.call("bring", shots=["breakage"])["puppets"]
    needed = [pin["mouth"] for pin in pins[:MOUTHS]]
    lost = [name for name in needed if name != kept]
    assert kits == [{"puppet": "hen", "mouths": needed, "unavailable": lost}]


def try_steps(client, mouths):
    """Tries the most steps that a shot can have, and then the longest poses."""
    client.call("put_shot", shot="stepped", puppet="fox", dialogue=largest_dialogue())
    plain = client.call("chart", shot="stepped")["chart"]

    # Each step ends the pose before it, so this is still on ones.
    steps = [{"frame": n + 1, "on": 4} for n in range(FRAMES)]
    with timed("put a step on every frame, and chart it"):
        client.call("put_steps", shot="stepped", steps=steps)
        chart = client.call("chart", shot="stepped")["chart"]
    numbered = [{**row, "pose": row["frame"]} for row in plain["frames"]]
    assert chart == {**plain, "frames": numbered, "steps": steps}

    with timed("put it on fours, and chart it"):
        client.call("put_steps", shot="stepped", steps=steps[:1])
        chart = client.call("chart", shot="stepped")["chart"]
    check_chart(chart, mouths, [])
    rows = chart["frames"]
    assert [row["pose"] for row in rows] == [n // 4 + 1 for n in range(FRAMES)]
    assert all(row["mouth"] == rows[n - n % 4]["mouth"] for n, row in enumerate(rows))

    planned = [{"frame": row["frame"], "mouth": row["mouth"]} for row in rows]
    for half in planned[1::2], planned[::2]:
        with timed("shoot half of each pose, and chart it"):
            client.call("shoot", shot="stepped", frames=half)
            chart = client.call("chart", shot="stepped")["chart"]
        check_chart(chart, mouths, planned)

    client.send((1, "put_steps", {"shot": "stepped", "steps": steps[: FRAMES - 4]}))
    assert client.receive()["error"]["code"] == "frame_shot"
    with timed("put a step on every shot frame, and chart it"):
        client.call("put_steps", shot="stepped", steps=steps)
        chart = client.call("chart", shot="stepped")["chart"]
    check_chart(chart, mouths, planned)
    return chart


def try_lead(client):
    """The longest lead gives the chart of sounds that were moved by hand."""
    lead, dialogue = 12, largest_dialogue()
    moved = [
        {**sound, "start_ms": sound["start_ms"] - 40 * lead, "end_ms": sound["end_ms"] - 40 * lead}
        for sound in dialogue["sounds"][lead:]
    ]
    moved[0] = dialogue["sounds"][0]  # It needs closed lips, so it keeps frame 1.
    moved[-1]["end_ms"] = 40 * FRAMES  # It reaches the cut, so it's held.
    client.call("put_shot", shot="led", puppet="fox", dialogue={**dialogue, "sounds": moved})
    by_hand = client.call("chart", shot="led")["chart"]

    with timed("put the longest lead, and chart it"):
        client.call("put_shot", shot="led", puppet="fox", dialogue=dialogue, lead_frames=lead)
        chart = client.call("chart", shot="led")["chart"]
    assert chart == {**by_hand, "lead_frames": lead}
    return chart


def try_half_close():
    client = Client()
    shot = {"shot": "last-word", "puppet": "fox", "dialogue": largest_dialogue()}
    client.send((1, "put_shot", shot), (2, "chart", {"shot": "last-word"}))
    client.socket.shutdown(socket.SHUT_WR)
    replies = [json.loads(line) for line in client.lines]
    assert [(reply["id"], "result" in reply) for reply in replies] == [(1, True), (2, True)]


def try_cut_short():
    """Wherever a client's input ends, each line that it began gets one reply."""
    calls = b'{"id":1,"call":"chart","args":{"shot":"none"}}\r\n{"id":2,"call":"view"}\n'
    for end in range(len(calls) + 1):
        client, sent = Client(), calls[:end]
        client.socket.sendall(sent)
        client.socket.shutdown(socket.SHUT_WR)
        *lines, unfinished = sent.split(b"\n")
        expected = [json.loads(line)["id"] for line in lines] + ([None] if unfinished else [])
        assert [json.loads(line).get("id") for line in client.lines] == expected, sent


def try_oversized_calls():
    client = Client()
    mouths = [{"name": mouth_name(n)} for n in range(MOUTHS + 1)]
    sounds = [{"name": "A", "start_ms": n, "end_ms": n + 1} for n in range(SOUNDS + 1)]
    dialogue = {"fps": 25, "frames": FRAMES, "sounds": sounds}
    client.send((1, "put_puppet", {"puppet": "hydra", "mouths": mouths}))
    assert "at most 1000 mouths" in client.receive()["error"]["message"]
    client.send((1, "put_shot", {"shot": "babble", "puppet": "fox", "dialogue": dialogue}))
    assert "at most 20000 sounds" in client.receive()["error"]["message"]

    call = b'{"id":1,"call":"view","args":{}}'
    client.socket.sendall(call.ljust(MAX_LINE) + b"\n")
    assert "result" in client.receive()
    client.socket.sendall(call.ljust(MAX_LINE + 1) + b"\n")
    assert client.receive()["error"]["code"] == "bad_request"
    assert client.lines.readline() == b""


def try_many_animators(client):
    client.call("put_puppet", puppet="owl", mouths=[{"name": "shut"}, {"name": "wide"}])
    client.call("put_shot", shot="crowd", puppet="owl", dialogue={"fps": 24, "frames": 50, "sounds": []})

    def animate(frame):
        animator, mouth = Client(), ["shut", "wide"][frame % 2]
        animator.call("view", shot="crowd")
        animator.call("shoot", shot="crowd", frames=[{"frame": frame, "mouth": mouth}])
        row = animator.call("chart", shot="crowd")["chart"]["frames"][frame - 1]
        assert (row["mouth"], row["fixed"]) == (mouth, "shot")

    with timed("50 animators shoot at once"), ThreadPoolExecutor(50) as pool:
        list(pool.map(animate, range(1, 51)))
    assert client.call("bring", shots=["crowd"]) == {"puppets": []}


def main():
    mouths = largest_puppet(random.Random(1))
    with server():
        client = Client()
        chart = try_largest_shot(client, mouths)
        try_viewing(client, mouths)
        try_lost_mouths(client, mouths)
        stepped = try_steps(client, mouths)
        led = try_lead(client)
        try_half_close()
        try_cut_short()
        try_oversized_calls()
        try_many_animators(client)

    # That server was killed, and this one has to carry on from it.
    with server() as process:
        assert Client().call("chart", shot="long")["chart"] == chart
        assert Client().call("chart", shot="stepped")["chart"] == stepped
        assert Client().call("chart", shot="led")["chart"] == led
        process.terminate()
        assert process.wait(30) == 0


if __name__ == "__main__":
    main()
