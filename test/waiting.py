#!/usr/bin/env python3
"""Checks that planning takes about as long however many calls are waiting."""
import itertools
import random
import time

from harness import FOX, Client, encode, server, speech

SHOTS = [f"s{n}" for n in range(1_000)]
KITS = {"puppets": [{"puppet": "fox", "mouths": ["shut", "teeth", "wide"], "unavailable": []}]}
spare_mouths = ({"name": f"spare-{n}"} for n in itertools.count())


def time_calls(clients, lists):
    """Has each client call `bring` for each list of shots, and times that until the last reply."""
    calls = encode((id, "bring", {"shots": shots}) for id, shots in enumerate(lists))
    start = time.monotonic()
    for client in clients:
        client.socket.sendall(calls)
    for client in clients:
        replies = sorted((client.receive() for _ in lists), key=lambda reply: reply["id"])
        assert replies == [{"id": id, "result": KITS} for id in range(len(lists))]
    return time.monotonic() - start


def time_planning(clients, lists):
    clients[0].call("put_puppet", puppet="fox", mouths=FOX + [next(spare_mouths)])
    return time_calls(clients, lists)


def check_crowd(what, clients, lists):
    # A busy machine can spoil any one timing.
    for _ in range(3):
        alone = time_planning(clients[:1], [SHOTS])
        ready = time_calls(clients, lists)
        crowd = time_planning(clients, lists)
        print(f"{what}: {crowd:.3f} s, against {alone:.3f} s alone and {ready:.3f} s when ready", flush=True)
        if crowd < 2 * (alone + ready) + 0.1:
            return
    raise AssertionError(f"{what} slowed the planning")


def main():
    with server():
        clients = [Client() for _ in range(50)]
        clients[0].call("put_puppet", puppet="fox", mouths=FOX)
        for shot in SHOTS:
            clients[0].call("put_shot", shot=shot, puppet="fox", dialogue=speech(100, 40))
        check_crowd("one call each", clients, [SHOTS])

        # However the shots are ordered and split among calls, waiting should cost next to nothing.
        for size in 1_000, 20, 1:
            shots = random.Random(size).sample(SHOTS, len(SHOTS))
            lists = [shots[at : at + size] for at in range(0, len(shots), size)]
            check_crowd(f"shuffled calls for {size}", clients, lists)
        check_crowd("1,000 calls each for one shot", clients, [SHOTS[-1:]] * 1_000)


if __name__ == "__main__":
    main()
