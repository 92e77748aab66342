#!/usr/bin/env python3
"""Real peers plan a long piece, out of order, and then make a change at once."""
import random
import time

from harness import Peer, are_together, wait_until


def twenty_bars_from(first):
    return "changes " + " ".join(f"{first + i}:tempo=100.000" for i in range(20))


def has_whole_plan(peer):
    return peer.ask("plan 19981") == twenty_bars_from(19981) + "\n" and all(
        peer.ask(f"plan {first}") == f"{twenty_bars_from(first)} more={first + 20}\n"
        for first in range(10001, 19981, 20)
    )


ann = Peer()
bob = Peer([ann.port])
cat = Peer([ann.port, bob.port])
band = [ann, bob, cat]
wait_until("Ann starts", lambda: ann.ask("start 120 4") == "ok bar=1\n")
wait_until("the others join", lambda: are_together(band))

began = time.monotonic()
for bar in random.Random(1).sample(range(10001, 20001), 10000):
    reply = ann.ask(f"tempo 100 at {bar}")
    assert reply == f"ok bar={bar}\n", reply
print(f"planning took {time.monotonic() - began:.0f} s")
wait_until("everyone has heard", lambda: all(map(has_whole_plan, band)))
print(f"everyone had heard after {time.monotonic() - began:.0f} s")
assert ann.ask("plan") == twenty_bars_from(10001) + " more=10021\n"

bar = int(ann.ask("tempo 90").split("=")[1])
assert bar <= ann.where()["bar"] + 2
assert bob.ask("cancel tempo at 20000") == "ok bar=20000\n"
wait_until("it's shown", lambda: all(peer.where()["next_tempo"] == 90 for peer in band))
wait_until("it's played", lambda: all(peer.where()["tempo"] == 90 for peer in band))
for peer in band:
    assert peer.ask("plan 19999") == "changes 19999:tempo=100.000\n"
    peer.stop()
    assert any((told["bar"], told["next_tempo"]) == (bar - 1, 90) for told in peer.told)
