#!/usr/bin/env python3
"""Real peers with different latencies sound together, though they join through each other."""
from harness import Peer, wait_until


def sounding(peer, latency):
    """The milliseconds of music that have come out of its speaker, at 120 in four."""
    at = peer.where()
    return ((at["bar"] - 1) * 4 + at["beat"] - 1) * 500 - latency


def sound_together(latencies):
    (first, its_latency), *others = latencies.items()
    return all(
        sounding(first, its_latency) - 5 <= sounding(peer, ms) <= sounding(first, its_latency) + 5
        for peer, ms in others
    )


ann = Peer()
bob = Peer([ann.port])
cat = Peer([bob.port])
latencies = {ann: 500, bob: 200, cat: 0}
for peer, ms in latencies.items():
    assert peer.ask(f"latency {ms}") == f"ok latency={ms}\n"
wait_until("Ann starts", lambda: ann.ask("start 120 4") == "ok bar=1\n")
wait_until("they all play", lambda: all(peer.told for peer in latencies))
assert (ann.told[0]["bar"], ann.told[0]["beat"]) >= (1, 2)
assert all(abs(peer.told[0]["lag_ms"]) <= 10 for peer in latencies)
wait_until("they sound together", lambda: sound_together(latencies))

# One eases off, and another catches up.
latencies.update({ann: 0, cat: 500})
for peer, ms in latencies.items():
    assert peer.ask(f"latency {ms}") == f"ok latency={ms}\n"
wait_until("they sound together again", lambda: sound_together(latencies))
for peer in latencies:
    peer.stop()
    assert all(90 <= told["pace"] <= 150 for told in peer.told)
