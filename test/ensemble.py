#!/usr/bin/env python3
"""Real peers play through relays that lose, repeat and delay datagrams."""
from harness import Peer, Relay, are_together, wait_until

LOSSY = {"delay": 0.005, "jitter": 0.005, "copies": [0, 1, 1, 2]}

ann = Peer()
bob = Peer([Relay(ann, **LOSSY).port])
relay = Relay(bob, **LOSSY)
cat = Peer([relay.port])
band = [ann, bob, cat]
wait_until("Ann starts", lambda: ann.ask("start 240 4") == "ok bar=1\n")
wait_until("the others join", lambda: are_together(band))

# Ann and Cat propose for one barline, and neither can hear the other until it has passed.
wait_until("a bar is under way", lambda: 1.5 < ann.where()["beat"] < 2)
relay.cut()
bar = max(int(peer.ask(f"tempo {tempo}").split("=")[1]) for peer, tempo in [(ann, 200), (cat, 280)])
assert cat.ask("meter 3").startswith("ok ")
wait_until("the barline has passed", lambda: ann.where()["bar"] > bar)
assert (ann.where()["tempo"], cat.where()["tempo"]) == (200, 280)
relay.mend()
wait_until("they agree again", lambda: are_together(band))
assert ann.where()["meter"] == 3

# The session outlives the peer that started it.
ann.stop()
dan = Peer([cat.port])
wait_until("Dan joins", lambda: are_together([bob, cat, dan]))
wait_until("his sequencer is told", lambda: dan.told)
for peer in [bob, cat, dan]:
    peer.stop()
    assert all(0.75 <= told["pace"] / told["tempo"] <= 1.25 for told in peer.told)
