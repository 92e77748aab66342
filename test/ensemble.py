#!/usr/bin/env python3
"""Real peers play through relays that lose, repeat and delay datagrams."""
import random
import threading

from harness import HOST, Peer, are_together, in_background, port_of, udp_socket, wait_until


class Relay:
    """Stands between one peer and whichever other peer writes to it."""

    def __init__(self, peer):
        self.sock, self.target, self.is_cut = udp_socket(), (HOST, peer.port), False
        self.port = port_of(self.sock)
        in_background(self.run)

    def run(self):
        caller = None
        while True:
            datagram, sender = self.sock.recvfrom(2000)
            if sender != self.target:
                caller = sender
            to = caller if sender == self.target else self.target
            for _ in range(0 if self.is_cut else random.choice([0, 1, 1, 2])):
                threading.Timer(random.uniform(0.005, 0.01), self.sock.sendto, (datagram, to)).start()


ann = Peer()
bob = Peer([Relay(ann).port])
relay = Relay(bob)
cat = Peer([relay.port])
band = [ann, bob, cat]
wait_until("Ann starts", lambda: ann.ask("start 240 4") == "ok bar=1\n")
wait_until("the others join", lambda: are_together(band))

# Ann and Cat propose for one barline, and neither can hear the other until it has passed.
wait_until("a bar is under way", lambda: 1.5 < ann.where()["beat"] < 2)
relay.is_cut = True
bar = max(int(peer.ask(f"tempo {tempo}").split("=")[1]) for peer, tempo in [(ann, 200), (cat, 280)])
assert cat.ask("meter 3").startswith("ok ")
wait_until("the barline has passed", lambda: ann.where()["bar"] > bar)
assert (ann.where()["tempo"], cat.where()["tempo"]) == (200, 280)
relay.is_cut = False
wait_until("they agree again", lambda: are_together(band))
assert ann.where()["meter"] == 3

# The session outlives the peer that started it.
ann.stop()
dan = Peer([cat.port])
wait_until("Dan joins", lambda: are_together([bob, cat, dan]))
wait_until("his sequencer is told", lambda: dan.told)
for peer in [bob, cat, dan]:
    peer.stop()
    assert all(0.75 <= told["pace"] / told["tempo"] <= 1.25 for told in peer.told)
