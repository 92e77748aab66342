#!/usr/bin/env python3
"""A real peer is frozen while the others restart, and comes back with its old session."""
import signal
import time

from harness import Peer, are_together, wait_until

cat = Peer()
ann = Peer([cat.port])
bob = Peer([ann.port, cat.port])
wait_until("Ann starts", lambda: ann.ask("start 200 3") == "ok bar=1\n")
wait_until("the others join", lambda: are_together([ann, bob, cat]))
time.sleep(5)

cat.process.send_signal(signal.SIGSTOP)
ann.stop()
bob.stop()
ann = Peer([cat.port])
bob = Peer([ann.port, cat.port])
wait_until("Ann starts again", lambda: ann.ask("start 100 4") == "ok bar=1\n")
wait_until("Bob joins", lambda: are_together([ann, bob]))
time.sleep(3)
cat.process.send_signal(signal.SIGCONT)
wait_until("Cat gives way", lambda: (cat.where()["tempo"], cat.where()["pace"]) == (100, 75))
for peer in [ann, bob]:
    assert all((told["tempo"], told["meter"]) == (100, 4) for told in peer.told)

# Cat is far ahead, and no change waits for her.
for peer in [ann, cat]:
    bar = int(peer.ask("tempo 104").split("=")[1])
    assert bar <= ann.where()["bar"] + 2 < cat.where()["bar"]

ann.stop()
bob.stop()
time.sleep(4)
assert cat.ask("tempo 60").startswith("refused cut_off: ")
cat.stop()
