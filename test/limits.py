#!/usr/bin/env python3
"""Fills a peer's quotas of changes and links, and has a newcomer join it."""
import json
import select
import time

from harness import HOST, Peer, are_together, in_background, udp_socket, wait_until

MAX_CHANGES, MAX_LINKS = 20_000, 64


def send(sock, peer, message):
    sock.sendto(json.dumps({"from": 1, "message": message}).encode(), (HOST, peer.port))


def status_of(peer):
    """A pong also shows that the peer has handled all that was sent before the ping."""
    send(probe, peer, {"ping": {"token": 0, "sent": 0}})
    while True:
        message = json.loads(probe.recv(2000))["message"]
        if "pong" in message:
            return message["pong"]["status"]


def answer_pings(socks, peer):
    """These neighbors never join, so the peer keeps sending them its whole history."""
    while True:
        for sock in select.select(socks, [], [])[0]:
            datagram = sock.recv(2000)
            if b'"ping"' in datagram:
                ping = json.loads(datagram)["message"]["ping"]
                send(sock, peer, {"pong": {"ping": ping, "clock": time.monotonic_ns() // 1000}})


probe = udp_socket()
probe.settimeout(10)
ann = Peer()
wait_until("Ann starts", lambda: ann.ask("start 120 4") == "ok bar=1\n")
session = status_of(ann)["session"]
for first in range(0, MAX_CHANGES + 100, 10):
    proposals = [
        {"bar": 1000 + i, "setting": {"tempo": 60 + i % 100}, "revision": 0, "author": 1}
        for i in range(first, first + 10)
    ]
    send(probe, ann, {"changes": {"session": session, "proposals": proposals}})
    status_of(ann)
assert ann.ask("meter 3").startswith("refused full: ")

began = time.monotonic()
bob = Peer([ann.port])
wait_until("Bob joins", lambda: are_together([ann, bob]), seconds=120)
print(f"a newcomer took {time.monotonic() - began:.0f} s to join")
assert status_of(bob)["digest"] == status_of(ann)["digest"]

crowd = [udp_socket() for _ in range(MAX_LINKS - 2)]
in_background(lambda: answer_pings(crowd, ann))
for sock in crowd:
    send(sock, ann, "hello")
wait_until("the crowd is linked", lambda: ann.where()["peers"] == len(crowd) + 1)
slowest = 0
for _ in range(200):
    began = time.monotonic()
    ann.where()
    slowest = max(slowest, time.monotonic() - began)
    time.sleep(0.01)
print(f"the slowest answer took {slowest * 1000:.0f} ms")
wait_until("they're seen together", lambda: are_together([ann, bob]))
ann.stop()
bob.stop()
