#!/usr/bin/env python3
"""Real peers make changes after freezes and outages, and over thin and failing links.

This takes a minute and a half. Run it as `PROGRAM=tmp/main slow/links.py`.
"""
import queue
import signal
import sys
import time
from concurrent.futures import ThreadPoolExecutor
from pathlib import Path

sys.path.insert(0, str(Path(__file__).parent.parent / "test"))
from harness import HOST, Peer, in_background, port_of, udp_socket, wait_until


class Way:
    """One direction of a link. It drops what would have to queue for over `longest` seconds."""

    def __init__(self, sock, delay, kbits, longest):
        self.sock, self.delay, self.kbits, self.longest = sock, delay, kbits, longest
        self.is_cut, self.free_at, self.flights = False, 0, queue.Queue()
        in_background(self.deliver)

    def send(self, datagram, to):
        now = time.monotonic()
        if not self.is_cut and self.free_at - now <= self.longest:
            self.free_at = max(self.free_at, now) + (len(datagram) + 28) * 8 / self.kbits / 1000
            self.flights.put((self.free_at + self.delay, datagram, to))

    def deliver(self):
        while True:
            due, datagram, to = self.flights.get()
            time.sleep(max(due - time.monotonic(), 0))
            self.sock.sendto(datagram, to)


class Link:
    """Stands between one peer and whichever other peer writes to it."""

    def __init__(self, peer, delay=0, kbits=1e6, longest=1):
        self.sock, self.target = udp_socket(), (HOST, peer.port)
        self.port = port_of(self.sock)
        self.inward, self.outward = (Way(self.sock, delay, kbits, longest) for _ in range(2))
        in_background(self.run)

    def run(self):
        caller = None
        while True:
            datagram, sender = self.sock.recvfrom(2000)
            if sender == self.target:
                self.outward.send(datagram, caller)
            else:
                caller = sender
                self.inward.send(datagram, self.target)


def start(peer, opening):
    """Returns a function that sleeps until so many seconds after the start."""
    wait_until("the music starts", lambda: peer.ask(f"start {opening}") == "ok bar=1\n")
    began = time.monotonic()
    return lambda seconds: time.sleep(max(began + seconds - time.monotonic(), 0))


def insist(peer, command):
    deadline = time.monotonic() + 3
    while (reply := peer.ask(command)).startswith(("refused listening", "refused cut_off")):
        assert time.monotonic() < deadline, reply
        time.sleep(0.02)
    return reply


def distance(peer, reply):
    """The seconds until the barline that a reply ends in, at the present tempo and meter."""
    at = peer.where()
    beats = (int(reply.split("=")[-1]) - at["bar"]) * at["meter"] - (at["beat"] - 1)
    return beats * 60 / at["tempo"]


def expect_safe(ann, reply, bars):
    assert reply in [f"ok bar={bar}\n" for bar in bars] and distance(ann, reply) >= 0.95, reply
    time.sleep(5)
    assert all(abs(told["lag_ms"]) <= 50 for told in ann.told)


def plan(peer, count):
    for bar in range(10001, 10001 + count):
        assert peer.ask(f"tempo 100 at {bar}") == f"ok bar={bar}\n"


def after_freeze():
    ann = Peer()
    bob = Peer([ann.port])
    cat = Peer([ann.port, bob.port])
    until = start(ann, "120 4")
    until(5)
    cat.process.send_signal(signal.SIGSTOP)
    until(18.5)
    assert ann.ask("tempo 180") == "ok bar=11\n"
    until(60)
    cat.process.send_signal(signal.SIGCONT)
    expect_safe(ann, insist(cat, "tempo 90"), range(42, 46))


def after_outage(missed, bars):
    cat = Peer()
    link = Link(cat, delay=0.005)
    ann = Peer([link.port])
    Peer([ann.port])
    until = start(ann, "120 4")
    until(5)
    link.inward.is_cut = link.outward.is_cut = True
    until(6.5)
    assert ann.ask(missed) == "ok bar=5\n"
    until(45)
    link.inward.is_cut = link.outward.is_cut = False
    expect_safe(ann, insist(cat, "tempo 90"), bars)


def speeding_up(kbits, per_second, limit):
    ann = Peer()
    bob = Peer([Link(ann, delay=0.02, kbits=kbits, longest=5).port])
    until = start(ann, "120 1")
    until(3)
    plan(ann, 400)
    furthest = 0
    for i in range(20 * per_second):
        until(20 + i / per_second)
        reply = ann.ask(f"tempo {120 + i / 100:.2f}")
        assert reply.startswith("ok "), reply
        furthest = max(furthest, distance(ann, reply))
    time.sleep(1)
    assert bob.ask("plan") == ann.ask("plan")
    print(f"at {kbits} kbit/s, a barline was up to {furthest:.2f} s away")
    assert furthest <= limit


def beside_newcomer():
    ann = Peer()
    bob = Peer([ann.port])
    start(ann, "120 1")
    plan(ann, 10000)
    wait_until("Bob has the plan", lambda: bob.ask("plan 20000") != "changes\n")
    time.sleep(15)
    began, furthest = time.monotonic(), 0
    cat = Peer([Link(ann, kbits=1000).port])
    while not cat.told:
        assert time.monotonic() - began <= 45
        furthest = max(furthest, distance(ann, ann.ask("tempo 120 at 1")))
        time.sleep(0.02)
    print(f"joining took {time.monotonic() - began:.0f} s, with barlines up to {furthest:.2f} s away")
    assert furthest <= 2


def failing_one_way():
    ann = Peer()
    link = Link(ann)
    Peer([ann.port])
    Peer([link.port])
    until = start(ann, "120 1")
    for tenth in range(101):
        until(5 + tenth / 10)
        link.outward.delay = tenth * 0.04
    until(21)
    assert distance(ann, ann.ask("tempo 120 at 1")) >= 9
    link.outward.is_cut = True
    for seconds in [36, 81]:
        until(seconds)
        assert ann.where()["peers"] == 1 and distance(ann, ann.ask("tempo 120")) <= 1.55


with ThreadPoolExecutor(8) as pool:
    for case in [
        pool.submit(after_freeze),
        pool.submit(after_outage, "tempo 180", range(34, 37)),
        pool.submit(after_outage, "tempo 60", [15, 16]),
        pool.submit(speeding_up, 1000, 25, limit=2),
        pool.submit(speeding_up, 256, 10, limit=3),
        pool.submit(beside_newcomer),
        pool.submit(failing_one_way),
    ]:
        case.result()
