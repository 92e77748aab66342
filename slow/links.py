#!/usr/bin/env python3
"""Real peers make changes after freezes and outages, and over thin and failing links.

This takes a minute and a half. Run it as `PROGRAM=tmp/main slow/links.py`.
"""
import signal
import sys
import time
from concurrent.futures import ThreadPoolExecutor
from pathlib import Path

sys.path.insert(0, str(Path(__file__).parent.parent / "test"))
from harness import Peer, Relay, wait_until


def start(peer, opening):
    """Returns a function that sleeps until so many seconds after the start."""
    wait_until("the music starts", lambda: peer.ask(f"start {opening}") == "ok bar=1\n")
    began = time.monotonic()
    return lambda seconds: time.sleep(max(began + seconds - time.monotonic(), 0))


def insist(peer, command):
    deadline = time.monotonic() + 3
    while (reply := peer.ask(command)).startswith(("refused listening", "refused cut_off")):
        assert time.monotonic() < deadline, reply
        time.sleep(0.02)
    return reply


def distance(peer, reply):
    """The seconds until the barline that a reply ends in, at the present tempo and meter."""
    at = peer.where()
    beats = (int(reply.split("=")[-1]) - at["bar"]) * at["meter"] - (at["beat"] - 1)
    return beats * 60 / at["tempo"]


def expect_safe(ann, reply, bars):
    assert reply in [f"ok bar={bar}\n" for bar in bars] and distance(ann, reply) >= 0.95, reply
    time.sleep(5)
    assert all(abs(told["lag_ms"]) <= 50 for told in ann.told)


def plan(peer, count):
    for bar in range(10001, 10001 + count):
        assert peer.ask(f"tempo 100 at {bar}") == f"ok bar={bar}\n"


def after_freeze():
    ann = Peer()
    bob = Peer([ann.port])
    cat = Peer([ann.port, bob.port])
    until = start(ann, "120 4")
    until(5)
    cat.process.send_signal(signal.SIGSTOP)
    until(18.5)
    assert ann.ask("tempo 180") == "ok bar=11\n"
    until(60)
    cat.process.send_signal(signal.SIGCONT)
    expect_safe(ann, insist(cat, "tempo 90"), range(42, 46))


def after_outage(missed, bars):
    cat = Peer()
    link = Relay(cat, delay=0.005)
    ann = Peer([link.port])
    Peer([ann.port])
    until = start(ann, "120 4")
    until(5)
    link.cut()
    until(6.5)
    assert ann.ask(missed) == "ok bar=5\n"
    until(45)
    link.mend()
    expect_safe(ann, insist(cat, "tempo 90"), bars)


def speeding_up(kbits, per_second, limit):
    ann = Peer()
    bob = Peer([Relay(ann, delay=0.02, kbits=kbits, longest=5).port])
    until = start(ann, "120 1")
    until(3)
    plan(ann, 400)
    furthest = 0
    for i in range(20 * per_second):
        until(20 + i / per_second)
        reply = ann.ask(f"tempo {120 + i / 100:.2f}")
        assert reply.startswith("ok "), reply
        furthest = max(furthest, distance(ann, reply))
    time.sleep(1)
    assert bob.ask("plan") == ann.ask("plan")
    print(f"at {kbits} kbit/s, a barline was up to {furthest:.2f} s away")
    assert furthest <= limit


def beside_newcomer():
    ann = Peer()
    bob = Peer([ann.port])
    start(ann, "120 1")
    plan(ann, 10000)
    wait_until("Bob has the plan", lambda: bob.ask("plan 20000") != "changes\n")
    time.sleep(15)
    began, furthest = time.monotonic(), 0
    cat = Peer([Relay(ann, kbits=1000).port])
    while not cat.told:
        assert time.monotonic() - began <= 45
        furthest = max(furthest, distance(ann, ann.ask("tempo 120 at 1")))
        time.sleep(0.02)
    print(f"joining took {time.monotonic() - began:.0f} s, with barlines up to {furthest:.2f} s away")
    assert furthest <= 2


def failing_one_way():
    ann = Peer()
    link = Relay(ann)
    Peer([ann.port])
    Peer([link.port])
    until = start(ann, "120 1")
    for tenth in range(101):
        until(5 + tenth / 10)
        link.outward.delay = tenth * 0.04
    until(21)
    assert distance(ann, ann.ask("tempo 120 at 1")) >= 9
    link.outward.is_cut = True
    for seconds in [36, 81]:
        until(seconds)
        assert ann.where()["peers"] == 1 and distance(ann, ann.ask("tempo 120")) <= 1.55


with ThreadPoolExecutor(8) as pool:
    for case in [
        pool.submit(after_freeze),
        pool.submit(after_outage, "tempo 180", range(34, 37)),
        pool.submit(after_outage, "tempo 60", [15, 16]),
        pool.submit(speeding_up, 1000, 25, limit=2),
        pool.submit(speeding_up, 256, 10, limit=3),
        pool.submit(beside_newcomer),
        pool.submit(failing_one_way),
    ]:
        case.result()
