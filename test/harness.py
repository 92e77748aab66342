"""Runs the built program for the scripts beside this file."""
import atexit
import heapq
import os
import random
import socket
import subprocess
import threading
import time

HOST = "127.0.0.1"


def udp_socket():
    sock = socket.socket(socket.AF_INET, socket.SOCK_DGRAM)
    sock.bind((HOST, 0))
    return sock


def port_of(sock):
    return sock.getsockname()[1]


def in_background(work):
    threading.Thread(target=work, daemon=True).start()


def wait_until(what, condition, seconds=60):
    deadline = time.monotonic() + seconds
    while not condition():
        assert time.monotonic() < deadline, f"timed out waiting until {what}"
        time.sleep(0.05)


def fields(line):
    return {name: float(value) for name, value in (word.split("=") for word in line.split()[1:])}


class Peer:
    """A running peer, and its sequencer, which records each position that it's told."""

    def __init__(self, neighbors=()):
        self.composer, self.sequencer, self.told = udp_socket(), udp_socket(), []
        self.composer.settimeout(10)
        with udp_socket() as listen, udp_socket() as control:
            self.port, self.control = port_of(listen), port_of(control)
        command = [os.environ["PROGRAM"], "--listen", f"{HOST}:{self.port}"]
        command += ["--control", str(self.control), "--sequencer", str(port_of(self.sequencer))]
        for port in neighbors:
            command += ["--peer", f"{HOST}:{port}"]
        self.process = subprocess.Popen(command, stdout=subprocess.PIPE)
        atexit.register(self.process.kill)
        assert self.process.stdout.readline() == b"ready\n"
        in_background(self.record)

    def record(self):
        while True:
            line = self.sequencer.recv(1400).decode()
            if line.startswith("position "):
                self.told.append(fields(line))

    def ask(self, command):
        self.composer.sendto(command.encode(), (HOST, self.control))
        return self.composer.recv(1400).decode()

    def where(self):
        return fields(self.ask("where"))

    def stop(self):
        self.process.terminate()
        assert self.process.wait(10) == 0
        positions = [(told["bar"], told["beat"]) for told in self.told]
        assert positions and positions == sorted(positions), "the position moved backward"


class Way:
    """One direction of a relay.

    It sends each datagram a number of times that's drawn from `copies`, and drops what would have
    to queue for over `longest`. Times are in seconds.
    """

    def __init__(self, sock, delay=0, jitter=0, copies=(1,), kbits=1e6, longest=1):
        self.sock, self.delay, self.jitter, self.copies = sock, delay, jitter, copies
        self.kbits, self.longest, self.is_cut = kbits, longest, False
        self.free_at, self.flights, self.changed = 0, [], threading.Condition()
        in_background(self.deliver)

    def send(self, datagram, to):
        now = time.monotonic()
        if self.is_cut or self.free_at - now > self.longest:
            return
        self.free_at = max(self.free_at, now) + (len(datagram) + 28) * 8 / self.kbits / 1000
        with self.changed:
            for _ in range(random.choice(self.copies)):
                due = self.free_at + self.delay + random.uniform(0, self.jitter)
                heapq.heappush(self.flights, (due, datagram, to))
            self.changed.notify()

    def deliver(self):
        with self.changed:
            while True:
                while self.flights and self.flights[0][0] <= time.monotonic():
                    self.sock.sendto(*heapq.heappop(self.flights)[1:])
                self.changed.wait(self.flights[0][0] - time.monotonic() if self.flights else None)


class Relay:
    """Stands between one peer and whichever other peer writes to it. It takes a Way's options."""

    def __init__(self, peer, **options):
        self.sock, self.target = udp_socket(), (HOST, peer.port)
        self.port = port_of(self.sock)
        self.inward, self.outward = Way(self.sock, **options), Way(self.sock, **options)
        in_background(self.run)

    def run(self):
        caller = None
        while True:
            datagram, sender = self.sock.recvfrom(2000)
            if sender == self.target:
                self.outward.send(datagram, caller)
            else:
                caller = sender
                self.inward.send(datagram, self.target)

    def cut(self):
        self.inward.is_cut = self.outward.is_cut = True

    def mend(self):
        self.inward.is_cut = self.outward.is_cut = False


def are_together(peers, seconds=0.005):
    """Whether each peer's position is between two that the first gives just before and after."""
    for other in peers[1:]:
        before, theirs, after = peers[0].where(), other.where(), peers[0].where()
        if any("bar" not in at for at in (before, theirs, after)):
            return False
        if len({(at["bar"], at["meter"], at["tempo"]) for at in (before, theirs, after)}) > 1:
            return False
        slack = seconds * theirs["tempo"] / 60
        if not before["beat"] - slack <= theirs["beat"] <= after["beat"] + slack:
            return False
    return True
