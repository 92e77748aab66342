#!/usr/bin/env python3
"""A peer that can't be launched says why, and leaves the one whose port it wanted alone."""
import os
import subprocess

from harness import HOST, Peer, port_of, udp_socket


def expect_failure(status, complaint, *options):
    command = [os.environ["PROGRAM"], *map(str, options)]
    ended = subprocess.run(command, capture_output=True, text=True, timeout=10)
    assert ended.returncode == status and complaint in ended.stderr, ended
    assert "ready" not in ended.stdout, ended


ann = Peer()
with udp_socket() as spare:
    free = port_of(spare)
expect_failure(2, "--control", "--listen", f"{HOST}:{free}")
expect_failure(1, "already in use", "--listen", f"{HOST}:{ann.port}", "--control", free)
expect_failure(1, "already in use", "--listen", f"{HOST}:{free}", "--control", ann.control)
assert ann.ask("where") == "waiting peers=0\n"
