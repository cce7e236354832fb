#!/usr/bin/env python3
"""Kills the built server while it saves marks, and cuts the files that it leaves."""
import contextlib
import os
import random
import shutil
import threading

from harness import DEMO_MAP, ask, connect, signed, started


def cut_each_file_at_each_byte():
    with started(DEMO_MAP, "whole", "--first-start"):
        assert ask(signed("MARK santa-justa closed 1")) == "MARKED santa-justa closed 1\n"
    for name in os.listdir("whole"):
        with open(f"whole/{name}", "rb") as file:
            used = len(file.read().rstrip(b"\0"))  # The rest is room to grow.
        step = 64 if name == "receipt" else 1  # src/receipts.tests cuts that at each byte.
        for size in [None, *range(0, used + 1, step)]:
            shutil.rmtree("cut", ignore_errors=True)
            shutil.copytree("whole", "cut")
            os.remove(f"cut/{name}") if size is None else os.truncate(f"cut/{name}", size)
            with started(DEMO_MAP, "cut") as (server, is_listening):
                if is_listening:
                    assert ask("STATUS santa-justa").startswith("ELEVATOR santa-justa closed 1 "), (name, size)
                else:
                    assert server.wait() == 4 and b"restore" in server.stderr.read().lower(), (name, size)


def mark_until_killed(confirmed):
    """Returns the number of the last mark that was confirmed."""
    with connect() as client, contextlib.suppress(TimeoutError, ConnectionRefusedError):
        client.settimeout(0.2)
        while True:
            client.send(f"t {signed(f'MARK castelo closed {confirmed + 1}')}".encode().ljust(256))
            assert client.recv(256).startswith(b"t MARKED ")
            confirmed += 1
    return confirmed


def kill_during_marks():
    rng, confirmed = random.Random(1), 0
    for run in range(40):
        with started(DEMO_MAP, "data", *([] if run else ["--first-start"])) as (server, is_listening):
            assert is_listening, server.stderr.read()
            saved = int(ask("STATUS castelo").split()[3])
            assert confirmed <= saved <= confirmed + 1, (confirmed, saved)
            killer = threading.Timer(rng.uniform(0, 0.05), server.kill)
            killer.start()
            confirmed = mark_until_killed(saved)
            killer.join()


cut_each_file_at_each_byte()
kill_during_marks()
