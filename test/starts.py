#!/usr/bin/env python3
"""Tries the starts that a scene can't: on a map the size of a city, and beside another server."""
import grids
from grids import MAP
from harness import CHAIR, DEMO_MAP, PORT, ask, serving, signed, started

TRIP = f"ROUTE rossio chiado {CHAIR}"


def restart_without_a_closed_elevator():
    rows = grids.elevator_line_rows()
    grids.write_map(rows, rests=set())
    with serving(MAP, "kept", "--first-start"):
        assert ask(signed("MARK e0 closed 1")) == "MARKED e0 closed 1\n"
    grids.write_map(rows[250:], rests=set())
    with serving(MAP, "kept", "--gone", "e0"):
        assert ask(f"ROUTE 250 251 {CHAIR}").startswith("ARRIVE 9\n")


def expect_refusal(exit_code, *arguments, port=PORT):
    with started(DEMO_MAP, *arguments, port=port) as (server, is_listening):
        assert not is_listening and server.wait(10) == exit_code, (arguments, server.returncode)


def start_beside_another_server():
    with serving(DEMO_MAP, "first", "--first-start"):
        assert ask(signed("MARK santa-justa closed 1")) == "MARKED santa-justa closed 1\n"
        expect_refusal(3, "first", port=PORT + 1)
        expect_refusal(1, "second", "--first-start")
        assert ask(TRIP).startswith("NO-ROUTE\n")

    # The first start that couldn't listen had already made its store.
    expect_refusal(2, "second", "--first-start")
    with serving(DEMO_MAP, "second"):
        assert ask(TRIP).startswith("ARRIVE 594\n")


restart_without_a_closed_elevator()
start_beside_another_server()
