#!/usr/bin/env python3
"""Runs the built server with schedules that are packed with the shortest jobs."""
import time

from harness import Client, load, span, start_server

PEOPLE = 10


def book(first_minute, places, people=PEOPLE):
    """Gives each person a job of one minute at each place in turn. None is a minute off."""
    stops = [(minute, place) for minute, place in enumerate(places, first_minute) if place]
    jobs = [(f"j{minute}.p{i}", f"p{i}", place, span(minute, 1)) for minute, place in stops for i in range(people)]
    load([f"JOB {job} - {place} {times} -" for job, _, place, times in jobs])
    load([f"ASSIGN {job} {person}" for job, person, _, _ in jobs])


def expect_quickly(request, reply):
    """No other write can be saved while it runs."""
    desk, began = Client(), time.monotonic()
    assert desk.timed(request).startswith(reply)
    assert time.monotonic() - began < 1, f"{request} held up every other write"


def slow_routes():
    """Each layout is a day's places, and the minutes that it leaves for a trip from a to b."""
    layouts = [
        (["a"] * 1_440, 720),
        (["a"] * 720 + [None] * 6 + ["b"] * 720, 6),
        (["a"] * 360 + ["c"] * 719 + ["b"] * 360, 719),
        (["a", None, "b", None] * 360, 1),
    ]
    for n, (places, spare) in enumerate(layouts):
        a, b, c = (f"{place}{n}" for place in "abc")
        load([f"TRAVEL {route} 0" for route in (f"{a} {b}", f"{a} {c}", f"{b} {c}")])
        book(n * 7 * 1_440, [place and f"{place}{n}" for place in places])
        for route in (f"{a} {b}", f"{b} {a}"):
            expect_quickly(f"TRAVEL {route} {spare}", "OK")
            if spare < 720:
                expect_quickly(f"TRAVEL {route} {spare + 1}", "ERR clash ")
            expect_quickly(f"TRAVEL {route} 0", "OK")


def retime_in_a_crowd():
    """A pair's job of 24 hours is moved among their jobs of one minute, 36 hours of them each side."""
    first, side, day = 100 * 1_440, 2_160, 1_440
    book(first, ["hall"] * side + [None] * (day + 1) + ["hall"] * side, people=2)
    start = first + side
    load([f"JOB vigil - hall {span(start, day)} -"])
    for person in ("p0", "p1"):  # In turn, since a refusal names the first of the team.
        load([f"ASSIGN vigil {person}"])
    expect_quickly(f"RETIME vigil {span(start + 1, day)}", "OK 2")
    expect_quickly(f"RETIME vigil {span(start + 2, day)}", f"ERR clash p0 vigil j{start + day + 1}.p0")
    expect_quickly(f"RETIME vigil {span(first, day)}", f"ERR clash p0 vigil j{first}.p0")


server = start_server()
try:
    load([f"INTERPRETER p{i} - 0" for i in range(PEOPLE)])
    slow_routes()
    retime_in_a_crowd()
finally:
    server.kill()
