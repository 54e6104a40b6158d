#!/usr/bin/env python3
"""Runs the built server with schedules that are packed with the shortest jobs."""
import time

from harness import Client, load, span, start_server

PEOPLE = 10


def book(day, places):
    """Gives everyone a job in each minute for which there's a place."""
    jobs = [(f"j{day}.{i}.{minute}", i, minute, place) for i in range(PEOPLE) for minute, place in enumerate(places) if place]
    load([f"JOB {job} - {place} {span(day * 1_440 + minute, 1)} -" for job, _, minute, place in jobs])
    load([f"ASSIGN {job} p{i}" for job, i, *_ in jobs])


def expect_quickly(request, reply):
    """No other write can be saved while it runs."""
    desk, began = Client(), time.monotonic()
    assert desk.timed(request).startswith(reply)
    assert time.monotonic() - began < 1, f"{request} held up every other write"


def slow_a_route():
    load(["TRAVEL hall clinic 5"])
    book(0, ["hall"] * 1_440)
    expect_quickly("TRAVEL hall clinic 6", "OK")


server = start_server()
try:
    load([f"INTERPRETER p{i} - 0" for i in range(PEOPLE)])
    slow_a_route()
finally:
    server.kill()
