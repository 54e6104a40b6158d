#!/usr/bin/env python3
"""Times the built server on searches that have a great many dead ends."""
import time

from harness import Client, load, span, start_server


def book(jobs):
    """Each job is a name, a place, its times, a skill and the person who is on it."""
    load([f"JOB {job} - {place} {times} {skill}" for job, place, times, skill, _ in jobs])
    load([f"ASSIGN {job} {person}" for job, *_, person in jobs])


def first_chain(vacancy, depth, seconds=5):
    """Returns None if the search ends without one."""
    desk, began = Client(), time.monotonic()
    assert desk.timed(f"COVER {vacancy} {depth}") == "OK"
    while True:
        sent = time.monotonic()
        head, chains = desk.listing("FETCH 1")
        assert time.monotonic() - sent < 3, "a FETCH took much more than a second"
        assert time.monotonic() - began < seconds, "the search took too long"
        if chains or head == "OK 0 end":
            return chains[0] if chains else None


def crowd(day, people, skill):
    """Everyone with the skill has a job at the clinic that starts as the day's vacancy ends."""
    load([f"INTERPRETER {person} {skill} 15" for person in people])
    book([(f"{day}{person}", "clinic", span(day * 1_440 + 600, 60), skill, person) for person in people])
    load([f"JOB v{day} - court {span(day * 1_440 + 540, 60)} {skill}"])


def hidden_chain():
    """It runs past the crowd of the first day."""
    load(["INTERPRETER r0 asl,k1 15"] + [f"INTERPRETER r{i} k{i},k{i + 1} 15" for i in range(1, 7)])
    book([(f"s{i}", "clinic", span(600, 60), f"k{i}", f"r{i - 1}") for i in range(1, 7)])
    assert first_chain("v0", 7) == "1 r0:v0:s1 r1:s1:s2 r2:s2:s3 r3:s3:s4 r4:s4:s5 r5:s5:s6 r6:s6:-"


def long_job():
    """It's on the second day, when that crowd is free."""
    nine = 1_440 + 540
    load([f"INTERPRETER {who} 15" for who in ("ann asl,legal,tactile", "bea asl,legal", "cy asl,legal")])
    book([("trial", "court", span(nine, 480), "legal", "cy")] + [
        (f"{who}{i + 1}", "court", span(nine + 75 * i, 60), "tactile" if (who, i) == ("ann", 5) else "asl", who)
        for who in ("ann", "bea")
        for i in range(6)
    ])
    jobs = [f"bea{i}" for i in range(1, 7)]
    assert first_chain("trial", 7) == f"1 bea:trial:{','.join(jobs)} " + " ".join(f"p0:{job}:-" for job in jobs)


server = start_server()
try:
    load(["TRAVEL court clinic 30"])
    crowd(0, [f"p{i}" for i in range(100)], "asl")
    assert first_chain("v0", 16) is None
    hidden_chain()
    long_job()

    # The largest crowd takes longer, and has the longest names.
    crowd(2, [f"q{i}".ljust(63, "x") for i in range(1_860)], "bsl")
    assert first_chain("v2", 16, seconds=120) is None

    # A small crowd doesn't, however many other people there are.
    crowd(3, [f"t{i}" for i in range(30)], "lsf")
    assert first_chain("v3", 16) is None
finally:
    server.kill()
