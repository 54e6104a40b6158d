#!/usr/bin/env python3
"""Runs the built server with its full quota of interpreters, all booked in the same hours.

The test runner sets PROGRAM and PORT. JOBS is how many jobs to load, three a day for each person.
"""
import datetime
import os
import time
from concurrent.futures import ThreadPoolExecutor

from harness import ALWAYS, Client, load, start_server

JOBS = int(os.environ.get("JOBS", 6_000))
RUNGS = 16  # The deepest chain, which only these specialists can make.
GENERALISTS = 2_000 - RUNGS
PLACES = 20
PLAN_DAYS = range(400, 417)


def hours(day, start, end):
    date = datetime.date(2090, 3, 1) + datetime.timedelta(day)
    return f"{date}T{start:02}:00Z {date}T{end:02}:00Z"


def load_roster():
    load(["CLIENT kim"])
    load([f"TRAVEL s{a} s{b} {10 + a + b}" for a in range(PLACES) for b in range(a)])
    load([f"INTERPRETER p{i} asl 10" for i in range(GENERALISTS)])
    load([f"INTERPRETER r{i} asl,k{i},k{i + 1} 10" for i in range(RUNGS)])

    # The last specialist is the only person who is free.
    booked = [(f"rung{i + 1}", f"r{i}", "s0", hours(0, 9, 10), f"k{i + 1}") for i in range(RUNGS - 1)]
    for n in range(JOBS - RUNGS - 2):
        turn, person = divmod(n, GENERALISTS)
        start = 9 + 2 * (turn % 3)
        booked.append((f"j{n}", f"p{person}", f"s{n % PLACES}", hours(turn // 3, start, start + 1), "asl"))

    load([f"JOB {job} kim {place} {span} {skill}" for job, _, place, span, skill in booked])
    load([f"ASSIGN {job} {person}" for job, person, *_ in booked])
    load([
        f"JOB rung0 kim s0 {hours(0, 9, 10)} k0",
        f"JOB plain kim s0 {hours(0, 9, 10)} asl",
        f"JOB long kim s0 {hours(0, 9, 14)} asl",
    ])


def search_and_commit():
    desk = Client()
    assert desk.timed("COVER long 16") == "OK"
    assert desk.listing("FETCH 1000") == ("OK 0 end", [])

    assert desk.timed("COVER plain 16") == "OK"
    chains = []
    while len(chains) < 2_000:
        chains += desk.listing("FETCH 1000")[1]
    lengths = [len(chain.split()) - 1 for chain in chains]
    # The free specialist can stand in for any generalist, and for one other specialist.
    assert lengths[:2_000] == [1] + [2] * (GENERALISTS + 1) + [3] * (2_000 - GENERALISTS - 2)
    assert desk.timed(f"DECLINE r{RUNGS - 1}") == "OK"
    assert desk.listing("FETCH 1000") == ("OK 0 end", [])

    assert desk.timed("COVER rung0 16") == "OK"
    head, chains = desk.listing("FETCH 1000")
    assert head == "OK 1 end" and len(chains[0].split()) == 1 + RUNGS
    assert desk.timed("TRY 1").startswith("OK r0,r1,")
    assert desk.timed("PREVIEW SHOW rung0").endswith(" 1/1 r0")
    for i in range(RUNGS):
        assert desk.ask(f"AGREE r{i}").startswith("OK")
    assert desk.timed("COMMIT") == "OK"


def plan_in_full():
    """Keeps 16 of the deepest chains, and commits them with one more that's being tried."""
    days = PLAN_DAYS
    load([f"JOB d{day}.{i} kim s0 {hours(day, 9, 10)} k{i}" for day in days for i in range(RUNGS)])
    load([f"ASSIGN d{day}.{i + 1} r{i}" for day in days for i in range(RUNGS - 1)])

    desk = Client()
    for kept, day in enumerate(days, 1):
        ask = desk.timed if kept >= 16 else desk.ask
        assert ask(f"COVER d{day}.0 16") == "OK"
        assert desk.listing("FETCH 1000")[0] == "OK 1 end"
        assert ask("TRY 1").startswith("OK r0,r1,")
        assert ask("KEEP") == (f"OK {kept}" if kept <= 16 else "ERR full plan")

    assert [line.split()[1] for line in desk.listing("PLAN")[1]] == ["ok"] * 16
    gains, loses = (",".join(f"d{day}.{i}" for day in days) for i in (0, 1))
    assert desk.listing("CALLS")[1][0] == f"r0 {gains} {loses} waiting"
    assert desk.timed("PREVIEW SHOW d416.0").endswith(" 1/1 r0")
    assert desk.timed("DECLINE p0 d416.0") == "OK"
    for i in range(RUNGS):
        assert desk.ask(f"AGREE r{i}").startswith("OK")
    assert desk.timed("COMMIT") == "OK"


def check_and_clear_plan():
    """Canceling the plan's jobs leaves room in the quota for those of the later steps."""
    desk = Client()
    seats = [(f"d{day}.{i}", f"r{i}") for day in PLAN_DAYS for i in range(RUNGS)]
    assert all(desk.ask(f"SHOW {job}").endswith(f" 1/1 {person}") for job, person in seats)
    load([f"CANCEL {job}" for job, _ in seats])


def search_in_vain():
    """The free person is too far from every job, which the search can only learn by trying."""
    desk, other = Client(), Client()
    for request in [f"JOB far - island {hours(0, 7, 8)} k16", "ASSIGN far r15"]:
        assert desk.ask(request).startswith("OK")

    assert desk.timed("COVER plain 16") == "OK"
    with ThreadPoolExecutor(1) as pool:
        fetch = pool.submit(desk.listing, "FETCH 1")
        time.sleep(0.05)
        assert other.timed("SHOW plain").endswith(" 0/1 -")
        assert not fetch.done(), "a long search held up another coordinator"
        assert fetch.result()[0].startswith("OK 0 more ")
    assert desk.ask("CANCEL far") == "OK"


def leave_begun_jobs():
    """Everyone comes off a job at once, and those who are then free are too far from every job."""
    began = datetime.datetime.now(datetime.timezone.utc)
    under_way, soon = (
        " ".join(f"{began + datetime.timedelta(hours=hour):%Y-%m-%dT%H:%MZ}" for hour in (start, start + 1))
        for start in (0, 3)
    )
    people = [f"p{i}" for i in range(GENERALISTS)] + [f"r{i}" for i in range(RUNGS)]
    near = people[:1_000]
    load(["TRAVEL s0 annex 30"])
    load([f"JOB left-{person} - {'annex' if person in near else 'island'} {under_way} -" for person in people])
    load([f"ASSIGN left-{person} {person}" for person in people])
    load([f"CANCEL left-{person}" for person in people])
    load([f"JOB soon-{job} - s0 {soon} -" for job in near + ["open"]])
    load([f"ASSIGN soon-{person} {person}" for person in near])

    desk = Client()
    assert desk.timed("COVER soon-open 16") == "OK"
    assert desk.listing("FETCH 1") == ("OK 0 end", [])
    assert desk.timed("ASSIGN soon-open r0") == "ERR clash r0 soon-open left-r0"
    assert desk.timed("TRAVEL s0 annex 180") == "ERR clash p0 soon-p0 left-p0"
    assert desk.timed("TRAVEL s0 annex 60") == "OK"
    load([f"CANCEL soon-{job}" for job in near + ["open"]])


def prepare_slowly():
    """Half of the people are free, and each lacks only the last of the jobs' 32 long skills."""
    common = ["asl"] + [f"skill{i}".ljust(64, "x") for i in range(30)]
    needed, lacking = ",".join(common + ["rare"]), ",".join(common + ["other"])
    half = GENERALISTS // 2
    load([f"INTERPRETER p{i} {needed if i < half else lacking} 10" for i in range(GENERALISTS)])
    load([f"JOB wide{i} kim s0 {hours(365, 9, 10)} {needed}" for i in range(half + 1)])
    load([f"ASSIGN wide{i} p{i}" for i in range(half)])

    desk, other = Client(), Client()
    with ThreadPoolExecutor(1) as pool:
        cover = pool.submit(desk.timed, f"COVER wide{half} 16")
        time.sleep(0.05)
        assert other.timed("SHOW plain").endswith(" 0/1 -")
        assert not cover.done(), "a slow start to a search held up another coordinator"
        assert cover.result() == "OK"
    assert desk.listing("FETCH 1") == ("OK 0 end", [])
    assert desk.ask(f"CANCEL wide{half}") == "OK"


def fetch_in_time():
    """It's another search in vain, and each candidate has to be checked against 32 clients."""
    clients = [f"client{i}".rjust(64, "x") for i in range(32)]
    people = [f"p{i}" for i in range(GENERALISTS)]
    load([f"CLIENT {client}" for client in clients])
    load([f"PREFERENCE {client} {person} preferred" for client in clients for person in people])
    load([f"JOB forum-{job} {','.join(clients)} s0 {hours(366, 9, 10)} asl" for job in people + ["open"]])
    load([f"ASSIGN forum-{person} {person}" for person in people])
    load([f"JOB far{i} - island {hours(366, 7, 8)} -" for i in range(RUNGS)])
    load([f"ASSIGN far{i} r{i}" for i in range(RUNGS)])

    desk = Client()
    assert desk.timed("COVER forum-open 16") == "OK"
    began = time.monotonic()
    assert desk.timed("FETCH 1").startswith("OK 0 more ")
    assert time.monotonic() - began < 3, "a FETCH took much more than a second"
    assert desk.ask("CANCEL forum-open") == "OK"


def change_schedules():
    desk = Client()
    assert desk.ask("INTERPRETER one-too-many - 0") == "ERR full interpreters"
    assert desk.listing("INTERPRETERS")[0] == "OK 2000"
    assert desk.timed("TRAVEL s0 s4 20") == "OK"
    assert desk.timed(f"INTERPRETER p{GENERALISTS - 1} asl 11") == "OK"
    assert desk.timed(f"RETIME j0 {hours(0, 9, 12)}").startswith("ERR clash p0 j0 ")
    assert desk.timed(f"RETIME j0 {hours(0, 8, 9)}") == "OK 1"
    assert desk.listing(f"VACANCIES {ALWAYS}")[0] == "OK 2"
    booked = desk.listing(f"SCHEDULE p0 {ALWAYS}")[0]
    assert desk.listing(f"ABSENT p0 {ALWAYS}")[0] == booked
    assert len(desk.listing("PREFERENCE kim p1 excluded")[1]) >= 3


server = start_server()
try:
    load_roster()
    search_in_vain()
    search_and_commit()
    plan_in_full()
    server.kill()
    server.wait()

    server = start_server()
    assert Client().ask("SHOW rung15").endswith(" 1/1 r15")
    check_and_clear_plan()
    leave_begun_jobs()
    prepare_slowly()
    fetch_in_time()
    change_schedules()
    server.terminate()
    assert server.wait(30) == 0
finally:
    server.kill()
