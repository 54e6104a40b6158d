#!/usr/bin/env python3
"""Fills the built server to each quota in NOTES.md, and checks that it refuses just the next one.

The quotas on routes, preferences and jobs take minutes, and are only run if FULL is set.
"""
import os

from harness import ALWAYS, Client, load, span, start_server

IS_FULL = "FULL" in os.environ


def longest(name):
    return name.ljust(64, "x")


WIDE_CLIENTS = [longest(f"c{i}") for i in range(32)]
WIDE_SKILLS = ",".join(longest(f"k{i}") for i in range(32))


def expect(*exchanges):
    desk = Client()
    for request, reply in exchanges:
        assert desk.timed(request) == reply, (request, reply)


def listed(request):
    """Returns the first word of each line."""
    return [line.split()[0] for line in Client().listing(request)[1]]


def fill_clients():
    load([f"CLIENT {name}" for name in WIDE_CLIENTS] + [f"CLIENT c{i}" for i in range(100_000 - 32)])
    expect(("CLIENT extra", "ERR full clients"), ("CLIENT c0", "OK"))


def fill_absences():
    people = 2_000 - 1 if IS_FULL else 2
    load([f"INTERPRETER p{i} - 0" for i in range(2_000 - 1)])
    load([f"ABSENT p{i} {hour}" for hour in [span(10 * n, 5) for n in range(1_000)] for i in range(people)])
    expect(
        (f"JOB night - hall {span(-60, 60)} -", "OK 1"),
        ("ASSIGN night p0", "OK"),
        (f"ABSENT p0 {span(-60, 60)}", "ERR full absences"),
        ("SHOW night", f"OK night - hall {span(-60, 60)} - 1/1 p0"),
        (f"PRESENT p0 {span(1, 1)}", "ERR full absences"),  # It would split one in two.
        (f"ABSENT p0 {span(0, 6)}", "OK 0"),  # It replaces one.
    )
    assert len(listed("ABSENCES p0")) == 1_000

    expect((f"PRESENT p0 {span(0, 6)}", "OK"))
    assert listed(f"ABSENT p0 {span(-60, 60)}") == ["night"]
    desk = Client()
    assert desk.timed("COVER night 16") == "OK"
    assert desk.listing("FETCH 1000")[0] == "OK 1000 more 1"
    expect(("CANCEL night", "OK"))


def fill_session():
    """Any two of the free people can work the job, which makes millions of chains."""
    desk, numbers = Client(), []
    assert desk.ask(f"JOB pair - hall {span(-600, 120)} -") == "OK 2"
    assert desk.timed("COVER pair 2") == "OK"
    while len(numbers) < 10_000:
        chains = desk.listing("FETCH 700")[1]
        assert len(chains) <= 700
        numbers += [int(chain.split()[0]) for chain in chains]
    assert numbers == list(range(1, 10_001))
    assert desk.ask("FETCH 1") == "ERR full chains"
    assert desk.ask("TRY 10000").startswith("OK ")

    assert desk.timed("DECLINE p0") == "OK"
    assert desk.ask("FETCH 1").startswith("OK ")
    expect(("CANCEL pair", "OK"))


def fill_listings():
    """Every name and list is as long as it can be, so a listing has over 40 MB."""
    names = [longest(f"j{i}") for i in range(10_001)]
    jobs = [
        f"JOB {name} {','.join(WIDE_CLIENTS)} {longest('hall')} {span(60 * i, 60)} {WIDE_SKILLS}"
        for i, name in enumerate(names)
    ]
    all_but_last = span(0, 60 * 10_000)

    load([f"INTERPRETER ann {WIDE_SKILLS} 0"] + jobs)
    assert listed(f"VACANCIES {all_but_last}") == names[:-1]
    expect((f"VACANCIES {ALWAYS}", "ERR long"))

    # The jobs that someone is taken off are all listed, however many there are.
    for request, undo in [
        (f"ABSENT ann {ALWAYS}", (f"PRESENT ann {ALWAYS}", "OK")),
        (f"PREFERENCE {WIDE_CLIENTS[-1]} ann excluded", (f"PREFERENCE {WIDE_CLIENTS[-1]} ann neutral", "OK 0")),
    ]:
        load([f"ASSIGN {name} ann" for name in names])
        assert listed(f"SCHEDULE ann {all_but_last}") == names[:-1]
        expect((f"SCHEDULE ann {ALWAYS}", "ERR long"))
        assert listed(request) == names
        expect((f"SCHEDULE ann {ALWAYS}", "OK 0"), undo)


def fill_preferences():
    load([f"PREFERENCE c{client} p{i} preferred" for client in range(1_000) for i in range(1_000)])
    expect(
        ("PREFERENCE c0 ann preferred", "ERR full preferences"),
        ("PREFERENCE c0 ann neutral", "OK 0"),
        ("PREFERENCE c0 p0 excluded", "OK 0"),
        ("PREFERENCE c0 p1 neutral", "OK 0"),
        ("PREFERENCE c0 ann excluded", "OK 0"),
    )
    assert len(listed("PREFERENCES c0")) == 1_000


def fill_routes():
    load([f"TRAVEL a{one} b{other} 30" for one in range(1_000) for other in range(1_000)])
    expect(("TRAVEL a0 a1 30", "ERR full routes"), ("TRAVEL a0 b0 40", "OK"), ("TRAVEL b0 a0 20", "OK"))


def fill_jobs():
    load([f"JOB n{i} c0 a0 {span(i, 60)} -" for i in range(500_000 - 10_001)])
    extra = f"JOB extra c0 a0 {span(0, 60)} -"
    expect((extra, "ERR full jobs"), ("CANCEL n0", "OK"), (extra, "OK 1"), (f"VACANCIES {ALWAYS}", "ERR long"))


def check_after_restart():
    expect(("CLIENT extra", "ERR full clients"), (f"ABSENT p1 {span(-60, 60)}", "ERR full absences"))
    if IS_FULL:
        expect(
            ("PREFERENCE c1 ann preferred", "ERR full preferences"),
            ("TRAVEL a0 a1 30", "ERR full routes"),
            (f"JOB n0 c0 a0 {span(0, 60)} -", "ERR full jobs"),
        )


server = start_server()
try:
    fill_clients()
    fill_absences()
    fill_session()
    fill_listings()
    if IS_FULL:
        fill_preferences()
        fill_routes()
        fill_jobs()
    server.kill()
    server.wait()

    server = start_server()
    check_after_restart()
    server.terminate()
    assert server.wait(30) == 0
finally:
    server.kill()
