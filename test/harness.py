"""Starts the built server and talks to it. The test runner sets PROGRAM and PORT."""
import datetime
import os
import socket
import subprocess
import time
from concurrent.futures import ThreadPoolExecutor

TOKEN = "0123456789abcdef0123"
PORT = int(os.environ["PORT"])
ALWAYS = "1970-01-01T00:00Z 9999-12-31T23:59Z"


def span(start, minutes):
    first = datetime.datetime(2090, 3, 1)
    times = [first + datetime.timedelta(minutes=minute) for minute in (start, start + minutes)]
    return " ".join(f"{moment:%Y-%m-%dT%H:%MZ}" for moment in times)


class Client:
    def __init__(self):
        self.file = socket.create_connection(("127.0.0.1", PORT), timeout=120).makefile("rw")
        assert self.ask(f"AUTH {TOKEN}") == "OK dana"

    def ask(self, request):
        self.file.write(request + "\n")
        self.file.flush()
        return self.file.readline().strip()

    def timed(self, request):
        began = time.monotonic()
        reply = self.ask(request)
        print(f"{time.monotonic() - began:7.3f}s  {request[:60]} -> {reply[:40]}", flush=True)
        return reply

    def listing(self, request):
        head = self.timed(request)
        return head, [self.file.readline().strip() for _ in range(int(head.split()[1]))]


def start_server():
    server = subprocess.Popen(
        [os.environ["PROGRAM"], "--listen", f"127.0.0.1:{PORT}"],
        env={**os.environ, "TOKENS": f"dana:{TOKEN}"},
        stdout=subprocess.PIPE,
    )
    assert server.stdout.readline().startswith(b"listening")
    return server


def load(requests):
    """Sends the requests over many connections, so that they share their disk syncs."""

    def send_share(share):
        client = Client()
        mine = requests[share::64]
        for first in range(0, len(mine), 100):
            batch = mine[first : first + 100]
            client.file.write("".join(request + "\n" for request in batch))
            client.file.flush()
            for request in batch:
                reply = client.file.readline()
                assert reply.startswith("OK"), (request, reply)

    with ThreadPoolExecutor(64) as pool:
        list(pool.map(send_share, range(64)))
