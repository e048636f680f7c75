#!/usr/bin/env python3
"""Hangs the built broker's disk with strace, shortly before a pause is due.

A simulated process ends as soon as it quits. A real one keeps its sockets until the disk answers.
The test runner sets PROGRAM, PORT and SKIP_FILE, and starts this in an empty folder.
"""
import concurrent.futures
import datetime
import os
import pathlib
import shutil
import socket
import subprocess
import sys
import time

TOKENS = {
    "OFFICE_TOKENS": "records:token-for-testing-office",
    "CREW_TOKENS": "mowers:token-for-testing-mowers,diggers:token-for-testing-diggers",
}


def start_server(port):
    command = [os.environ["PROGRAM"], "--listen", f"127.0.0.1:{port}", "--data", f"data{port}"]
    command += ["--distances", "distances.csv"]
    server = subprocess.Popen(command, env=os.environ | TOKENS, stdout=subprocess.PIPE)
    assert server.stdout.readline().startswith(b"listening on")
    return server


class Client:
    def __init__(self, port):
        self.socket = socket.create_connection(("127.0.0.1", port), timeout=5)
        self.stream = self.socket.makefile("rw")

    def ask(self, line, *replies):
        print(line, file=self.stream, flush=True)
        for reply in replies:
            assert self.stream.readline() == reply + "\n"
        return self

    def expect_close(self, deadline, last_words=""):
        self.socket.settimeout(max(deadline - time.time(), 0.1))
        assert self.stream.read() == last_words


def hang(server, call, seconds):
    """Holds the server's next use of a system call."""
    command = ["strace", "-f", "-o", os.devnull, "-p", str(server.pid), "-e", f"trace={call}"]
    command += ["-e", f"inject={call}:delay_enter={seconds}s:when=1"]
    tracer = subprocess.Popen(command, stderr=subprocess.PIPE, text=True)
    if "attached" not in (line := tracer.stderr.readline()):
        skip(line)
    return tracer


def skip(reason):
    pathlib.Path(os.environ["SKIP_FILE"]).write_text(f"strace can't be used: {reason}")
    sys.exit(0)


def check(port, due_in, call, diggers_move):
    server, tracer = start_server(port), None
    try:
        office = Client(port).ask("OFFICE token-for-testing-office", "OK")
        diggers = Client(port).ask("CREW token-for-testing-diggers", "OK", "GONE")
        mowers = Client(port).ask("CREW token-for-testing-mowers", "OK", "GONE")
        mowers.ask("AT chapel 92", "OK", "WORK chapel")
        stranger = Client(port)

        due = int(time.time()) + due_in
        start = datetime.datetime.fromtimestamp(due + 300, datetime.timezone.utc)
        details = f"lee gate/1 {start:%Y-%m-%dT%H:%M:%SZ} 2099-01-01T00:00:00Z 50"
        office.ask(f"PUBLISH {details}", "OK")
        assert mowers.stream.readline() == f"SERVICE {details}\n"

        tracer = hang(server, call, due_in + 18)
        if diggers_move:
            diggers.ask("AT meadow 80")
        for client in (mowers, office, stranger):
            client.expect_close(due + 12.5)
        diggers.expect_close(due + 12.5, "ERR down\n" if diggers_move else "")
        print(f"with {call} hung, all were closed {time.time() - due:.1f} s after the pause was due")

        time.sleep(1)
        with socket.socket() as late:
            assert late.connect_ex(("127.0.0.1", port)) != 0, "it's still listening"
        assert server.wait(timeout=due_in + 30) == 1

        server = start_server(port)
        told = ("OK", f"SERVICE {details}", "PAUSE chapel TRY rose meadow")
        Client(port).ask("CREW token-for-testing-mowers", *told)
    finally:
        for process in filter(None, (tracer, server)):
            process.kill()
            process.wait()


def check_all(cases):
    if not shutil.which("strace"):
        skip("it isn't installed")
    pathlib.Path("distances.csv").write_text(
        ",gate,chapel,rose,meadow\ngate,20,120,260,950\nchapel,120,20,150,850\n"
        "rose,260,150,20,760\nmeadow,950,850,760,20\n"
    )

    with concurrent.futures.ThreadPoolExecutor(len(cases)) as pool:
        first_port = int(os.environ["PORT"])
        for run in [pool.submit(check, first_port + n, *case) for n, case in enumerate(cases)]:
            run.result()


if __name__ == "__main__":
    # A hung sync holds up a helper thread, and a hung write holds up the store's whole core.
    check_all([(4, call, moves) for call in ("fdatasync", "pwrite64") for moves in (False, True)])
