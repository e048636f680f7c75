#!/usr/bin/env python3
"""Hangs the built broker's disk with strace, shortly before a pause is due.

A simulated process ends as soon as it quits. A real one keeps its sockets until the disk answers.
"""
import concurrent.futures
import contextlib
import datetime
import os
import pathlib
import shutil
import socket
import subprocess
import sys
import time

from harness import PORT, Broker

CREWS = ("mowers", "diggers")


@contextlib.contextmanager
def hang(broker, call, seconds):
    """Holds the broker's next use of a system call."""
    command = ["strace", "-f", "-o", os.devnull, "-p", str(broker.process.pid)]
    command += ["-e", f"trace={call}", "-e", f"inject={call}:delay_enter={seconds}s:when=1"]
    tracer = subprocess.Popen(command, stderr=subprocess.PIPE, text=True)
    try:
        if "attached" not in (line := tracer.stderr.readline()):
            skip(line)
        yield
    finally:
        tracer.kill()
        tracer.wait()


def skip(reason):
    pathlib.Path(os.environ["SKIP_FILE"]).write_text(f"strace can't be used: {reason}")
    sys.exit(0)


def check(port, due_in, call, diggers_move):
    with Broker(CREWS, data=f"data{port}", port=port) as broker:
        office = broker.sign_in_office()
        diggers = broker.sign_in("diggers").expect("GONE")
        mowers = broker.sign_in("mowers").expect("GONE")
        mowers.send("AT chapel 92").expect("OK", "WORK chapel")
        stranger = broker.connect()

        due = int(time.time()) + due_in
        start = datetime.datetime.fromtimestamp(due + 300, datetime.timezone.utc)
        details = f"lee gate/1 {start:%Y-%m-%dT%H:%M:%SZ} 2099-01-01T00:00:00Z 50"
        office.send(f"PUBLISH {details}").expect("OK")
        mowers.expect(f"SERVICE {details}")

        with hang(broker, call, due_in + 18):
            if diggers_move:
                diggers.send("AT meadow 80")
            for client in (mowers, office, stranger):
                client.expect_close(due + 12.5)
            diggers.expect_close(due + 12.5, "ERR down\n" if diggers_move else "")
            delay = time.time() - due
            print(f"with {call} hung, all were closed {delay:.1f} s after the pause was due")

            time.sleep(1)
            with socket.socket() as late:
                assert late.connect_ex(broker.address) != 0, "it's still listening"
            assert broker.process.wait(timeout=due_in + 30) == 1

    with Broker(CREWS, data=f"data{port}", port=port) as broker:
        broker.sign_in("mowers").expect(f"SERVICE {details}", "PAUSE chapel TRY rose meadow")


def check_all(cases):
    if not shutil.which("strace"):
        skip("it isn't installed")
    pathlib.Path("distances.csv").write_text(
        ",gate,chapel,rose,meadow\ngate,20,120,260,950\nchapel,120,20,150,850\n"
        "rose,260,150,20,760\nmeadow,950,850,760,20\n"
    )

    with concurrent.futures.ThreadPoolExecutor(len(cases)) as pool:
        for run in [pool.submit(check, PORT + n, *case) for n, case in enumerate(cases)]:
            run.result()


if __name__ == "__main__":
    # A hung sync holds up a helper thread, and a hung write holds up the store's whole core.
    check_all([(4, call, moves) for call in ("fdatasync", "pwrite64") for moves in (False, True)])
