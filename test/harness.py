"""Starts the built broker and talks to it, for the scripts here and in slow/.

The test runner starts each script in an empty folder, with PROGRAM, PORT and SKIP_FILE set. It
doesn't run this file, which has no #! line.
"""
import os
import socket
import subprocess
import time

PORT = int(os.environ["PORT"])


def token(name):
    return f"token-for-testing-{name}"


class Broker:
    """A running broker, which is killed at the end of its `with` block."""

    def __init__(self, crews, table="distances.csv", data="data", port=PORT, timeout=5):
        self.address, self.timeout = ("127.0.0.1", port), timeout
        tokens = {
            "OFFICE_TOKENS": f"records:{token('office')}",
            "CREW_TOKENS": ",".join(f"{name}:{token(name)}" for name in crews),
        }
        command = [os.environ["PROGRAM"], "--listen", "%s:%d" % self.address]
        command += ["--distances", table, "--data", data]
        self.process = subprocess.Popen(command, env=os.environ | tokens, stdout=subprocess.PIPE)
        assert self.process.stdout.readline().startswith(b"listening on")

    def __enter__(self):
        return self

    def __exit__(self, *_):
        self.process.kill()
        self.process.wait()

    def connect(self):
        return Client(socket.create_connection(self.address, self.timeout))

    def sign_in_office(self):
        return self.connect().send(f"OFFICE {token('office')}").expect("OK")

    def sign_in(self, crew):
        return self.connect().send(f"CREW {token(crew)}").expect("OK")


class Client:
    def __init__(self, connection):
        self.socket = connection
        self.stream = connection.makefile("r", newline="\n")

    def send(self, *lines):
        self.socket.sendall("".join(f"{line}\n" for line in lines).encode())
        return self

    def read(self):
        line = self.stream.readline()
        assert line.endswith("\n"), "the connection closed"
        return line.removesuffix("\n")

    def ask(self, line):
        return self.send(line).read()

    def listing(self, command):
        return [self.read() for _ in range(int(self.ask(command).removeprefix("OK ")))]

    def read_until(self, verb):
        lines = [self.read()]
        while not lines[-1].startswith(verb):
            lines.append(self.read())
        return lines

    def expect(self, *lines):
        for line in lines:
            assert (found := self.read()) == line, f"expected {line!r}, but got {found!r}"
        return self

    def expect_close(self, deadline, last_words=""):
        self.socket.settimeout(max(deadline - time.time(), 0.1))
        assert self.stream.read() == last_words
