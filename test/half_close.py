#!/usr/bin/env python3
"""A crew sends several lines at once, and shuts down its sending side, which a scene can't do."""
import pathlib
import socket
import time

from harness import Broker, token

EXAMPLE_TABLE = pathlib.Path(__file__).resolve().parent.parent / "example" / "distances.csv"
LEE = "lee gate/1 2020-01-01T10:00:00Z 2099-01-01T11:00:00Z 50"

with Broker(["mowers"], table=EXAMPLE_TABLE) as broker:
    office = broker.sign_in_office().send(f"PUBLISH {LEE}").expect("OK")

    mowers = broker.connect().send(f"CREW {token('mowers')}", "AT chapel 92", "NEXT elm")
    mowers.socket.shutdown(socket.SHUT_WR)
    mowers.expect("OK", "GONE")
    mowers.expect("OK", f"SERVICE {LEE}", "PAUSE chapel TRY rose lily oak")
    mowers.expect("OK", "PAUSE chapel TRY elm rose lily")
    mowers.expect_close(time.time() + 5)

    assert office.listing("CREWS") == ["CREW mowers unreachable chapel 92"]
