#!/usr/bin/env python3
"""Runs the built broker at its quotas over real sockets, kills it, and starts it again."""
import datetime
import time

from harness import Broker

SECTIONS, CREWS, SERVICES, ROUTE = 500, 500, 1000, 32
NOW = datetime.datetime.now(datetime.timezone.utc).replace(microsecond=0)


def long_name(number):
    return f"{number:032}"


def write_distances():
    """The sections lie along a path, 100 m apart."""
    with open("distances.csv", "w") as table:
        print("", *map(long_name, range(SECTIONS)), sep=",", file=table)
        for row in range(SECTIONS):
            meters = (max(100 * abs(row - column), 10) for column in range(SECTIONS))
            print(long_name(row), *meters, sep=",", file=table)


def start_broker(data):
    return Broker(map(long_name, range(CREWS)), data=data, timeout=60)


def publish(office, number, hours_from_now, first_section, stop=""):
    start = NOW + datetime.timedelta(hours=hours_from_now)
    end = start + datetime.timedelta(hours=24 if stop else 1)
    route = " ".join(long_name(first_section + step) + stop for step in range(ROUTE))
    plot = f"{long_name(first_section)}/{long_name(number)}"
    return office.ask(
        f"PUBLISH {long_name(number)} {plot} {start.isoformat()} {end.isoformat()} 50 {route}"
    )


def fill(broker, office, stop=""):
    """Books every service for tomorrow, and puts every crew where it would be heard at all of them."""
    for number in range(SERVICES):
        assert publish(office, number, 24, number % 200, stop) == "OK"
    assert publish(office, SERVICES, 24, 0) == "ERR full"

    for number in range(CREWS):
        crew = broker.sign_in(long_name(number)).expect("GONE")
        assert crew.ask(f"AT {long_name(number % 200)}" + " 120" * 16) == "OK"
        assert len(crew.read_until("WORK")) == SERVICES + 1


def connect_crews(broker):
    crews = [broker.sign_in(long_name(number)) for number in range(CREWS)]
    for crew in crews:
        crew.read_until("WORK")
    return crews


def check_announcement(office, crews):
    """A service that's brought forward to now is announced to every crew."""
    began = time.monotonic()
    assert publish(office, 0, 0, 0) == "OK"
    for crew in crews:
        assert crew.read().startswith(f"SERVICE {long_name(0)} ")
    print(f"telling every crew took {time.monotonic() - began:.2f} s")


def check_pauses(office, crews):
    orders = office.listing("CREWS")
    assert len(orders) == CREWS

    # Of these crews, the last section has two, and only one of them fits within 50 dB.
    assert [line.split()[3] for line in orders if " working " in line] == [long_name(199)]
    for crew, line in zip(crews, orders):
        assert " working " in line or (" asked " in line and crew.read().startswith("PAUSE "))


def check_next_jobs(office, crews):
    """The first crew and the last both want the farthest section, which has room for them."""
    orders = office.listing("CREWS")
    job = long_name(SECTIONS - 1)
    for crew in (crews[0], crews[-1]):
        began = time.monotonic()
        crew.send(f"NEXT {job}").read_until("OK")
        assert crew.read().split()[2:4] == ["TRY", job]
    print(f"suggesting a next job took {time.monotonic() - began:.2f} s")
    assert office.listing("CREWS") == orders


def check_burst(office, crews):
    """The last commands wait for longer than a save may be stuck, which mustn't stop the broker."""
    assert publish(office, 1, 0, 199) == "OK"  # This pauses every crew, and slows each change.
    began = time.monotonic()
    for crew in crews:
        crew.send("STOPPED")
    for crew in crews:
        crew.read_until("OK")
    print(f"a burst of {CREWS} commands took {time.monotonic() - began:.2f} s")
    assert sum(" stopped " in line for line in office.listing("CREWS")) == CREWS
    assert publish(office, 1, 24, 1) == "OK"


def check_restart(broker, office, orders):
    assert office.listing("CREWS") == [line.replace(" asked ", " unreachable ") for line in orders]
    assert len(office.listing("SERVICES")) == SERVICES

    crew = broker.sign_in(long_name(0))
    told = crew.read_until("PAUSE")
    assert len(told) == SERVICES + 1 and told[-1].split()[3] == long_name(SECTIONS - 1)
    assert office.ask(f"END {long_name(0)}") == "OK"
    assert crew.read_until("WORK") == [f"CLEAR {long_name(0)}", f"WORK {long_name(0)}"]


def check_shutdown(broker):
    """Clients that are only listening don't hold it up."""
    crew = broker.sign_in(long_name(0))
    crew.read_until("WORK")
    broker.process.terminate()
    assert broker.process.wait(timeout=20) == 0


def check_delay(office, crews):
    """A delay takes every stop of a service to the longest times that can be written."""
    began = time.monotonic()
    assert office.ask(f"LATE {long_name(0)} 120") == "OK"
    for crew in crews:
        assert crew.read().count("@1120-1440") == ROUTE
    print(f"telling every crew of a delay took {time.monotonic() - began:.2f} s")
    assert office.ask(f"LATE {long_name(0)} 1") == "ERR times"
    assert len(office.listing("SERVICES")) == SERVICES


def check_end_of_stops(office, crews):
    """The crews are faint at this grave, so they pause just for stops that are about to be over."""
    over = datetime.datetime.now(datetime.timezone.utc) + datetime.timedelta(seconds=5)
    times = (over + datetime.timedelta(minutes=minutes) for minutes in (-1, 60))
    details = f"{long_name(0)} {long_name(SECTIONS - 1)}/1 " + " ".join(t.isoformat() for t in times)
    route = " ".join(f"{long_name(step)}@0-1" for step in range(ROUTE))
    assert office.ask(f"PUBLISH {details} 70 {route}") == "OK"
    crews[0].read_until("PAUSE")
    assert crews[0].read_until("WORK") == [f"WORK {long_name(0)}"]
    assert time.time() >= over.timestamp()
    print(f"a release came {time.time() - over.timestamp():.2f} s after its stop was over")


write_distances()

with start_broker("plain") as broker:
    office = broker.sign_in_office()
    fill(broker, office)
    crews = connect_crews(broker)
    check_announcement(office, crews)
    check_pauses(office, crews)
    check_next_jobs(office, crews)
    check_burst(office, crews)
    orders = office.listing("CREWS")

del crews  # Their sockets would count against this script's limit on open files.

# That broker was killed, and this one starts on its folder.
with start_broker("plain") as broker:
    office = broker.sign_in_office()
    check_restart(broker, office, orders)
    check_shutdown(broker)

# Here every word of every route is a stop.
with start_broker("timed") as broker:
    office = broker.sign_in_office()
    fill(broker, office, "@1000-1320")
    crews = connect_crews(broker)
    check_delay(office, crews)
    check_end_of_stops(office, crews)
