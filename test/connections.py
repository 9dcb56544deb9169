#!/usr/bin/env python3
"""Checks what needs real sockets and real time: long searches, and clients that stall or leave."""
import json
import random
import select
import socket
import time
from datetime import datetime, timedelta

from support.calendars import DAILY, day, series
from support.harness import Client, encode, server

PING = {"type": "ping", "id": "p"}
FEBRUARY_30 = {"every": "year", "months": [2], "month_days": [30]}


def stream(name, repeat, credit, series_count=1):
    all_series = [series(str(i), minutes=30, repeat=repeat) for i in range(series_count)]
    return {"type": "open", "id": name, "from": day(0), "credit": credit, "series": all_series}


def daily_pair(**more):
    """Two series that never clash."""
    return [
        series("0", minutes=30, repeat=DAILY, **more),
        series("1", start=f"{day(0)}T10:00", minutes=30, repeat=DAILY, **more),
    ]


def start_long_search():
    client = Client()
    assert client.ask(stream("never", FEBRUARY_30, 1, series_count=5000))["type"] == "opened"
    return client


def finish_long_search():
    """Looks for a clash in two thousand years, which takes over a tenth of a second."""
    client = Client()
    request = {"type": "clash", "id": "c", "from": "2027-01-01", "until": "4027-01-01"}
    assert client.ask({**request, "series": daily_pair()})["type"] == "opened"
    assert client.receive()["type"] == "no_clash"
    client.close()


def stop_reading():
    client = Client()
    client.send(stream("s", DAILY, 10**9, series_count=100))
    return client


def leave_long_search():
    start_long_search().close()


def ticks(process):
    """Returns the processor time that the server has used, in hundredths of a second."""
    with open(f"/proc/{process.pid}/stat") as stat:
        return sum(map(int, stat.read().rpartition(")")[2].split()[11:13]))


def goes_quiet(process):
    """Returns whether the server soon stops using the processor."""
    for _ in range(20):
        before = ticks(process)
        time.sleep(0.5)
        if ticks(process) - before <= 1:
            return True
    return False


def a_long_search_holds_nobody_up():
    busy = start_long_search()
    assert json.loads(busy.lines.readline()) == {"type": "working"}
    began = time.monotonic()
    for client in [busy] + [Client() for _ in range(20)]:
        assert client.ask(stream("s", DAILY, 1))["type"] == "opened"
        assert client.receive()["date"] == "2027-01-01"
    assert busy.ask({"type": "cancel", "id": "never"})["type"] == "canceled"
    assert time.monotonic() - began < 5


def is_shown_a_month_promptly(process, client):
    """That takes a few ticks. Ticks are counted, so that a busy machine doesn't fail it."""
    before = ticks(process)
    month = {**stream("month", DAILY, 0, series_count=100), "until": "2027-01-31"}
    assert len(client.occurrences(month)) == 3100
    return ticks(process) - before < 150


def a_new_screen_does_not_wait_in_line_behind_a_long_search(process):
    finish_long_search()
    finish_long_search()
    busy = start_long_search()
    for _ in range(5):
        assert is_shown_a_month_promptly(process, Client())
    busy.close()


def a_search_through_closed_days_holds_nobody_up(process, working_days):
    """No date has a working day in reach, and the searches share a connection with a screen."""
    pair = daily_pair(if_closed={"then": "nearest", "within": 366})
    busy = Client()
    for i in range(20):
        request = {"type": "clash", "id": str(i), "from": "2027-01-01", "series": pair}
        assert busy.ask({**request, "working_days": working_days})["type"] == "opened"
    assert is_shown_a_month_promptly(process, busy)
    assert is_shown_a_month_promptly(process, Client())
    busy.close()


def no_screen_waits_whatever_others_have_done(process, rng):
    standing, others = Client(), []
    deeds = [start_long_search, finish_long_search, leave_long_search, stop_reading] * 2
    rng.shuffle(deeds)
    for deed in deeds:
        others.append(deed())
        for client in [Client(), standing, Client()]:
            assert is_shown_a_month_promptly(process, client), [one.__name__ for one in deeds]


def hears_heartbeat_while_sending(client, pieces):
    """Sends a piece every quarter of a second, until the server says something."""
    for piece in pieces:
        client.socket.sendall(piece)
        if select.select([client.socket], [], [], 0.25)[0]:
            return json.loads(client.lines.readline()) == {"type": "working"}
    return False


def grant(name, credit):
    return encode({"type": "credit", "id": name, "credit": credit}) + b"\n"


def a_screen_that_keeps_granting_credit_hears_that_a_search_is_alive():
    client = start_long_search()
    assert hears_heartbeat_while_sending(client, [grant("never", 1)] * 20)
    client.close()


def nothing_that_goes_unanswered_puts_off_a_heartbeat(rng):
    """Sends grants to a busy stream and to one that's waiting, cut into pieces anywhere."""
    client = Client()
    assert client.ask(stream("waiting", DAILY, 0))["type"] == "opened"
    assert client.ask(stream("never", FEBRUARY_30, 1, series_count=5000))["type"] == "opened"

    grants = [grant("never", 0), grant("never", 1), grant("waiting", 0)]
    sent = b"".join(rng.choices(grants, k=100))
    size = rng.randrange(1, 100)
    assert hears_heartbeat_while_sending(client, [sent[i * size :][:size] for i in range(20)]), size
    client.close()


def many_moves_among_many_clock_changes_hold_nobody_up(process):
    """A call's moves are all placed as it opens, while its core serves nobody else."""
    minutes = [datetime(2027, 1, 1) + timedelta(minutes=i) for i in range(12_000)]
    changes = [
        {"at": f"{at.isoformat()}Z", "offset": [-1439, 1439][i % 2]} for i, at in enumerate(minutes)
    ]
    request = {**stream("s", DAILY, 0), "clock": {"changes": changes}}
    request["series"][0]["moves"] = {day(i): {"start": "2027-01-04T09:00"} for i in range(11_000)}

    before = ticks(process)
    assert Client().ask(request)["type"] == "opened"
    assert ticks(process) - before < 100


def a_request_full_of_skips_holds_nobody_up(process):
    """Each series has to be counted for thousands of years to tell that its skips are strays."""
    request = stream("skips", {**FEBRUARY_30, "count": 1}, 1, series_count=1000)
    for one in request["series"]:
        one["skips"] = [f"{year}-01-01" for year in range(9000, 9065)]

    before = ticks(process)
    busy = Client()
    assert busy.ask(request)["type"] == "opened"
    assert ticks(process) - before < 100
    for client in [busy, Client()]:
        assert is_shown_a_month_promptly(process, client)
    assert busy.ask({"type": "cancel", "id": "skips"})["type"] == "canceled"


def carrying_on_centuries_later_holds_nobody_up(process):
    """Rules without a count go straight there. Those with one are counted for minutes."""
    after = {"series": "999", "date": "9000-01-01", "start": "9000-01-01T09:00:00Z"}
    before = ticks(process)
    busy = Client()
    for name, repeat in [("counted", {**DAILY, "count": 10**9}), ("endless", DAILY)]:
        assert busy.ask({**stream(name, repeat, 1, 5000), "after": after})["type"] == "opened"
    first = busy.receive()
    assert (first["id"], first["series"], first["date"]) == ("endless", "0", "9000-01-02")
    assert ticks(process) - before < 150
    for client in [busy, Client()]:
        assert is_shown_a_month_promptly(process, client)
    assert busy.ask({"type": "cancel", "id": "counted"})["type"] == "canceled"


def a_client_that_stops_sending_gets_what_it_asked_for():
    client = Client()
    client.send(stream("never", FEBRUARY_30, 1, series_count=5))
    client.send(stream("s", DAILY, 2))
    client.socket.shutdown(socket.SHUT_WR)
    replies = [client.receive()["type"] for _ in range(5)]
    assert replies == ["opened", "opened", "occurrence", "occurrence", "end"], replies
    assert client.lines.read() == b""


def work_stops_for_a_client_that_leaves(process):
    leave_long_search()
    assert goes_quiet(process)


def work_stops_for_a_client_that_does_not_read(process):
    stalled = stop_reading()
    assert goes_quiet(process)
    assert Client().ask(PING)["type"] == "pong"
    stalled.close()


def silent_clients_do_not_shut_a_screen_out():
    """A full server only evicts a client that it's waiting for in a read."""
    silent = [Client() for _ in range(130)]
    time.sleep(6)
    assert Client().ask(PING)["type"] == "pong"
    for client in silent:
        client.close()


def a_shutdown_ends_a_long_search(process):
    client = start_long_search()
    process.terminate()
    assert client.receive() == {"type": "goodbye", "reason": "shutting_down"}
    client.close()
    assert process.wait(10) == 0


with server() as running:
    a_long_search_holds_nobody_up()
    a_screen_that_keeps_granting_credit_hears_that_a_search_is_alive()
    many_moves_among_many_clock_changes_hold_nobody_up(running)
    a_request_full_of_skips_holds_nobody_up(running)
    carrying_on_centuries_later_holds_nobody_up(running)
    a_client_that_stops_sending_gets_what_it_asked_for()
    work_stops_for_a_client_that_leaves(running)
    work_stops_for_a_client_that_does_not_read(running)
    a_shutdown_ends_a_long_search(running)

with server() as running:
    a_new_screen_does_not_wait_in_line_behind_a_long_search(running)

with server(max_files=128):
    silent_clients_do_not_shut_a_screen_out()

many_years = [day(i - 365) for i in range(10_000)]
for closed in [{"weekdays": []}, {"holidays": many_years}]:
    with server() as running:
        a_search_through_closed_days_holds_nobody_up(running, closed)

for seed in range(4):
    with server() as running:
        nothing_that_goes_unanswered_puts_off_a_heartbeat(random.Random(seed))
        no_screen_waits_whatever_others_have_done(running, random.Random(seed))
