#!/usr/bin/env python3
"""Fills a connection's quota with each kind of request, at the longest line that's allowed."""
import time
from datetime import date, datetime, timedelta

from support.calendars import DAILY, day, series
from support.harness import Client, encode, server

MAX_LINE = 1 << 20
STREAMS_IN_QUOTA = ["0", "1", "2", "3"]
WEEK = ["mon", "tue", "wed", "thu", "fri", "sat", "sun"]


def largest(make):
    """Leaves 200 bytes for the rest of a request."""
    n = 100_000
    while (size := len(encode(make(n)[0]))) > MAX_LINE - 200:
        n = n * (MAX_LINE - 200) // size
    query, count = make(n)
    return {"from": day(0), **query}, count


def fill_the_quota(make, check):
    """Opens as many streams of the largest query as fit, with no credit, and has `check` go on."""
    query, count = largest(make)
    client = Client()
    began = time.monotonic()
    for stream in STREAMS_IN_QUOTA:
        assert client.ask({"type": "open", "id": stream, **query})["type"] == "opened"
    assert client.ask({"type": "open", "id": "s", **query})["code"] == "over_quota"

    check(client, query, count)
    client.close()
    print(f"{make.__name__}: {time.monotonic() - began:.2f} s")


def farthest(then):
    return {"then": then, "within": 366}


def closed_for(days):
    return {"holidays": [day(i) for i in reversed(range(days))]}


# Each of these returns a query of size n, and how many occurrences it has.
def many_series(n):
    return {"series": [series(f"{i:x}") for i in range(n)]}, n


def many_costly_rules(n):
    rule = {"every": "year", "working_days_only": True, "positions": [-1]}
    return {"until": day(730), "series": [series(f"{i:x}", repeat=rule) for i in range(n)]}, 2 * n


def many_positions(n):
    rule = {**DAILY, "count": 1, "positions": list(range(1, 66))}
    return {"series": [series(f"{i:x}", repeat=rule) for i in range(n)]}, n


def many_moves(n):
    moves = {day(i): {"start": f"{day(0)}T09:00"} for i in range(n)}
    return {"series": [series("a", repeat={**DAILY, "count": n}, moves=moves)]}, n


def many_skips(n):
    skips = [day(i) for i in range(n)]
    return {"until": day(n), "series": [series("a", repeat=DAILY, skips=skips)]}, 1


def many_splits(n):
    splits = [{"from": day(i), "start": f"{day(i)}T09:00", "repeat": DAILY} for i in range(n)]
    return {"until": day(n), "series": [series("a", splits=splits)]}, n + 1


def many_holidays(n):
    only = series("a", repeat={**DAILY, "working_days_only": True, "count": 1})
    return {"working_days": {"holidays": [day(i) for i in range(n)]}, "series": [only]}, 1


def many_holidays_in_the_way(n):
    """Each date is stranded or shifted by the one closure. The holidays come in reverse."""
    only = series("a", repeat={**DAILY, "count": n}, if_closed=farthest("nearest"))
    return {"from": day(-7), "working_days": closed_for(n), "series": [only]}, n


def many_series_with_no_working_day(n):
    rule = {**DAILY, "count": 3}
    stranded = [series(f"{i:x}", repeat=rule, if_closed=farthest("nearest")) for i in range(n)]
    return {"working_days": {"weekdays": []}, "series": stranded}, 3 * n


def many_clock_changes(n):
    minutes = [datetime(2027, 1, 2) + timedelta(minutes=i) for i in range(n)]
    changes = [{"at": f"{at.isoformat()}Z", "offset": i % 2 * 60} for i, at in enumerate(minutes)]
    return {"clock": {"changes": changes}, "series": [series("a", repeat={**DAILY, "count": 99})]}, 99


def check_occurrences(client, query, count):
    for stream in STREAMS_IN_QUOTA:
        assert client.ask({"type": "credit", "id": stream, "credit": 1})["type"] == "occurrence"

    assert client.ask({"type": "cancel", "id": "0"})["type"] == "canceled"
    found = client.occurrences({"type": "open", "id": "s", **query})
    assert len(found) == len({(one["series"], one["date"]) for one in found}) == count

    had = count // 2
    after = {member: found[had][member] for member in ["series", "date", "start"]}
    rest = client.occurrences({"type": "open", "id": "s", **query, "after": after})
    assert rest == found[had + 1 :]

    pair = [query["series"][0], series("later", start=f"{day(0)}T15:00", repeat=DAILY)]
    assert client.ask({**query, "type": "clash", "id": "c", "series": pair})["type"] == "opened"
    assert client.receive()["type"] == "no_clash"


# Each of these returns a query of size n, and how many strays it has.
def many_stray_skips(n):
    """This rule is the slowest to ask about one date. The skips come in reverse."""
    rule = {"every": "year", "weekdays": WEEK, "positions": [-1]}
    skips = [day(i) for i in reversed(range(n))]
    strays = sum(not skip.endswith("12-31") for skip in skips)
    return {"series": [series("a", repeat=rule, skips=skips)]}, strays


def many_stray_skips_of_an_old_count(n):
    """It would take hours to count from the year 1 for each of them."""
    rule = {**DAILY, "interval": 2, "count": 10**9}
    only = series("a", start="0001-01-01T09:00", repeat=rule, skips=[day(i) for i in range(n)])
    strays = sum(date.fromisoformat(skip).toordinal() % 2 == 0 for skip in only["skips"])
    return {"series": [only]}, strays


def many_stray_moves(n):
    moves = {day(i + 1): {"start": f"{day(0)}T09:00"} for i in range(n)}
    return {"until": day(0), "series": [series("a", moves=moves)]}, n


def many_series_with_a_stray(n):
    return {"series": [series(f"{i:x}", skips=[day(1)]) for i in range(n)]}, n


def check_strays(client, _query, count):
    for stream in STREAMS_IN_QUOTA:
        report = client.ask({"type": "credit", "id": stream, "credit": 1})
        assert sum(len(one["skips"] + one["moves"]) for one in report["series"]) == count
        assert client.receive()["type"] == "occurrence"


def many_series_across_a_closed_year(n):
    """Each has a year of dates that land together, and a split whose dates land before those."""
    split = {"from": day(300), "start": f"{day(300)}T08:00", "repeat": DAILY}
    more = {"repeat": DAILY, "if_closed": farthest("next")}
    more["splits"] = [{**split, "if_closed": farthest("previous")}]
    all_series = [series(f"{i:x}", **more) for i in range(n)]
    return {"from": day(-7), "working_days": closed_for(365), "series": all_series}, n


def check_shifts(client, query, _count):
    """Holding a year of occurrences for each series would pass the connection's memory limit."""
    for stream in STREAMS_IN_QUOTA:
        client.send({"type": "credit", "id": stream, "credit": 67})
        found = [client.receive() for _ in range(67)]

        # Day 365 is a Saturday, and the last that's within reach of the day before the closure.
        expected = [("0", day(n)) for n in range(300, 366)] + [("1", day(300))]
        assert [(one["series"], one["date"]) for one in found] == expected
        assert {one["start"] for one in found} == {f"{day(-1)}T08:00:00+00:00"}

    # Carrying on from the last series' last date there leaves out all that land with it.
    last = max(one["name"] for one in query["series"])
    after = {"series": last, "date": day(365), "start": f"{day(-1)}T08:00:00+00:00"}
    assert client.ask({"type": "cancel", "id": "0"})["type"] == "canceled"
    request = {"type": "open", "id": "s", "credit": 1, **query, "after": after}
    assert client.ask(request)["type"] == "opened"
    assert client.receive()["date"] == day(0)


def try_the_longest_lines():
    client = Client()
    ping = encode({"type": "ping", "id": "p"})
    client.socket.sendall(ping.ljust(MAX_LINE) + b"\n" + ping.ljust(MAX_LINE + 1) + b"\n")
    assert client.receive()["type"] == "pong"
    assert client.receive() == {"type": "goodbye", "reason": "line_too_long"}

    client = Client()
    assert client.ask([0] * (MAX_LINE // 2 - 1))["code"] == "invalid"
    client.socket.sendall(b"[" * MAX_LINE + b"\n")
    assert client.receive() == {"type": "goodbye", "reason": "not_json"}


with server():
    try_the_longest_lines()
    fill_the_quota(many_series, check_occurrences)
    fill_the_quota(many_costly_rules, check_occurrences)
    fill_the_quota(many_positions, check_occurrences)
    fill_the_quota(many_moves, check_occurrences)
    fill_the_quota(many_skips, check_occurrences)
    fill_the_quota(many_splits, check_occurrences)
    fill_the_quota(many_holidays, check_occurrences)
    fill_the_quota(many_holidays_in_the_way, check_occurrences)
    fill_the_quota(many_series_with_no_working_day, check_occurrences)
    fill_the_quota(many_clock_changes, check_occurrences)
    fill_the_quota(many_stray_skips, check_strays)
    fill_the_quota(many_stray_skips_of_an_old_count, check_strays)
    fill_the_quota(many_stray_moves, check_strays)
    fill_the_quota(many_series_with_a_stray, check_strays)
    fill_the_quota(many_series_across_a_closed_year, check_shifts)
