#!/usr/bin/env python3
"""Compares the server with other people's code: dateutil's RFC 5545 rules, in real time zones."""
import os
import random
import sys
from datetime import date, datetime, time, timedelta, timezone

from support.calendars import series
from support.harness import Client, server

try:
    from dateutil import rrule
    from dateutil.relativedelta import relativedelta
    from zoneinfo import ZoneInfo

    NAMES = ["Europe/London", "America/Sao_Paulo", "Australia/Lord_Howe", "Pacific/Apia"]
    ZONES = [ZoneInfo(name) for name in NAMES]
except (ImportError, KeyError):
    with open(os.environ["SKIP_FILE"], "w") as reason:
        reason.write("it needs dateutil and the time zone database")
    sys.exit(0)

PERIODS = {"day": rrule.DAILY, "week": rrule.WEEKLY, "month": rrule.MONTHLY, "year": rrule.YEARLY}
WEEKDAYS = ["mon", "tue", "wed", "thu", "fri", "sat", "sun"]
UTC = timezone.utc
rng = random.Random(1)


def clock_table(zone):
    def offset(moment):
        return moment.astimezone(zone).utcoffset() // timedelta(minutes=1)

    step = timedelta(minutes=30)
    moments = [datetime(2009, 12, 1, tzinfo=UTC) + step * i for i in range(6 * 366 * 48)]
    changes = [at for at in moments if offset(at) != offset(at - step)]
    return {
        "offset": offset(moments[0]),
        "changes": [{"at": at.isoformat(), "offset": offset(at)} for at in changes],
    }


def some_of(choices):
    return rng.sample(choices, rng.randint(1, 3)) if rng.random() < 0.4 else []


def random_rule():
    """Each has dates, since dateutil takes seconds over one that doesn't."""
    rule = {"every": rng.choice(list(PERIODS)), "interval": rng.choice([1, 1, 5])}
    rule["weekdays"] = some_of(WEEKDAYS)
    rule["months"] = some_of([2, 3, 10, 12])
    rule["month_days"] = some_of([1, 16, 28, -1, -2])
    rule["positions"] = [rng.choice([1, -1])] + some_of([2, 3, -2]) if rng.random() < 0.3 else []
    rule["count"] = rng.choice([None, None, 5, 300])
    return rule


def expected_times(rule, start, zone, first, last):
    # RFC 5545 leaves out a month that's too short. So the rule finds the months, and relativedelta
    # finds the day in each.
    takes_day = rule["every"] in ["month", "year"] and not (rule["weekdays"] or rule["month_days"])
    walls = rrule.rrule(
        PERIODS[rule["every"]],
        dtstart=start.replace(day=1) if takes_day else start,
        interval=rule["interval"],
        count=rule["count"],
        wkst=rrule.MO,
        byweekday=[WEEKDAYS.index(name) for name in rule["weekdays"]] or None,
        bymonth=rule["months"] or None,
        bymonthday=rule["month_days"] or None,
        bysetpos=rule["positions"] or None,
    ).between(datetime(2009, 1, 1), datetime(2015, 1, 1), inc=True)
    if takes_day:
        walls = [wall + relativedelta(day=start.day) for wall in walls]
    range_start = datetime.combine(first, time(), zone).astimezone(UTC)
    range_end = datetime.combine(last + timedelta(1), time(), zone).astimezone(UTC)
    for wall in walls:
        begin = wall.replace(tzinfo=zone).astimezone(UTC)
        end = begin + timedelta(minutes=90)
        if begin < range_end and end > range_start:
            yield begin.astimezone(zone).isoformat(), end.astimezone(zone).isoformat()


with server():
    compared = 0
    for zone in ZONES:
        clock = clock_table(zone)
        client = Client()
        for _ in range(250):
            rule = random_rule()
            start = datetime(2010, 1, 1, rng.choice([0, 1, 2, 9, 23]), 15)
            start += timedelta(rng.randrange(700))

            # In its first week, dateutil counts positions from the start and not from Monday.
            if rule["every"] == "week" and rule["positions"]:
                start -= timedelta(start.weekday())

            first = date(2010, 1, 1) + timedelta(rng.randrange(700))
            last = first + timedelta(rng.randrange(1000))
            only = series("a", start=start.isoformat(), minutes=90, repeat=rule)
            query = {"from": str(first), "until": str(last), "clock": clock, "series": [only]}
            found = client.occurrences({"type": "open", "id": "s", **query})
            expected = list(expected_times(rule, start, zone, first, last))
            assert [(one["start"], one["end"]) for one in found] == expected, query
            compared += len(found)
    assert compared > 10_000, compared
