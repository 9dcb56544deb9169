"""Writes the dates and series in the scripts' requests."""
from datetime import date, timedelta

DAILY = {"every": "day"}


def day(number):
    """Day 0 is Friday 1 January 2027."""
    return str(date(2027, 1, 1) + timedelta(number))


def series(name, **more):
    """Unless `more` says otherwise, it's short to write, so that many fit in a line."""
    return {"name": name, "room": "1", "start": f"{day(0)}T09:00", "minutes": 1, **more}
