"""Writes a large made-up group's snapshots, to time the program on: a CSV file for each morning.

usage: python3 make_load.py FOLDER HOTELS DAYS

Each hotel has ten room types, and eight of them follow another, with sell-outs and overrides. The
odd hotels move a few dozen nights a day along a ladder. The even ones have a pricing system, which
moves about fifty nights a day by any whole amount.
"""
import datetime
import functools
import os
import random
import sys

from make_rates import FIRST_DAY, NIGHTS_AHEAD, Calendar, span


class PricingSystem:
    """The price of each night, as a program sets them one at a time."""

    def __init__(self, rng, nights, lowest):
        self.rng = rng
        self.prices = [lowest + 100 * rng.randrange(120) for _ in range(nights)]

    def move(self, today, count):
        for _ in range(count):
            night = span(self.rng, today, 90)[0]
            step = 100 * self.rng.choice([-1, 1]) * self.rng.randint(1, 25)
            self.prices[night] = max(self.prices[night] + step, 3000)

    def price(self, night):
        return self.prices[night]


def hotel_snapshots(number, dates):
    """Yields the lines of each morning in turn."""
    rng = random.Random(number)
    has_ladder = number % 2 == 1
    pricing = Calendar if has_ladder else PricingSystem
    main = pricing(rng, len(dates), rng.choice([5900, 7900, 9900]))
    flat = pricing(rng, len(dates), 14000)
    supplement, percent = rng.choice([1500, 2000, 2500]), rng.choice([30, 35, 40])
    rooms = {
        "apartment": (flat, lambda cents: cents),
        "deluxe": (main, lambda cents: cents + supplement + 2500),
        "family": (main, lambda cents: cents + 6000),
        "junior suite": (main, lambda cents: (cents * (100 + percent) + 5000) // 10000 * 100),
        "penthouse": (main, lambda cents: (cents * 250 + 50000) // 100000 * 1000),
        "sea view": (main, lambda cents: (cents * 1125 + 500) // 1000),
        "standard": (main, lambda cents: cents),
        "suite": (main, lambda cents: -(-cents * 180 // 50000) * 500),
        "superior": (main, lambda cents: cents + supplement),
        "twin": (main, lambda cents: cents + 1000),
    }
    overrides = {room: {} for room in rooms}  # by night: cents, or None if it's closed

    for today in range(len(dates) - NIGHTS_AHEAD - 14):
        main.move(today, rng.randint(5, 13) if has_ladder else rng.randint(40, 65))
        flat.move(today, rng.randint(1, 5) if has_ladder else rng.randint(40, 65))
        nights = range(today, today + NIGHTS_AHEAD)
        prices = {calendar: [calendar.price(night) for night in nights] for calendar in (main, flat)}
        shut = span(rng, today) if rng.random() < 0.02 else []
        lines = []
        for room, (calendar, mark_up) in rooms.items():
            special = overrides[room]
            special.update(dict.fromkeys(shut))
            if rng.random() < 0.5:
                special.update(dict.fromkeys(span(rng, today, 6)[:3]))
            if rng.random() < 0.3:
                for night in span(rng, today, 10):
                    special.pop(night, None)
            if rng.random() < 0.1:
                special.update(dict.fromkeys(span(rng, today), rng.choice([0, 14950, 19900, 25000])))

            start = f"Hotel {number:03},{dates[today]},{room},"
            for night, base in zip(nights, prices[calendar]):
                cents = special[night] if night in special else mark_up(base)
                lines.append(f"{start}{dates[night]},{spelled(cents)}\n")
        yield "".join(lines)


@functools.cache
def spelled(cents):
    return "closed" if cents is None else f"{cents // 100}.{cents % 100:02}"


def write_mornings(folder, hotels, days):
    dates = [str(FIRST_DAY + datetime.timedelta(day)) for day in range(days + NIGHTS_AHEAD + 14)]
    group = [hotel_snapshots(number + 1, dates) for number in range(hotels)]
    os.makedirs(folder, exist_ok=True)
    for date, texts in zip(dates, zip(*group)):
        with open(os.path.join(folder, f"{date}.csv"), "w") as file:
            file.write("hotel,snapshot,room,night,price\n")
            file.writelines(texts)


if __name__ == "__main__":
    if len(sys.argv) != 4:
        sys.exit(__doc__)
    write_mornings(sys.argv[1], int(sys.argv[2]), int(sys.argv[3]))
