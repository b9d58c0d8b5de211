"""Prints a made-up hotel group's snapshots as CSV, in the order that `unpack` writes them.

usage: python3 make_rates.py HOTELS DAYS

Each hotel has a ladder for its standard room, four rooms that follow that one, and an apartment
with a ladder of its own. There are sell-outs, closures, promotions, overrides and free nights.
"""
import datetime
import random
import sys

NIGHTS_AHEAD = 365
FIRST_DAY = datetime.date(2026, 1, 5)  # a Monday


class Calendar:
    """The rung of each night on one ladder, as a revenue manager moves them."""

    def __init__(self, rng, nights, lowest):
        self.rng = rng
        self.ladder = [lowest]
        for rung in range(11):
            self.ladder.append(self.ladder[-1] + rng.choice([500, 1000, 1000, 1500]) * (1 + rung // 5))
        season = [2, 2, 3, 4, 5, 6, 7, 7, 5, 4, 2, 3, 3]
        self.rungs = [season[night // 28 % 13] + 2 * (night % 7 in (4, 5)) for night in range(nights)]
        self.promoted = set()

    def move(self, today, count):
        for _ in range(count):
            step = self.rng.choice([1, 1, 1, 1, -1, -1, -1, 2, -2])
            for night in span(self.rng, today):
                self.rungs[night] = min(max(self.rungs[night] + step, 0), len(self.ladder) - 1)
                self.promoted.discard(night)
        if self.rng.random() < 0.03:
            self.promoted.update(span(self.rng, today))

    def price(self, night):
        cents = self.ladder[self.rungs[night]]
        return cents * 85 // 100 if night in self.promoted else cents


def span(rng, today, typical_lead=45):
    """A few nights in a row, more often soon than late."""
    start = today + min(int(rng.expovariate(1 / typical_lead)), NIGHTS_AHEAD - 1)
    return range(start, start + rng.choice([1, 1, 1, 2, 2, 3, 5, 7, 14]))


def print_hotel(number, days):
    rng = random.Random(number)
    nights = days + NIGHTS_AHEAD + 14
    dates = [str(FIRST_DAY + datetime.timedelta(night)) for night in range(nights)]
    main = Calendar(rng, nights, rng.choice([5900, 7900, 9900]))
    flat = Calendar(rng, nights, 14000)
    supplement, percent = rng.choice([1500, 2000, 2500]), rng.choice([30, 35, 40])
    rooms = {
        "apartment": (flat, lambda cents: cents),
        "deluxe": (main, lambda cents: cents + supplement + 2500),
        "junior suite": (main, lambda cents: (cents * (100 + percent) + 5000) // 10000 * 100),
        "standard": (main, lambda cents: cents),
        "suite": (main, lambda cents: -(-cents * 180 // 50000) * 500),
        "superior": (main, lambda cents: cents + supplement),
    }
    overrides = {room: {} for room in rooms}  # by night: cents, or None if it's closed

    for today in range(days):
        main.move(today, rng.randint(2, 8))
        flat.move(today, rng.randint(0, 3))
        shut = span(rng, today) if rng.random() < 0.02 else []
        for room, (calendar, mark_up) in rooms.items():
            special = overrides[room]
            special.update(dict.fromkeys(shut))
            if rng.random() < 0.15:
                special.update(dict.fromkeys(span(rng, today, 6)[:3]))
            if rng.random() < 0.15:
                for night in span(rng, today, 10):
                    special.pop(night, None)
            if rng.random() < 0.02:
                special.update(dict.fromkeys(span(rng, today), rng.choice([0, 14950, 19900, 25000])))

            start = f"Hotel {number:03},{dates[today]},{room},"
            lines = []
            for night in range(today, today + NIGHTS_AHEAD):
                cents = special[night] if night in special else mark_up(calendar.price(night))
                price = "closed" if cents is None else f"{cents // 100}.{cents % 100:02}"
                lines.append(f"{start}{dates[night]},{price}\n")
            sys.stdout.write("".join(lines))


if __name__ == "__main__":
    if len(sys.argv) != 3:
        sys.exit(__doc__)
    print("hotel,snapshot,room,night,price")
    for hotel in range(int(sys.argv[1])):
        print_hotel(hotel + 1, int(sys.argv[2]))
