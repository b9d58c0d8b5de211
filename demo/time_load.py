"""Times a built program on the snapshots that make_load.py wrote, and prints its peak memory.

usage: python3 time_load.py PROGRAM LARGE_FOLDER SMALL_FOLDER [WORD ...]

`night` and `add` use the large group, whose last morning is the one to add. `pack` and `unpack` use
the small one. Each time is the best of five runs. With any words, only the jobs that they begin run.
"""
import datetime
import glob
import os
import shutil
import subprocess
import sys
import tempfile
import time


def run(program, *commands):
    """Returns the seconds that the commands took together. Their output is thrown away."""
    start = time.perf_counter()
    for arguments in commands:
        subprocess.run([*program, *arguments], stdout=subprocess.DEVNULL, check=True)
    return time.perf_counter() - start


def main(program, large, small, words, scratch):
    *mornings, next_morning = sorted(glob.glob(f"{large}/*.csv"))
    few = sorted(glob.glob(f"{small}/*.csv"))
    whole, part, out, peak = (f"{scratch}/{name}" for name in ("whole", "part", "out", "peak"))
    run([program], ["pack", *mornings, "-o", whole], ["pack", *few, "-o", part])
    print(f"archives of {os.path.getsize(whole):,} and {os.path.getsize(part):,} bytes")

    first = datetime.date.fromisoformat(os.path.basename(mornings[0])[:10])
    nights = [str(first + datetime.timedelta(len(mornings) * (i + 10) // 39)) for i in range(30)]
    jobs = {
        "night, 30 times": [["night", whole, night] for night in nights],
        "add": [["add", next_morning, "--to", out]],
        "pack": [["pack", *few, "-o", out]],
        "unpack": [["unpack", part]],
        "unpack -o": [["unpack", part, "-o", out]],
    }

    def fresh_run(prefix, commands):
        if os.path.exists(out):
            os.remove(out)
        if commands[0][0] == "add":
            shutil.copy(whole, out)
        return run([*prefix, program], *commands)

    for name, commands in jobs.items():
        if words and not name.startswith(tuple(words)):
            continue
        seconds = min(fresh_run([], commands) for _ in range(5))
        fresh_run(["time", "-f", "%M", "-o", peak], commands[:1])
        with open(peak) as kilobytes:
            print(f"{name:16}{seconds * 1000:8.0f} ms{int(kilobytes.read()) / 1024:8.0f} MB")


if __name__ == "__main__":
    if len(sys.argv) < 4:
        sys.exit(__doc__)
    with tempfile.TemporaryDirectory() as folder:
        main(*sys.argv[1:4], sys.argv[4:], folder)
