"""Times the built program, for the scripts that test how its time grows."""
import os
import re
import resource
import subprocess

GOOD_LINKS = ["--loss", "0", "--delay", "1"]
LIMIT = 3


def processor_seconds():
    usage = resource.getrusage(resource.RUSAGE_CHILDREN)
    return usage.ru_utime + usage.ru_stime


def pace(links, lines, options):
    """The processor time that a run takes for each line, message and retry."""
    with open("prices", "w") as file:
        file.writelines(f"{a} {b} {price}\n" for a, b, price in links)
    with open("script", "w") as file:
        file.write("\n".join(lines))
    start = processor_seconds()
    command = [os.environ["PROGRAM"], "prices", "script", *options]
    output = subprocess.run(command, stdout=subprocess.PIPE, check=True).stdout
    seconds = processor_seconds() - start
    counts = re.search(rb"messages (\d+), .* retries (\d+),", output[-200:]).groups()
    return seconds / (len(lines) + sum(map(int, counts)))


def check_growth(cases):
    """Each case has a name, a length, and a function that makes a run of any length.

    If time grew with the square of the length, the pace would be up to 16 times that of a run a
    sixteenth as long. Caches and a busy machine account for up to about twice.
    """
    too_slow = []
    for name, length, make in cases:
        slowdown = pace(*make(length)) / pace(*make(length // 16))
        if slowdown > LIMIT:  # The machine may have been busy for just the long run.
            slowdown = pace(*make(length)) / pace(*make(length // 16))
        print(f"{name}: each step takes {slowdown:.1f} times as long at a length of {length}")
        if slowdown > LIMIT:
            too_slow.append(name)
    assert not too_slow, too_slow
