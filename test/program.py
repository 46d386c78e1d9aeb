"""Runs the built program, for the scripts in this folder."""
import os
import subprocess


def run(links, lines, options=()):
    """Returns the report for these (site, site, price) links and script lines. It has to finish."""
    with open("prices", "w") as file:
        file.writelines(f"{a} {b} {price}\n" for a, b, price in links)
    with open("script", "w") as file:
        file.writelines(f"{line}\n" for line in lines)
    command = [os.environ["PROGRAM"], "prices", "script", *options]
    return subprocess.run(command, stdout=subprocess.PIPE, text=True, check=True).stdout
