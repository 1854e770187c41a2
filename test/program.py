"""Saves a diary and runs the built program on it, for the scripts in this folder."""
import os
import subprocess


def save(lines):
    with open("diary", "w") as file:
        file.write("\n".join(lines))


def rows(command):
    """Returns the report's rows, with one space between their words."""
    output = subprocess.check_output([os.environ["PROGRAM"], command, "diary"], text=True)
    return [" ".join(line.split()) for line in output.splitlines()]
