#!/usr/bin/env python3
"""Gives the built program lines that are too long, by name and through a pipe."""
import os
import subprocess
import time

BLOCKS = (b"level,wet_kg,moisture,ni,fe,sio2,mgo,al2o3", b"1,1000,30,1.8,18,39,22,2")
PERIODS = (b"period,from_level,to_level", b"Q,,")
TOO_LONG = "the line has more than 1,000,000 bytes"
STRAY_CR = "a CR isn't followed by an LF"
MAX_MEGABYTES = 100
MAX_SECONDS = 10  # Each takes a fraction of a second. The rest is for a slow or busy machine.

# Each file's header and a row, and a command in which {} is its name.
FILES = [
    (*BLOCKS, "curves {}"),
    (*BLOCKS, "plan blocks.csv periods.csv --reclaim --opening {}"),
    (*PERIODS, "plan blocks.csv {} --reclaim --opening blocks.csv"),
]


def save(name, pieces, size=None):
    """Zeros make up the size, and take no room on the disk."""
    with open(name, "wb") as file:
        file.writelines(pieces)
        file.truncate(size)


def run(command):
    """Returns the exit code, the output, the message's start and the peak memory in megabytes."""
    with open("out", "w+") as out, open("err", "w+") as err:
        child = subprocess.Popen(command, shell=True, stdout=out, stderr=err)
        _, status, usage = os.wait4(child.pid, 0)
        out.seek(0)
        err.seek(0)
        return os.waitstatus_to_exitcode(status), out.read(), err.read(300), usage.ru_maxrss / 1000


def ways_to_read(command):
    """Returns each shell command that reads t.csv, and the name that it has in a message."""
    return [
        (f'"$PROGRAM" {command.format("t.csv")}', "t.csv"),
        (f'cat t.csv | "$PROGRAM" {command.format("/dev/stdin")}', "/dev/stdin"),
    ]


def expect_refusal(command, line_number, message):
    for line, name in ways_to_read(command):
        start = time.monotonic()
        *result, megabytes = run(line)
        assert result == [2, "", f"cutoff: {name}, line {line_number}: {message}\n"], (line, result)
        assert megabytes < MAX_MEGABYTES, (line, megabytes)
        assert time.monotonic() - start < MAX_SECONDS, line


def zeros_from_inside_a_cell(header, row, command):
    save("t.csv", [header, b"\n", row, b"\n", row], size=100_000_000)
    expect_refusal(command, 3, TOO_LONG)


def cr_endings(header, row, command):
    save("t.csv", [header, b"\r", *[(row + b"\r") * (1_000_000 // len(row))] * 120])
    expect_refusal(command, 1, STRAY_CR)


save("blocks.csv", [b"\n".join(BLOCKS)])
save("periods.csv", [b"\n".join(PERIODS)])
for each in FILES:
    zeros_from_inside_a_cell(*each)
    cr_endings(*each)
