#!/usr/bin/env python3
"""Gives the built program lines that are too long, by name and through a pipe."""
import time

from measured import run

BLOCKS = (b"level,wet_kg,moisture,ni,fe,sio2,mgo,al2o3", b"1,1000,30,1.8,18,39,22,2")
PERIODS = (b"period,from_level,to_level", b"Q,,")
LIMIT = 1_000_000
TOO_LONG = "the line has more than 1,000,000 bytes"
STRAY_CR = "a CR isn't followed by an LF"
MAX_MEGABYTES = 100
MAX_SECONDS = 10  # Each takes a fraction of a second. The rest is for a slow or busy machine.

# Each file's header and a row, and a command in which {} is its name.
FILES = [
    (*BLOCKS, "curves {}"),
    (*BLOCKS, "plan blocks.csv periods.csv --reclaim --opening {}"),
    (*PERIODS, "plan blocks.csv {} --reclaim --opening blocks.csv"),
]


def save(name, pieces, size=None):
    """Zeros make up the size, and take no room on the disk."""
    with open(name, "wb") as file:
        file.writelines(pieces)
        file.truncate(size)


def ways_to_read(command):
    """Returns each shell command that reads t.csv, and the name that it has in a message."""
    return [
        (f'"$PROGRAM" {command.format("t.csv")}', "t.csv"),
        (f'cat t.csv | "$PROGRAM" {command.format("/dev/stdin")}', "/dev/stdin"),
    ]


def expect_refusal(command, line_number, message):
    for line, name in ways_to_read(command):
        start = time.monotonic()
        *result, megabytes = run(line)
        assert result == [2, "", f"cutoff: {name}, line {line_number}: {message}\n"], (line, result)
        assert megabytes < MAX_MEGABYTES, (line, megabytes)
        assert time.monotonic() - start < MAX_SECONDS, line


def zeros_from_inside_a_cell(header, row, command):
    save("t.csv", [header, b"\n", row, b"\n", row], size=100_000_000)
    expect_refusal(command, 3, TOO_LONG)


def cr_endings(header, row, command):
    save("t.csv", [header, b"\r", *[(row + b"\r") * (LIMIT // len(row))] * 120])
    expect_refusal(command, 1, STRAY_CR)


def any_size(header, row, command):
    for start, line_number, message in [
        (b"", 1, TOO_LONG),
        (b"\n\r\n" + b" " * 2 * LIMIT + b"\n" + header + b"\n", 3, TOO_LONG),
        (b"\xff\xfe", 1, "the file is in UTF-16, but must be saved as UTF-8"),
        (header + b"\n", 2, TOO_LONG),
        (header + b"\n" + b"," * 2 * LIMIT, 2, TOO_LONG),
        (header + b'\n"a quoted \r ends no line', 2, TOO_LONG),
        (header + b"\n" + (row + b"\r") * 100, 2, STRAY_CR),
        (header + b"\n" + (b" " * 999 + b"\n") * 9000 + row, 9002, TOO_LONG),
    ]:
        save("t.csv", [start], size=20_000_000_000)
        expect_refusal(command, line_number, message)


def the_first_mistake_is_reported(header, row, command):
    mistake = f"the header has {header.count(b',') + 1} cells, but this line has 1"
    save("t.csv", [header, b"\nx\n", row], size=200_000_000)
    expect_refusal(command, 2, mistake)
    save("t.csv", [header, b"\n", *[row.ljust(2 * LIMIT), b"\nx\n"] * 20])
    expect_refusal(command, 2, TOO_LONG)


def expect_the_limit(command, before, line, after):
    """Spaces make the line as long as it may be, which changes nothing, and then a byte longer."""
    save("t.csv", [before, line, after])
    expected = run(ways_to_read(command)[0][0])[:3]
    assert expected[0] in (0, 1) and expected[2] == "", expected
    save("t.csv", [before, line.ljust(LIMIT), after])
    for way, _ in ways_to_read(command):
        assert run(way)[:3] == expected, (way, len(before), line, after[:10])

    save("t.csv", [before, line.ljust(LIMIT + 1), after])
    expect_refusal(command, before.count(b"\n") + 1, TOO_LONG)


def the_limit_is_exact(header, row, command):
    for ending in (b"\n", b"\r\n"):
        expect_the_limit(command, b"", header, ending + row)
        expect_the_limit(command, b"\xef\xbb\xbf", header, ending + row)
        expect_the_limit(command, ending, b"", ending + header + ending + row)
        expect_the_limit(command, header + ending, row, ending + row)
        expect_the_limit(command, header + ending, b"", ending + row)
    expect_the_limit(command, header + b"\n", row, b"")


def it_holds_wherever_the_cores_divide_the_file():
    (header, row), span = BLOCKS, 4 << 20
    for start in [at + nudge for at in (span - LIMIT, span) for nudge in range(-3, 3)]:
        rows = (row.ljust(99) + b"\n") * (start // 100 - 1) + row.ljust(99 + start % 100) + b"\n"
        expect_the_limit("curves {}", header + b"\n" + rows, row, (b"\r\n" + row) * 50_000)


save("blocks.csv", [b"\n".join(BLOCKS)])
save("periods.csv", [b"\n".join(PERIODS)])
for each in FILES:
    zeros_from_inside_a_cell(*each)
    cr_endings(*each)
    any_size(*each)
    the_first_mistake_is_reported(*each)
    the_limit_is_exact(*each)
it_holds_wherever_the_cores_divide_the_file()
