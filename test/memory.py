#!/usr/bin/env python3
"""Checks the built program's peak memory on long plans."""
import os
import subprocess

HEADER = "level,wet_kg,moisture,ni,fe,sio2,mgo,al2o3\n"


def save(name, header, lines):
    with open(name, "w") as file:
        file.write(header)
        file.writelines(f"{line}\n" for line in lines)


def run(arguments):
    """Returns the exit code, the output, the message and the peak memory in megabytes."""
    with open("out", "w+") as out, open("err", "w+") as err:
        child = subprocess.Popen([os.environ["PROGRAM"], *arguments.split()], stdout=out, stderr=err)
        _, status, usage = os.wait4(child.pid, 0)
        out.seek(0)
        err.seek(0)
        return os.waitstatus_to_exitcode(status), out.read(), err.read(), usage.ru_maxrss / 1000


def lots(levels, grades=range(50, 250)):
    return (f"{level},1000000,30,{ni / 100},20,30,20,2" for level in range(levels) for ni in grades)


def ten_years_on_the_stockpile():
    save("stock.csv", HEADER, lots(60))
    save("days.csv", "period,from_level,to_level\n", (f"D{day},," for day in range(3650)))
    code, output, errors, megabytes = run(
        "plan stock.csv days.csv --reclaim --opening stock.csv --cutoffs 0.5:2.5:0.01"
    )
    assert (code, errors) == (0, ""), errors
    assert [line for line in output.splitlines() if line.startswith("Reclaim")] == [
        f"Reclaim opening level {59 - day % 60} from {(249 - day // 60) / 100:.2f}% Ni: 1000.000 t"
        for day in range(3650)
    ]
    assert megabytes < 500, megabytes


def a_period_for_each_level():
    save("pit.csv", HEADER, lots(520))
    save("levels.csv", "period,from_level,to_level,min_ni\n", (f"L{n},{n},{n},2.1" for n in range(520)))
    code, output, errors, megabytes = run("plan pit.csv levels.csv --reclaim --cutoffs 0.5:2.5:0.01")
    assert (code, errors) == (0, ""), errors
    assert output.count("cutoff 1.71% Ni") == 520
    assert output.endswith("= 36920000.000 t at 1.350% Ni\n"), output[-100:]
    assert megabytes < 500, megabytes


a_period_for_each_level()
ten_years_on_the_stockpile()
