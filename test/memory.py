#!/usr/bin/env python3
"""Checks the built program's peak memory on long plans."""
from measured import run

HEADER = "level,wet_kg,moisture,ni,fe,sio2,mgo,al2o3\n"


def save(name, header, lines):
    with open(name, "w") as file:
        file.write(header)
        file.writelines(f"{line}\n" for line in lines)


def lots(levels, grades=range(50, 250)):
    return (f"{level},1000000,30,{ni / 100},20,30,20,2" for level in range(levels) for ni in grades)


def ten_years_on_the_stockpile():
    save("stock.csv", HEADER, lots(60))
    save("days.csv", "period,from_level,to_level\n", (f"D{day},," for day in range(3650)))
    code, output, errors, megabytes = run(
        '"$PROGRAM" plan stock.csv days.csv --reclaim --opening stock.csv --cutoffs 0.5:2.5:0.01'
    )
    assert (code, errors) == (0, ""), errors
    assert [line for line in output.splitlines() if line.startswith("Reclaim")] == [
        f"Reclaim opening level {59 - day % 60} from {(249 - day // 60) / 100:.2f}% Ni: 1000.000 t"
        for day in range(3650)
    ]
    assert megabytes < 500, megabytes


def a_period_for_each_level():
    save("pit.csv", HEADER, lots(520))
    save("levels.csv", "period,from_level,to_level,min_ni\n", (f"L{n},{n},{n},2.1" for n in range(520)))
    code, output, errors, megabytes = run(
        '"$PROGRAM" plan pit.csv levels.csv --reclaim --cutoffs 0.5:2.5:0.01'
    )
    assert (code, errors) == (0, ""), errors
    assert output.count("cutoff 1.71% Ni") == 520
    assert output.endswith("= 36920000.000 t at 1.350% Ni\n"), output[-100:]
    assert megabytes < 500, megabytes


# What a period may do with the lots on hand: its cells after the name, and the exit code.
KINDS_OF_PERIOD = {
    "reclaims a lot": (",,,", 0),
    "reclaims several": (",,2500,", 0),
    "mines and reclaims": ("{0},{0},2500,", 0),
    "adds lots": ("{0},{0},,2", 0),
    "leaves the lots alone": ("{0},{0},,", 0),
    "is unworkable": (",,,9", 1),
}


def plan_megabytes(kind, period_count, lot_count):
    cells, expected_code = KINDS_OF_PERIOD[kind]
    periods = (f"P,{cells.format(level)}" for level in range(period_count))
    save("periods.csv", "period,from_level,to_level,min_wet_t,min_ni\n", periods)
    save("stock.csv", HEADER, lots(lot_count // 2, [100, 200]))
    code, _, errors, megabytes = run(
        '"$PROGRAM" plan pit.csv periods.csv --reclaim --opening stock.csv --cutoffs 1,2'
    )
    assert (code, errors) == (expected_code, ""), (kind, code, errors)
    return megabytes


def more_lots_cost_the_same_however_long_the_plan():
    few_periods, many_periods, few_lots, many_lots = 10, 510, 2000, 12_000
    save("pit.csv", HEADER, lots(many_periods, [100, 200]))
    for kind in KINDS_OF_PERIOD:
        short, long = (
            plan_megabytes(kind, count, many_lots) - plan_megabytes(kind, count, few_lots)
            for count in (few_periods, many_periods)
        )

        # Keeping just four bytes of each lot for each period would take 20 MB.
        assert long - short < 15, f"a period that {kind}: {short:.0f} MB, then {long:.0f} MB"


more_lots_cost_the_same_however_long_the_plan()
a_period_for_each_level()
ten_years_on_the_stockpile()
