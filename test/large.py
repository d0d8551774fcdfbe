#!/usr/bin/env python3
"""Runs the built program on a large district, and loads its batches with foreign keys enforced.

The number of schools may be given as an argument. Each has 500 pupils and 3,000 enrollments.
"""
import csv
import os
import sqlite3
import subprocess
import sys
from pathlib import Path

SCHOOLS = int(sys.argv[1]) if len(sys.argv) > 1 else 100
COLUMNS = {
    "schools": ["id", "name"],
    "classes": ["id", "school_id", "name"],
    "pupils": ["id", "school_id", "given_name", "family_name", "grade"],
    "enrollments": ["id", "class_id", "pupil_id"],
}
PARENTS = {"school_id": "schools", "class_id": "classes", "pupil_id": "pupils"}


def district(year):
    """Each year, a fifth of the pupils leave, and every class is new."""
    tables = {table: [] for table in COLUMNS}
    for s in range(SCHOOLS):
        tables["schools"].append((f"S{s}", f"School {s}"))
        tables["classes"] += [(f"C{year}-{s}-{c}", f"S{s}", f"Class {c}") for c in range(100)]
        for p in range(year * 100, year * 100 + 500):
            pupil = f"P{s}-{p}"
            tables["pupils"].append((pupil, f"S{s}", "Zoë", f'Lee, "{p}"', str(5 + year - p // 100)))
            tables["enrollments"] += [
                (f"E{pupil}-{c}", f"C{year}-{s}-{(p + c) % 100}", pupil) for c in range(6)
            ]
    return tables


def write_export(tables):
    os.makedirs("export", exist_ok=True)
    for table, rows in tables.items():
        with open(f"export/{table}.csv", "w", newline="", encoding="utf-8") as file:
            csv.writer(file).writerows([COLUMNS[table]] + rows)


def run(expected_code, *options):
    command = [os.environ["PROGRAM"], "export", "data", *options]
    result = subprocess.run(command, capture_output=True, text=True)
    assert result.returncode == expected_code, result
    return result


def new_database():
    database = sqlite3.connect(":memory:")
    database.execute("pragma foreign_keys = on")
    for table, columns in COLUMNS.items():
        rest = [f"{c} text references {PARENTS[c]}" if c in PARENTS else c for c in columns[1:]]
        database.execute(f"create table {table} (id text primary key, {', '.join(rest)})")
        for column in PARENTS.keys() & columns:
            database.execute(f"create index {table}_{column} on {table} ({column})")
    return database


def load(database, batch, expected):
    for path in sorted(Path("data/changes", batch).iterdir()):
        _, action, table = path.stem.split("-")
        with open(path, newline="", encoding="utf-8") as file:
            rows = list(csv.DictReader(file))
        columns = COLUMNS[table]
        statement = {
            "add": f"insert into {table} values ({', '.join(':' + c for c in columns)})",
            "change": f"update {table} set {', '.join(f'{c} = :{c}' for c in columns[1:])} where id = :id",
            "withdraw": f"delete from {table} where id = :id",
        }[action]
        assert database.executemany(statement, rows).rowcount == len(rows), path
    for table, rows in expected.items():
        assert set(database.execute(f"select * from {table}")) == set(rows), table


def report(name):
    with open(Path("data/reports", name), newline="", encoding="utf-8-sig") as file:
        return [(row["file"], row["id"].lstrip("'")) for row in csv.DictReader(file)]


def records_by_school(*districts):
    """Returns the file and the id of each school's records."""
    schools, records = {}, {}
    for tables in districts:
        for table, rows in tables.items():
            for row in rows:
                schools[row[0]] = row[0] if table == "schools" else schools[row[1]]
                records.setdefault(schools[row[0]], set()).add((f"{table}.csv", row[0]))
    return records


def records(tables):
    return {(f"{table}.csv", row[0]) for table, rows in tables.items() for row in rows}


def first_night_adds_everything(database, first):
    write_export(first)
    run(0)
    load(database, "000001", first)
    assert run(0).stdout == "no changes\n"


def enrollments_end_halfway_between_two_lines(first):
    write_export({**first, "enrollments": first["enrollments"][: SCHOOLS // 2 * 3000]})
    assert len(run(3).stdout.splitlines()) == SCHOOLS - SCHOOLS // 2


def broken_schools_hold_back_every_row(first, second):
    write_export({**second, "schools": [(school, "") for school, _ in second["schools"]]})
    assert run(1).stdout.startswith("no changes\n")
    assert len(os.listdir("data/reports")) == SCHOOLS + 1
    assert report("district.csv") == []
    for school, held in records_by_school(first, second).items():
        assert sorted(report(f"school-{school}.csv")) == sorted(held), school


def new_year_needs_confirming(database, first, second):
    write_export(second)
    code = run(4).stderr.split()[-1]
    assert os.listdir("data/changes") == ["000001"]
    assert sorted(report("withdrawals-to-confirm.csv")) == sorted(records(first) - records(second))
    run(0, "--confirm", code)
    load(database, "000002", second)


def every_other_school_waits_and_then_confirms(database, second, third):
    waiting = sorted(f"S{s}" for s in range(0, SCHOOLS, 2))
    Path("data/thresholds.csv").write_text(
        "school_id,threshold\n*,100%\n" + "".join(f"{school},5%\n" for school in waiting)
    )
    write_export(third)
    asked = run(5, "--per-school").stderr.splitlines()
    assert [line.split()[2] for line in asked] == [f"{school}:" for school in waiting]

    own = records_by_school(second, third)
    for school in waiting:
        changed = own[school] - {("schools.csv", school)}
        assert sorted(report(f"waiting-{school}.csv")) == sorted(changed)
    waiting_ids = {id for school in waiting for _, id in own[school]}
    load(database, "000003", {
        table: [row for row in second[table] if row[0] in waiting_ids]
        + [row for row in third[table] if row[0] not in waiting_ids]
        for table in COLUMNS
    })
    run(0, "--per-school", *(f"--confirm={line.split()[-1]}" for line in asked))
    load(database, "000004", third)


def two_grades_are_left_out_once_confirmed(database, third):
    """Returns the tables that remain."""
    skips = ["--skip-grade", "1", "--skip-grade", "2"]
    pupils = [row for row in third["pupils"] if row[4] not in ("1", "2")]
    staying = {row[0] for row in pupils}
    enrollments = [row for row in third["enrollments"] if row[2] in staying]
    assert len(pupils) == SCHOOLS * 300
    run(0, *skips, "--confirm", run(4, *skips).stderr.split()[-1])
    remaining = {**third, "pupils": pupils, "enrollments": enrollments}
    load(database, "000005", remaining)
    return remaining


def stranding_every_enrollment_can_be_repeated(tables):
    """Every class moves to a new school while every enrollment is missing and held."""
    write_export({
        "schools": tables["schools"] + [("NEW", "Academy")],
        "classes": [(id, "NEW", name) for id, _, name in tables["classes"]],
        "pupils": [(id, school, given, "", grade) for id, school, given, _, grade in tables["pupils"]],
        "enrollments": [],
    })
    emptied = [f"--allow-vanished={school}" for school, _ in tables["schools"]]
    moved = f"changes/000006: 1 to add, {SCHOOLS * 100} to change, 0 to withdraw\n"
    assert run(1, *emptied).stdout.startswith(moved)
    assert run(1, *emptied).stdout.startswith("no changes\n")


def second_header_is_found_below_a_file_of_open_quotes():
    Path("export/enrollments.csv").write_text(
        "id,class_id,pupil_id\n" + 'E1,C1, "P1\n' * (SCHOOLS * 3000) + "pupil_id,id\n"
    )
    assert f"enrollments.csv: line {SCHOOLS * 3000 + 2} is a second header" in run(3).stderr


def main():
    """Each scene starts from the folders and the database that the one before it left."""
    database = new_database()
    first, second, third = district(0), district(1), district(2)
    first_night_adds_everything(database, first)
    enrollments_end_halfway_between_two_lines(first)
    broken_schools_hold_back_every_row(first, second)
    new_year_needs_confirming(database, first, second)
    every_other_school_waits_and_then_confirms(database, second, third)
    remaining = two_grades_are_left_out_once_confirmed(database, third)
    stranding_every_enrollment_can_be_repeated(remaining)
    second_header_is_found_below_a_file_of_open_quotes()


if __name__ == "__main__":
    main()
