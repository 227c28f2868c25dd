#!/usr/bin/env python3
"""Runs the built server's comparison over many lots, over one large lot, and while pieces fail.

PIECES sets how many pieces the many lots have.
"""
import math
import os
import random
from collections import defaultdict, namedtuple
from concurrent.futures import ThreadPoolExecutor
from datetime import date, timedelta
from fractions import Fraction

from served import STATIONS, add_piece, call, check, crack, run_sql, server, timed

PIECES = int(os.environ.get("PIECES", 6000))

# `checks` has a station's number, a verdict and the costs of its defects for each check.
Piece = namedtuple("Piece", "model lot day checks")


def load(prefix, pieces):
    """The database checks its rules at each commit, and can't hold a million pieces' rows for one."""
    for start in range(0, len(pieces), 10_000):
        rows = []
        for number, piece in enumerate(pieces[start:start + 10_000], start):
            name = f"{prefix}{number}\t{piece.model}\t{piece.lot}\t{piece.day}"
            if not piece.checks:
                rows.append(f"{name}\t\\N\t\\N\t\\N\t{{}}\n")
            attempts = [0] * 4
            for place, verdict, costs in piece.checks:
                attempts[place] += 1
                listed = ",".join(map(str, costs))
                rows.append(f"{name}\t{STATIONS[place]}\t{attempts[place]}\t{verdict}\t{{{listed}}}\n")

        run_sql(f"""
            begin;
            create temp table made (serial text, model text, lot text, day date,
              station text, attempt int, verdict text, costs bigint[], place serial);
            copy made (serial, model, lot, day, station, attempt, verdict, costs) from stdin;
{"".join(rows)}\\.
            insert into piece (serial, model, lot, started_on)
            select distinct serial, model, lot, day from made;
            insert into piece_check (piece_id, station, attempt, verdict, checklist_id, inspector_id)
            select piece.id, station, attempt, verdict, checklist.id, 1
            from made join piece using (serial) join checklist using (station) order by place;
            insert into defect (check_id, defect_type, origin, repair_cost, covered_by)
            select piece_check.id, 'CRACK', 'drying', unnest(costs), array[]::text[]
            from made join piece using (serial) join piece_check using (station, attempt)
            where piece_id = piece.id and costs <> '{{}}';
            analyze piece, piece_check, defect;
            commit
            """)


def random_checks(rng):
    checks, place = [], 0
    while place < 4 and rng.random() > 0.05:
        verdict = rng.choices(["passed", "rework", "scrapped"], [85, 12, 3])[0]
        count = 0 if verdict == "passed" else rng.randint(1, 2)
        checks.append((place, verdict, [rng.choice([0, 1, 80_000, 10**9]) for _ in range(count)]))
        if verdict == "scrapped":
            break
        place += verdict == "passed"
    return checks


def running_percent(pieces):
    shares = []
    for place in range(4):
        firsts = [
            next((verdict for at, verdict, _ in piece.checks if at == place), None)
            for piece in pieces
            if all(verdict == "passed" for at, verdict, _ in piece.checks if at < place)
        ]
        if any(firsts):
            shares.append(Fraction(firsts.count("passed"), len(firsts) - firsts.count(None)))
    return math.floor(10_000 * math.prod(shares)) / 100 if shares else None


def expected_rows(pieces, by):
    """In order of name."""
    named = defaultdict(list)
    for piece in pieces:
        week = str(piece.day - timedelta(piece.day.weekday()))
        name = {"week": week, "model": piece.model, "lot": piece.lot}
        named[tuple(part for part in name.items() if part[0] in by)].append(piece)

    for name, own in sorted(named.items()):
        checked = sum(1 for piece in own if piece.checks)
        cost = sum(sum(costs) for piece in own for _, _, costs in piece.checks)
        yield dict(name, pieces=len(own), checked=checked, running_percent=running_percent(own),
                   cost=cost, cost_per_piece=cost // checked if checked else None)


def expect_pages(query, rows):
    """Each page reads every piece, so a long list is only followed for its first 6,000 rows."""
    after = ""
    for start in range(0, min(len(rows), 6000), 500):
        page = timed(f"/reports/comparison?{query}&after={after}")
        shown = [{field: item[field] for field in rows[0]} for item in page["items"]]
        assert shown == rows[start:start + 500], (query, start)
        assert ("next" in page) == (start + 500 < len(rows)), (query, start)
        after = page.get("next")


def many_lots():
    """Lots are mixed over models and weeks, so split by all three nearly every piece is a row."""
    rng = random.Random(1)
    pieces = [
        Piece(f"M{rng.randrange(37)}", f"L{rng.choice('-_')}{number % 1000}",
              date(2026, 1, 1) + timedelta(rng.randrange(400)), random_checks(rng))
        for number in range(PIECES)
    ]
    load("H", pieces)

    for by in [["model"], ["lot"], ["lot", "model", "week"]]:
        split, rows = "&".join(f"by={part}" for part in by), list(expected_rows(pieces, by))
        expect_pages(f"{split}&sort=name", rows)
        expect_pages(split, sorted(rows, key=lambda row: (
            row["running_percent"] is None, row["running_percent"])))
        expect_pages(f"{split}&sort=cost_per_piece", sorted(rows, key=lambda row: (
            row["cost_per_piece"] is None, -(row["cost_per_piece"] or 0))))


def one_large_lot():
    """Each station fails a tenth of the pieces that come to it with no defect."""
    pieces, passes = [], [(place, "passed", []) for place in range(4)]
    for place, count in enumerate([5000, 4500, 4050, 3645]):
        checks = passes[:place] + [(place, "rework", [80_000])] + passes[place:]
        pieces += [Piece("CHAIR", "LARGE", date(2027, 1, 4), checks)] * count
    pieces += [Piece("CHAIR", "LARGE", date(2027, 1, 4), passes)] * (50_000 - len(pieces))
    load("T", pieces)

    [row] = timed("/reports/comparison?by=lot&lot=LARGE")["items"]
    for report in [row, timed("/reports/yield?lot=LARGE")]:
        assert (report["percent"], report["running_percent"]) == (65.61, 65.61), report


def pieces_failing_meanwhile():
    """Each piece gets one check and one defect, so a page from one moment has as many of each."""
    def fail(number):
        add_piece(f"F{number}", "BUSY")
        check(f"F{number}", "drying", [crack(7)])

    with ThreadPoolExecutor(8) as inspectors:
        work = [inspectors.submit(fail, number) for number in range(600)]
        while not all(each.done() for each in work):
            for row in call("GET", "/reports/comparison?by=model&lot=BUSY")["items"]:
                assert row["checked"] == row["failed"] == row["defects"] == row["cost"] / 7, row
        for each in work:
            each.result()


with server():
    many_lots()
    one_large_lot()
    pieces_failing_meanwhile()
