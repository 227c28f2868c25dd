#!/usr/bin/env python3
"""Runs the built server through a busy shift, a crowd at one piece, a stolen token, its largest
request and query, endless repairs, a long history and a crowd of slow reports.

PIECES sets the length of that history.
"""
import json
import os
import time
import uuid
from concurrent.futures import ThreadPoolExecutor
from datetime import datetime

from served import (STATIONS, add_piece, call, check, count_waiting_for, crack, locked, run_sql,
                    send, send_check, server, timed)

PIECES = int(os.environ.get("PIECES", 50_000))


def busy_shift():
    """Sixteen inspectors work at once, and every fourth piece is repaired at assembly."""
    def make(number):
        add_piece(f"S{number}", "SHIFT")
        for station in STATIONS:
            if station == "assembly" and number % 4 == 0:
                check(f"S{number}", station, [crack(1000), crack(500)])
            check(f"S{number}", station, [])

    began = time.monotonic()
    with ThreadPoolExecutor(16) as inspectors:
        list(inspectors.map(make, range(200)))
    print(f"{time.monotonic() - began:.2f} s: a shift of 200 pieces")

    report = call("GET", "/reports/yield?lot=SHIFT")
    assert (report["first_pass"], report["failed"], report["percent"]) == (150, 50, 75), report
    drying = call("GET", "/reports/escapes?lot=SHIFT")["stations"][0]
    assert drying["caused"] == {"defects": 100, "cost": 75_000} and drying["missed"] == 100, drying


def assert_in_time_order(records, field):
    times = [datetime.fromisoformat(record[field]) for record in records]
    assert len(times) == 300 and times == sorted(times), field


def crowd_at_one_piece():
    """Requests that overlap wait for each other, and their times have to be in that order too."""
    add_piece("SHARED", "SHARED")
    with ThreadPoolExecutor(16) as staff:
        list(staff.map(lambda _: check("SHARED", "drying", [crack(0)]), range(300)))
        checks = call("GET", "/pieces/SHARED")["checks"]
        path = f"/defects/{checks[0]['defects'][0]['id']}"
        list(staff.map(lambda cost: call("PATCH", path, {"repair_cost": cost}), range(1, 301)))
        list(staff.map(lambda n: call("PATCH", "/pieces/SHARED", {"lot": f"S{n}"}), range(300)))

    assert_in_time_order(call("GET", f"{path}/corrections")["items"], "corrected_at")
    assert_in_time_order(checks, "checked_at")
    moves = call("GET", "/pieces/SHARED/corrections")["items"]
    assert_in_time_order(moves, "corrected_at")
    lots = ["SHARED"] + [move["new_lot"] for move in moves]
    assert [move["old_lot"] for move in moves] + [call("GET", "/pieces/SHARED")["lot"]] == lots


def revoke_a_thief():
    """A stolen admin's token keeps replacing itself, while its account is revoked."""
    def keep_replacing(path, token):
        for _ in range(30):
            status, text = send("POST", path, token=token)
            if status != 201:
                assert status == 401, (status, text)
                break
            token = json.loads(text)["token"]
        return token

    for _ in range(60):
        account = call("POST", "/accounts", {"name": "Kim", "role": "admin"}, 201)
        path = f"/accounts/{account['id']}/token"
        with ThreadPoolExecutor(1) as thief:
            last = thief.submit(keep_replacing, path, account["token"])
            time.sleep(0.01)
            assert send("DELETE", path)[0] == 204
        assert send("GET", "/accounts", token=last.result())[0] == 401


def largest_check():
    """About as many of the costliest defect as a request's 64 KiB can hold."""
    add_piece("BIG", "BIG")
    check("BIG", "drying", [crack(10**9)] * 1000, 413)
    check("BIG", "drying", [crack(10**9)] * 880)
    assert len(timed("/pieces/BIG")["checks"][0]["defects"]) == 880
    assert call("GET", "/reports/causes?lot=BIG")["items"][0]["cost"] == 880 * 10**9
    assert call("GET", "/reports/yield?lot=BIG")["failed"] == 1


def largest_query():
    """About as many parameters as a request's 32 KB of headers can hold, and the last is wrong."""
    for path in ["/reports/yield", "/reports/escapes", "/reports/causes", "/pieces"]:
        assert call("GET", f"{path}?{'&' * 31_000}lott=L7", status=400)["field"] == "lott"
    splits = "by=lot&" * 4400
    for path in ["/reports/causes", "/reports/comparison"]:
        assert call("GET", f"{path}?{splits}lott=L7", status=400)["field"] == "lott"
        assert call("GET", f"{path}?{splits}lot=NONE")["items"] == []


def endless_repairs():
    """A faulty scanner sends one piece's largest check for as long as it's taken."""
    add_piece("STUCK", "STUCK")
    taken = 0
    while taken < 500 and send_check("STUCK", "drying", [crack(0)] * 1000)[0] == 201:
        taken += 1
    check("STUCK", "drying", [])
    sizes = [len(each["defects"]) for each in timed("/pieces/STUCK")["checks"]]
    assert taken >= 1 and sizes == [1000] * taken + [0]


def long_history():
    """Finished pieces of one order, of which every fifth was repaired at finishing."""
    buyer = call("POST", "/accounts", {"name": "Buyer", "role": "buyer"}, 201)["id"]
    order = call("POST", "/orders", {"buyer_id": buyer, "reference": "PO-1"}, 201)["id"]

    run_sql(f"""
        begin;
        insert into piece (serial, model, lot, order_id)
        select 'H' || n, 'M' || n % 37, 'L' || n / 200, {order} from generate_series(1, {PIECES}) n;
        insert into piece_check (piece_id, station, attempt, verdict, checklist_id, inspector_id)
        select piece.id, station, attempt,
          case when attempt < tries then 'rework' else 'passed' end, checklist.id, 1
        from piece, (select station, max(id) as id from checklist group by station) checklist,
          lateral (select 1 + (station = 'finishing' and piece.id % 5 = 0)::int as tries) t,
          generate_series(1, tries) attempt
        where order_id = {order} order by piece.id;
        insert into defect (check_id, defect_type, origin, repair_cost, covered_by)
        select piece_check.id, 'CRACK', 'drying', 1000, array['drying']
        from piece_check where verdict = 'rework' and station = 'finishing';
        analyze piece, piece_check, defect;
        commit
        """)

    repaired = PIECES // 5
    report = timed(f"/reports/yield?order_id={order}")
    assert (report["first_pass"], report["failed"]) == (PIECES - repaired, repaired), report
    escapes = timed(f"/reports/escapes?order_id={order}")
    assert escapes["by_distance"][3] == {"defects": repaired, "cost": repaired * 1000}, escapes
    assert timed(f"/reports/causes?order_id={order}")["items"][0]["pieces"] == repaired
    assert len(timed("/reports/causes?by=model&by=lot")["items"]) == 500
    assert len(timed(f"/orders/{order}/final-inspections")["items"]) == 500
    assert timed(f"/orders/{order}/progress") == {"ready": PIECES, "in_repair": 0, "scrapped": 0}
    assert len(timed("/pieces")["items"]) == 500


def crowd_of_reports(*paths):
    """An inspector works while 40 reports run, which a lock on their table makes slow."""
    with ThreadPoolExecutor(41) as callers:
        with locked("piece_check"):
            targets = [f"{path}lot=SHIFT" for path in paths] * (40 // len(paths))
            reports = [callers.submit(call, "GET", target) for target in targets]
            time.sleep(1)
            callers.submit(add_piece, uuid.uuid4().hex.upper(), "CROWD").result(timeout=3)
            assert not any(report.done() for report in reports)
            assert count_waiting_for("piece_check") == 4
        assert all(report.result() == reports[at % len(paths)].result()
                   for at, report in enumerate(reports))


with server():
    call("PUT", "/checklists/drying", {"defect_types": ["CRACK"]})
    busy_shift()
    crowd_at_one_piece()
    revoke_a_thief()
    largest_check()
    largest_query()
    endless_repairs()
    long_history()
    for name in ["escapes", "causes", "yield"]:
        crowd_of_reports(f"/reports/{name}?")
    crowd_of_reports("/reports/yield?", "/reports/comparison?by=lot&")
