#!/usr/bin/env python3
"""Has the built server correct types under the largest checklists, and list long trails of
corrections. CORRECTIONS sets their length.
"""
import os
import time
from concurrent.futures import ThreadPoolExecutor

from served import STATIONS, add_piece, call, check, crack, run_sql, server, timed

CORRECTIONS = int(os.environ.get("CORRECTIONS", 20_000))


def largest_checklists():
    """Each has about as many types as a request can hold, and only machining's has WARP."""
    run_sql("insert into defect_type (code, name) select n, n from generate_series(1, 8000) n")
    for station in STATIONS:
        codes = [str(n) for n in range(1, 8001)] + ["WARP" if station == "machining" else "CRACK"]
        call("PUT", f"/checklists/{station}", {"defect_types": codes})

    add_piece("BIG", "BIG")
    for station in STATIONS[:3]:
        check("BIG", station, [])
    defects = check("BIG", "finishing", [crack(10**9)] * 880)["defects"]

    # The piece is passed while its defects are being corrected.
    began = time.monotonic()
    with ThreadPoolExecutor(8) as staff:
        work = [staff.submit(call, "PATCH", f"/defects/{defect['id']}", {"defect_type": "WARP"})
                for defect in defects[:200]]
        work[100].result()
        check("BIG", "finishing", [])
        for each in work:
            each.result()
    print(f"{time.monotonic() - began:.2f} s: 200 corrections")

    stations = call("GET", "/reports/escapes?lot=BIG")["stations"]
    assert [station["missed"] for station in stations] == [680, 200, 680, 0], stations


def long_trails():
    """A defect's corrections are from before they had types, and its type is corrected since."""
    add_piece("OLD", "L0")
    defect = check("OLD", "drying", [crack(CORRECTIONS)])["defects"][0]["id"]
    run_sql(f"""
        insert into correction (defect_id, old_origin, new_origin, old_cost, new_cost, supervisor_id)
        select {defect}, 'drying', 'drying', n - 1, n, 1 from generate_series(1, {CORRECTIONS}) n;
        insert into piece_correction (piece_id, old_model, new_model, old_lot, new_lot, supervisor_id)
        select id, model, model, 'L' || n, 'L' || n - 1, 1
        from piece, generate_series({CORRECTIONS}, 1, -1) n where serial = 'OLD';
        analyze correction, piece_correction
        """)
    call("PATCH", f"/defects/{defect}", {"defect_type": "WARP"})

    items = timed(f"/defects/{defect}/corrections")["items"]
    assert [item["new_cost"] for item in items] == list(range(1, 501))
    assert all(item["old_defect_type"] == item["new_defect_type"] == "CRACK" for item in items)
    assert len(timed("/pieces/OLD/corrections")["items"]) == 500


with server():
    call("POST", "/defect-types", {"code": "WARP", "name": "Cong vênh"}, 201)
    largest_checklists()
    long_trails()
