#!/usr/bin/env python3
"""Asks the built server for an order's progress while inspectors work, while reports wait, and
after inspectors have disagreed."""
import json
import time
from concurrent.futures import ThreadPoolExecutor
from threading import Barrier

from served import (STATIONS, TOKEN, add_piece, call, check, count_waiting_for, crack, locked, send,
                    send_check, server)

PIECES = 100


def progress(order, token):
    status, text = send("GET", f"/orders/{order}/progress", token=token)
    assert status == 200, (status, text)
    return json.loads(text)


def bring_to_finishing(order, serial):
    add_piece(serial, "L1", order_id=order)
    for station in STATIONS[:3]:
        check(serial, station, [])


def send_for_repair(order, number):
    bring_to_finishing(order, f"P{number}")
    check(f"P{number}", "finishing", [crack(5), crack(7)])


def repairs_ending_meanwhile(order, tokens):
    """Each piece is always in one of the three, so the numbers of one moment add up to them all."""
    def end_repair(number):
        check(f"P{number}", "finishing", [crack(1)])
        check(f"P{number}", "finishing", [], scrapped=number % 4 == 0)

    with ThreadPoolExecutor(8) as inspectors:
        list(inspectors.map(lambda number: send_for_repair(order, number), range(PIECES)))
        work = [inspectors.submit(end_repair, number) for number in range(PIECES)]
        while not all(each.done() for each in work):
            for token in tokens:
                counts = progress(order, token)
                assert sum(counts.values()) == PIECES, counts
        for each in work:
            each.result()

    for token in tokens:
        assert progress(order, token) == {"ready": 75, "in_repair": 0, "scrapped": 25}


def every_turn_taken(order):
    """A lock on the defects holds up four reports, and four more wait for their turns."""
    with ThreadPoolExecutor(8) as callers:
        with locked("defect"):
            reports = [callers.submit(call, "GET", "/reports/escapes") for _ in range(8)]
            while count_waiting_for("defect") != 4:
                assert not any(report.done() for report in reports)
                time.sleep(0.05)

            assert progress(order, TOKEN)["ready"] == 75
            assert not any(report.done() for report in reports)
        for report in reports:
            report.result()


def inspectors_disagreeing(buyer):
    """For each piece, one inspector's crack and another's pass arrive together."""
    order = call("POST", "/orders", {"buyer_id": buyer["id"], "reference": "PO-2"}, 201)["id"]
    mai, nam = (call("POST", "/accounts", {"name": name, "role": "inspector"}, 201)["token"]
                for name in ["Mai", "Nam"])
    together = Barrier(2)

    def first_attempt(serial, defects, token):
        together.wait()
        return send_check(serial, "finishing", defects, token, attempt=1)[0]

    passes = 0
    with ThreadPoolExecutor(2) as inspectors:
        for serial in (f"D{number}" for number in range(PIECES)):
            bring_to_finishing(order, serial)
            cracked = inspectors.submit(first_attempt, serial, [crack(85_000)], mai)
            passed = inspectors.submit(first_attempt, serial, [], nam)
            statuses = [cracked.result(), passed.result()]
            assert sorted(statuses) == [201, 409], statuses
            passes += passed.result() == 201

    print(f"{passes} of {PIECES} passes came before the crack")
    expected = {"ready": passes, "in_repair": PIECES - passes, "scrapped": 0}
    assert progress(order, buyer["token"]) == expected


with server():
    buyer = call("POST", "/accounts", {"name": "Ann", "role": "buyer"}, 201)
    order = call("POST", "/orders", {"buyer_id": buyer["id"], "reference": "PO-1"}, 201)["id"]
    repairs_ending_meanwhile(order, [TOKEN, buyer["token"]])
    every_turn_taken(order)
    inspectors_disagreeing(buyer)
