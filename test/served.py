"""Starts the built server, calls it and reaches its database, for the scripts beside this file."""
import http.client
import json
import os
import subprocess
import time
import uuid
from contextlib import contextmanager

STATIONS = ["drying", "machining", "assembly", "finishing"]
TOKEN = uuid.uuid4().hex
PSQL = ["psql", "-qAt", "-v", "ON_ERROR_STOP=1", os.environ["DATABASE_URL"]]


def send(method, path, body=None, token=TOKEN):
    connection = http.client.HTTPConnection("127.0.0.1", int(os.environ["PORT"]), timeout=60)
    headers = {
        "authorization": f"Bearer {token}",
        "content-type": "application/json",
        "idempotency-key": uuid.uuid4().hex,
    }
    connection.request(method, path, None if body is None else json.dumps(body), headers)
    reply = connection.getresponse()
    text = reply.read()
    connection.close()
    return reply.status, text


def call(method, path, body=None, status=200):
    got, text = send(method, path, body)
    assert got == status, (method, path, got, text)
    return json.loads(text)


def timed(path):
    began = time.monotonic()
    reply = call("GET", path)
    print(f"{time.monotonic() - began:.2f} s: {path}")
    return reply


def add_piece(serial, lot, **optional):
    """`optional` may have `order_id`."""
    call("POST", "/pieces", {"serial": serial, "model": "CHAIR", "lot": lot, **optional}, 201)


def send_check(serial, station, defects, token=TOKEN, **optional):
    """`optional` may have `attempt`, `checklist_id` and `scrapped`."""
    body = {"station": station, "defects": defects, **optional}
    return send("POST", f"/pieces/{serial}/checks", body, token)


def check(serial, station, defects, status=201, **optional):
    got, text = send_check(serial, station, defects, **optional)
    assert got == status, (serial, station, got, text)
    return json.loads(text)


def crack(cost):
    return {"defect_type": "CRACK", "origin": "drying", "repair_cost": cost}


def run_sql(statements):
    return subprocess.check_output(PSQL, input=statements, text=True)


@contextmanager
def locked(table):
    """Holds the table's lock, so that any statement that reads it has to wait."""
    with subprocess.Popen(PSQL, stdin=subprocess.PIPE, stdout=subprocess.PIPE, text=True) as psql:
        print(f"begin; lock table {table}; select 'locked';", file=psql.stdin, flush=True)
        assert psql.stdout.readline() == "locked\n"
        yield


def count_waiting_for(table):
    return int(run_sql(
        f"select count(*) from pg_locks where relation = '{table}'::regclass and not granted"))


def wait_for_server():
    for _ in range(600):
        try:
            return call("GET", "/defect-types")
        except ConnectionError:
            time.sleep(0.1)
    raise SystemExit("the server didn't start")


@contextmanager
def server():
    with open("server.log", "w") as log:
        settings = {**os.environ, "ADMIN_TOKEN": TOKEN}
        process = subprocess.Popen([os.environ["PROGRAM"]], env=settings, stdout=log, stderr=log)
        try:
            wait_for_server()
            call("POST", "/defect-types", {"code": "CRACK", "name": "Nứt đầu gỗ"}, 201)
            yield
        finally:
            process.terminate()
            process.wait()
