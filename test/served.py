"""Starts the built server and calls it, for the scripts beside this file."""
import http.client
import json
import os
import subprocess
import time
import uuid
from contextlib import contextmanager

STATIONS = ["drying", "machining", "assembly", "finishing"]
TOKEN = uuid.uuid4().hex


def send(method, path, body=None, token=TOKEN):
    connection = http.client.HTTPConnection("127.0.0.1", int(os.environ["PORT"]), timeout=60)
    headers = {
        "authorization": f"Bearer {token}",
        "content-type": "application/json",
        "idempotency-key": uuid.uuid4().hex,
    }
    connection.request(method, path, None if body is None else json.dumps(body), headers)
    reply = connection.getresponse()
    text = reply.read()
    connection.close()
    return reply.status, text


def call(method, path, body=None, status=200):
    got, text = send(method, path, body)
    assert got == status, (method, path, got, text)
    return json.loads(text)


def timed(path):
    began = time.monotonic()
    reply = call("GET", path)
    print(f"{time.monotonic() - began:.2f} s: {path}")
    return reply


def add_piece(serial, lot):
    call("POST", "/pieces", {"serial": serial, "model": "CHAIR", "lot": lot}, 201)


def check(serial, station, defects, status=201):
    body = {"station": station, "defects": defects}
    return call("POST", f"/pieces/{serial}/checks", body, status)


def crack(cost):
    return {"defect_type": "CRACK", "origin": "drying", "repair_cost": cost}


def wait_for_server():
    for _ in range(600):
        try:
            return call("GET", "/defect-types")
        except ConnectionError:
            time.sleep(0.1)
    raise SystemExit("the server didn't start")


@contextmanager
def server():
    with open("server.log", "w") as log:
        settings = {**os.environ, "ADMIN_TOKEN": TOKEN}
        process = subprocess.Popen([os.environ["PROGRAM"]], env=settings, stdout=log, stderr=log)
        try:
            wait_for_server()
            call("POST", "/defect-types", {"code": "CRACK", "name": "Nứt đầu gỗ"}, 201)
            yield
        finally:
            process.terminate()
            process.wait()
