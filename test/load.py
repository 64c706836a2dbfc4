#!/usr/bin/env python3
"""Runs the built collector at the size of a day's default quota for each of three fronts.

Two fronts send realistic traffic while the third floods with the longest reports allowed. The
answers have to be exact, and the same after a kill, with a thousand rulings and with every front
renamed. The test runner sets PROGRAM and PORT, and slow/week.sh sets DAYS for the full size.
"""
import json
import os
import socket
import subprocess
import time
from concurrent.futures import ThreadPoolExecutor

ROWS = int(os.environ.get("DAYS", 1)) * 50_000
BROWSERS = ROWS // 5
PORT = int(os.environ["PORT"])
FRONTS = ["east", "west", "north"]


def token(name):
    return f"{name}-0123456789abcdef"


def start(fronts=FRONTS, **config):
    with open("site.json", "w") as file:
        json.dump({"origin": "https://portal.example", **config}, file)
    return subprocess.Popen(
        [os.environ["PROGRAM"], "--listen", f"127.0.0.1:{PORT}", "--config", "site.json"],
        env={
            **os.environ,
            "FRONT_TOKENS": ",".join(f"{front}:{token(front)}" for front in fronts),
            "DEVELOPER_TOKENS": f"dana:{token('dana')}",
        },
        stdout=subprocess.PIPE,
    )


def start_for_load(**settings):
    return start(
        permits={"image": ["https://*.tiles.example"]},
        retention={"rows_per_front": ROWS},
        **settings,
    )


def send(stream, lines):
    stream.write("".join(f"{line}\n" for line in lines))
    stream.flush()


def sign_in(role, name):
    stream = socket.create_connection(("127.0.0.1", PORT), timeout=120).makefile("rw")
    send(stream, [f"{role} {token(name)}"])
    assert stream.readline() == "OK\n"
    return stream


def ask(query):
    began = time.monotonic()
    with sign_in("DEVELOPER", "dana") as stream:
        send(stream, [query])
        word, count = stream.readline().split()
        assert word == "OK", count
        lines = [stream.readline().rstrip("\n") for _ in range(int(count))]
    print(f"{query[:30]}: {len(lines)} lines in {time.monotonic() - began:.1f} s")
    return lines


def real_reports(front):
    """Five reports from each browser. One browser in 20 has an add-on."""
    for number in range(BROWSERS):
        browser = f"{front}-{number}"
        script = "coupons" if number % 20 == 0 else "portal"
        for page in ["home", "map"]:
            yield f"REPORT {browser} {page} script https://{script}.example/main.js"
            yield f"REPORT {browser} {page} font https://fonts.example"
        yield f"REPORT {browser} map image https://t{number % 1000}.tiles.example"


def flood():
    for number in range(ROWS):
        yield f"REPORT {number:064} {number:064} script https://{number:0245}.example"


def forward(front):
    reports = list(flood() if front == "north" else real_reports(front))
    with sign_in("FRONT", front) as stream:
        for at in range(0, len(reports), 2_000):
            window = reports[at : at + 2_000]
            send(stream, window)
            assert all(stream.readline() == "OK\n" for _ in window)
        for _ in range(ROWS // 1_000):
            send(stream, ["REPORT one more image data", "REPORT b p image https://a_b"] * 1_000)
            for _ in range(1_000):
                assert stream.readline() == "ERR quota\n"
                assert stream.readline() == "ERR source\n"


def check_proposal():
    assert ask("PROPOSE") == [
        "script-src 'self'; font-src 'self' https://fonts.example;"
        " img-src 'self' https://*.tiles.example"
    ]


def add_rulings():
    """A thousand rulings on sources that nobody reported, each as long as is allowed."""
    with sign_in("DEVELOPER", "dana") as stream:
        for number in range(ROWS, ROWS + 1_000):
            command = "REJECT" if number % 10 == 0 else f"ACCEPT page={number:064}"
            send(stream, [f"{command} script https://{number:0245}.example {number:064}"])
            assert stream.readline() == "OK 0\n"


def check_rulings(east="east", west="west"):
    assert len(ask("RULINGS")) == 1_000
    assert sum(line.endswith("accepted-by=dana") for line in ask("EVIDENCE")) == 900
    shares = f"{east}={BROWSERS}/{BROWSERS} {west}={BROWSERS}/{BROWSERS}"
    assert ask("SEEN font https://fonts.example") == [f"home {shares}", f"map {shares}"]


def check_counts():
    add_on = 2 * 2 * BROWSERS // 20
    refused = f"over-quota={3 * ROWS} malformed={3 * ROWS}"
    blocked = ask("BLOCKED")
    assert blocked[0] == f"allowed={2 * ROWS - add_on} blocked={ROWS + add_on} {refused}"
    assert blocked[1] == (
        f"script https://coupons.example add-on reports={add_on} browsers={add_on // 2} pages=2"
    )
    assert len(blocked) == 2 + ROWS

    longest_policy = "default-src " + " ".join(f"*.h{number}" for number in range(2_000))
    assert ask(f"TEST {longest_policy}")[0] == f"allowed=0 blocked={3 * ROWS} {refused}"


for refused in [
    {"fronts": ["east"]},
    {"fronts": ["east", "dana"]},
    {"origin": "http://portal.example"},
    {"bar": {"browsers": 1}},
    {"bar": {"fronts": 1}},
    {"permits": {"script": ["*"]}},
    {"permits": {"font": ["data"]}},
    {"formerly": {"cost": ["coast"]}},
    {"formerly": {"east": ["west"]}},
]:
    server = start(**refused)
    try:
        assert server.wait(20) == 2, refused
    finally:
        server.kill()

server = start_for_load()
try:
    assert server.stdout.readline()
    began = time.monotonic()
    with ThreadPoolExecutor() as pool:
        list(pool.map(forward, FRONTS))
    print(f"{3 * ROWS} reports and {6 * ROWS} refusals in {time.monotonic() - began:.1f} s")
    check_proposal()

    server.kill()
    server.wait()
    server = start_for_load()
    assert server.stdout.readline()
    check_proposal()
    check_counts()

    add_rulings()
    server.kill()
    server.wait()
    server = start_for_load()
    assert server.stdout.readline()
    check_rulings()
    check_counts()

    server.kill()
    server.wait()
    unused = range(1_000)
    formerly = {f"new-{front}": [f"{front}{n}" for n in unused] + [front] for front in FRONTS}
    server = start_for_load(fronts=list(formerly), formerly=formerly)
    assert server.stdout.readline()
    check_rulings("new-east", "new-west")
    check_counts()

    server.terminate()
    assert server.wait(20) == 0
finally:
    server.kill()
