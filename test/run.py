#!/usr/bin/env python3
"""Tries the built server with the largest table, the costliest lines, long streams and a kill."""
import json
import os
import socket
import subprocess
import time
from concurrent.futures import ThreadPoolExecutor
from contextlib import contextmanager

PORT = int(os.environ["PORT"])
TOKEN = os.urandom(16).hex()
MAX_LINE_SIZE = 4096
MAX_TABLE_SIZE = 2 << 20
DISTRICTS = 30_000
RENUMBERED = 30_000
LONGEST_CHOME = "八" * 30 + "九" * 8 + "丁目"
LONGEST_NAMESAKE = "丸" + "八" * 39


@contextmanager
def running_server():
    server = subprocess.Popen(
        [os.environ["PROGRAM"], "--listen", f"127.0.0.1:{PORT}"],
        env={**os.environ, "CLERKS": f"sato:{TOKEN}"},
        stdout=subprocess.PIPE,
    )
    try:
        assert server.stdout.readline().startswith(b"listening")
        yield server
    finally:
        server.kill()
        server.wait()


@contextmanager
def timed(label):
    start = time.monotonic()
    yield
    print(f"{label}: {time.monotonic() - start:.2f} s")


def exchange_bytes(requests):
    """Sends the text and half-closes, while reading the replies."""
    with socket.create_connection(("127.0.0.1", PORT), timeout=60) as client:
        with ThreadPoolExecutor(1) as pool:
            replies = pool.submit(client.makefile("rb").read)
            client.sendall(requests.encode())
            client.shutdown(socket.SHUT_WR)
            return replies.result()


def exchange(requests):
    return [json.loads(line) for line in exchange_bytes(requests).splitlines()]


def load(table):
    return exchange(f"LOAD {TOKEN}\n{table}END\n")


def rewrite(addresses):
    return exchange("".join(f"ADDRESS {address}\n" for address in addresses))


def largest_table():
    lines = ["TOWN 八千代町", f"DISTRICT {'千町' * 20} lots 1-99999999"]
    lines += [f"DISTRICT {LONGEST_CHOME} lots 1", f"DISTRICT {LONGEST_NAMESAKE} lots 1"]
    for n in range(DISTRICTS):
        lines += [f"DISTRICT 第{n}区 lots 1-99999999", f"FORMER {n}村 第{n}区"]
    lines += [f"FORMER 宿場 第{n}区" for n in range(200)]
    table = "\n".join(lines)
    assert len(table.encode()) < MAX_TABLE_SIZE
    return table + "\n" * (MAX_TABLE_SIZE - len(table.encode()))


def largest_renumbering():
    """30,000 ordinary lines, the most that one old address may have, and one lot's many branches."""
    lines = ["TOWN 八千代町", "DISTRICT 本町 blocks 0-99999999"]
    lines += [f"RENUMBER 六地蔵 {n}-5 本町 {n}-7" for n in range(RENUMBERED)]
    for n in range(200):
        lines += [f"DISTRICT 第{n}区 lots 1", f"RENUMBER 宿場 1-1 第{n}区 1"]
    table = "\n".join(lines) + "\n"
    count = (MAX_TABLE_SIZE - len(table.encode())) // len("RENUMBER 里 1-10000 本町 1-1\n".encode())
    table += "".join(f"RENUMBER 里 1-{10_000 + n} 本町 1-1\n" for n in range(count))
    return table, RENUMBERED + 200 + count


def check_renumbered_stream():
    replies = rewrite(f"六地蔵{n}番地の五　ｺｰﾎﾟ桜２０１" for n in range(RENUMBERED))
    expected = [f"八千代町本町{n}番7号 コーポ桜 201号室" for n in range(RENUMBERED)]
    assert [reply["address"]["standard"] for reply in replies] == expected

    unmatched = {"status": "review", "reason": "not_renumbered", "candidates": ["八千代町本町1番1号"]}
    assert rewrite(["里1-2"] * RENUMBERED) == [unmatched] * RENUMBERED

    [crowded] = rewrite([f"宿場1-1{'桜' * 180}一二三四五"])
    assert crowded["reason"] == "several_addresses" and len(crowded["candidates"]) == 200 * 5


def check_stream(first):
    numbers = range(first, DISTRICTS, 10)
    replies = rewrite(f"{n}村百二十三番地の四　ｺｰﾎﾟ桜２０１" for n in numbers)
    expected = [f"八千代町第{n}区123番地4 コーポ桜 201号室" for n in numbers]
    assert [reply["address"]["standard"] for reply in replies] == expected


def check_costly_lines():
    room = MAX_LINE_SIZE - len("ADDRESS ")
    replies = rewrite(["一" * (room // 3), "1" * room, " " * room, "1" * (room + 1)])
    assert [reply["reason"] for reply in replies] == ["unknown_place"] * 3 + ["too_long"]

    [crowded] = rewrite([f"宿場一ノ一二三四{'桜' * 180}一二三四五"])
    assert len(crowded["candidates"]) >= 200 * 20

    [longest] = rewrite([f"{'1000町' * 20}99999999-99999999{'𠮷' * 200} 99999999"])
    assert rewrite([longest["address"]["standard"]]) == [{**longest, "changes": []}]

    nested = f"第1区1-2{'(' * 2000}桜荘101号室{')' * 2000}"
    marked = f"第1区1-2桜荘{'-/' * 1000}101号室{'#,' * 1000}"
    replies = rewrite([nested, marked])
    assert [reply["address"]["standard"] for reply in replies] == ["八千代町第1区1番地2 桜荘 101号室"] * 2

    [voiced, chome] = rewrite([f"第1区1-2{'カ゛' * 200}101", f"{'八' * 30}99999999丁目1"])
    assert voiced["address"]["building"] == "ガ" * 200
    assert chome["address"]["district"] == LONGEST_CHOME

    replies = rewrite([f"第1区1{' ' * 2000}2{' ' * 2000}-桜荘", f"第1区1番地の{' ' * 4000}甲"])
    assert [reply["reason"] for reply in replies] == ["unclear_numbers", "unreadable_numbers"]

    [doubtful] = rewrite([f"宿場一ノ一二三四桜一二三四五号室{'桜' * 180}"])
    assert len(doubtful["candidates"]) >= 200 * 16


def check_dots_and_spaces():
    gap = " " * 1300
    for branch, apartment in [(f"{gap}2", f"{gap}-{gap}101"), (f"・{gap}2", f"{gap}・{gap}101")]:
        [spaced] = rewrite([f"第1区1{branch}{apartment}"])
        assert spaced["address"]["standard"] == "八千代町第1区1番地2 101号室"
        assert [change["from"] for change in spaced["changes"]] == ["", "1", branch, apartment]

    [doubtful, chome] = rewrite([f"第1区1{gap}2{gap}・{gap}101", f"{'八' * 30} 99999999 1．99．99999999"])
    assert doubtful == {"status": "review", "reason": "unclear_numbers", "candidates": [spaced["address"]["standard"]]}
    assert chome["address"]["standard"] == f"八千代町{LONGEST_CHOME}1番地99 99999999号室"

    replies = rewrite([f"第1区{'1.' * 2000}", f"第1区{'一 1 ' * 670}", "一 1 " * 680])
    assert [reply["reason"] for reply in replies] == ["unreadable_numbers"] * 2 + ["unknown_place"]


def check_doubts():
    gap = " " * 2000
    replies = rewrite([f"第1区1-2{gap}{gap}階", f"第1区1番地{gap}1{gap}・2階", f"第1区1番2{gap}号室{'町' * 199}"])
    assert [reply["reason"] for reply in replies] == ["unclear_numbers"] * 3
    assert replies[2]["candidates"][1] == f"八千代町第1区1番地2 室{'町' * 199}"

    [spaced] = rewrite([f"第1区1{gap}{gap}101番地"])
    assert spaced["address"]["standard"] == "八千代町第1区1番地101"

    [named, numerals] = rewrite([
        f"宿場1-2{'桜' * 160}{LONGEST_NAMESAKE}九千九百九十九万九千九百九十九号室",
        f"第1区1-2 桜{'八' * 600}1{'八' * 80}号室{'八' * 600}町",
    ])
    assert f"八千代町第199区1番地2 {'桜' * 160}{LONGEST_NAMESAKE} 99999999号室" in named["candidates"]
    assert numerals["reason"] == "unreadable_numbers"


def check_crowded_blocks():
    """A former name covers the most districts, and each gives one block's house the most lines."""
    lines = ["TOWN 八千代町"]
    for n in range(200):
        lines += [f"DISTRICT 第{n}区 blocks 1-2", f"FORMER 宿場 第{n}区"]
        lines += [f"RENUMBER 第{n}区 1-1 第{n}区 2-{house}" for house in range(200)]
    assert load("\n".join(lines) + "\n")[0]["status"] == "loaded"
    [crowded] = rewrite(["宿場1 1"])
    assert crowded["reason"] == "several_districts" and len(crowded["candidates"]) == 200 * 201


def check_newcomers():
    """Checks that a client who connects during a long stream doesn't have to wait for its end."""
    count = 200_000
    waits = []
    with ThreadPoolExecutor(1) as pool:
        began = time.monotonic()
        stream = pool.submit(exchange_bytes, "ADDRESS 第1区十三ノ四 第三ｺｰﾎﾟ２０１\n" * count)
        while not stream.done():
            time.sleep(0.01)
            start = time.monotonic()
            assert rewrite(["第1区1"])[0]["status"] == "ok"
            waits.append(time.monotonic() - start)
        duration = time.monotonic() - began
    assert stream.result().count(b'{"status":"ok"') == count
    assert max(waits) < duration / 2, f"waited {max(waits):.2f} s of the stream's {duration:.2f} s"


with running_server():
    table = largest_table()
    assert load(table + "\n") == [{"status": "error", "reason": "too_long"}]
    with timed("the largest table"):
        assert load(table)[0]["status"] == "loaded"

# The first server was killed, so this one has only what that had saved.
with running_server() as server:
    with timed(f"{DISTRICTS} addresses"), ThreadPoolExecutor(10) as clients:
        list(clients.map(check_stream, range(10)))
    with timed("the costliest lines"):
        check_costly_lines()
        check_dots_and_spaces()
        check_doubts()
    for _ in range(5):  # Who waits depends on the order in which the clients arrive.
        check_newcomers()
    assert exchange("ADDRESS 第1区12") == [{"status": "error", "reason": "unfinished_line"}]

    table, count = largest_renumbering()
    with timed(f"{count} RENUMBER lines"):
        assert load(table)[0]["renumbered"] == count

with running_server() as server:
    with timed(f"{2 * RENUMBERED} old addresses"):
        check_renumbered_stream()
    with timed("the most lines for carried-over blocks"):
        check_crowded_blocks()

    server.terminate()
    assert server.wait(10) == 0
