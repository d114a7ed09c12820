#!/usr/bin/env python3
# Plays the machines to the built program, $PROGRAM, with real pipes, signals and time.
# ORDERS sets the size of the large day.
import errno
import fcntl
import itertools
import json
import os
import pty
import random
import re
import shutil
import signal
import socket
import statistics
import subprocess
import time
from concurrent.futures import ThreadPoolExecutor

PROGRAM = os.environ["PROGRAM"]


def start(state, orders, limit=600, stdout=subprocess.PIPE, stderr=None, added=()):
    vessels = {
        f"{letter}{i}": {"stage": stage, "liters": 500}
        for letter, stage, count in [("P", "pasteurizing", 10), ("T", "aging", 40), ("F", "freezing", 10)]
        for i in range(count)
    }
    heating = {"celsius": 80, "hold_seconds": 1, "max_gap_seconds": 1}
    recipes = {
        f"mix{i}": {"allergens": [*allergens, *added], "heating": heating, "aging_seconds": 1, "freezing_seconds": 1}
        for i, allergens in enumerate([[], ["milk"], ["milk", "peanut"]])
    }
    limits = {f"{stage}_seconds": limit for stage in ["pasteurizing", "aging", "freezing"]}
    with open(f"{state}.json", "w") as plan:
        json.dump({
            "vessels": vessels,
            "recipes": recipes,
            "orders": [{"id": f"B{i}", "recipe": f"mix{i % 3}", "liters": 400} for i in range(orders)],
            "limits": {**limits, "cleaning_seconds": 5, "retry_seconds": 1},
        }, plan)
    with open(f"{state}.log", "a") as log:
        command = [PROGRAM, "run", f"{state}.json", "--state", state]
        return subprocess.Popen(command, stdin=subprocess.PIPE, stdout=stdout, stderr=stderr or log, bufsize=0)


def ask(state, *command):
    return subprocess.run([PROGRAM, *command, "--state", state], capture_output=True, text=True).stdout


def status(state):
    return ask(state, "status")


def wait_for_status(state, text):
    give_up_at = time.monotonic() + 60
    while text not in status(state):
        assert time.monotonic() < give_up_at, f"the status never showed {text}"
        time.sleep(0.05)


# Does every instruction at once, and sends SIGTERM when `stop_at` batches have been filled.
def play(controller, fills, stop_at=None):
    for line in open(controller.stdout.fileno(), closefd=False):
        vessel, number, verb = line.split()[:3]
        if verb == "fill" and line not in fills:
            fills.add(line)
            if len(fills) == stop_at:
                controller.terminate()
        readings = " 0:80 1:80" if verb == "heat" else ""
        try:
            controller.stdin.write(f"{vessel} {number} done{readings}\n".encode())
        except BrokenPipeError:
            pass  # It has exited, and its exit code says why.
    return controller.wait()


def large_day_with_a_restart():
    orders = int(os.environ.get("ORDERS", 500))
    fills = set()
    assert play(start("large", orders), fills, stop_at=orders // 2) == 0
    assert "not started" in status("large")
    assert play(start("large", orders), fills) == 0
    assert status("large").count(": packed") == orders == len(fills)


# Repeats the history of a finished day of `lots` lots, which is much quicker than making them all.
def repeat_history(state, lots, days):
    day = open(f"{state}/history.jsonl").readlines()
    with open(f"{state}/history.jsonl", "w") as history:
        parts = [re.fullmatch(r'(\{"(?:started|lot)":\[)(\d+)(.*\n)', entry) for entry in day]
        for earlier in range(0, lots * days, lots):
            for entry, part in zip(day, parts):
                history.write(f"{part[1]}{int(part[2]) + earlier}{part[3]}" if part else entry)
    record = json.load(open(f"{state}/line.json"))
    with open(f"{state}/line.json", "w") as file:
        json.dump({**record, "history_bytes": os.path.getsize(f"{state}/history.jsonl")}, file)


# The median time from a reply to the instruction that it leads to, with one batch on the line.
def reply_time(state):
    times = []
    for _ in range(3):
        assert play(start(state, 0), set()) == 0  # This forgets the ids of finished orders.
        controller = start(state, 1, added=["sesame"])
        replied_at = None
        for line in open(controller.stdout.fileno(), closefd=False):
            if replied_at:
                times.append(time.monotonic() - replied_at)
            vessel, number = line.split()[:2]
            replied_at = time.monotonic()
            controller.stdin.write(f"{vessel} {number} done 0:80 1:80\n".encode())
        assert controller.wait() == 0
    return statistics.median(times)


def many_held_lots_slow_no_reply():
    with_none = reply_time("few")
    assert play(start("many", 100), set()) == 0
    repeat_history("many", lots=100, days=200)
    with_many = reply_time("many")
    print(f"a reply takes {with_none * 1000:.2f} ms, and {with_many * 1000:.2f} ms with 20,000 lots")
    assert with_many < with_none * 3 + 0.01

    assert ask("many", "history").count(", packed\n") == 20_003
    assert len({line.split(":")[0] for line in ask("many", "holds").splitlines()}) == 20_000
    assert open("many.log").read().count("may contain") == ask("many", "holds").count("may contain")
    assert ask("many", "release", "20000", "tested") == "Released lot 20000.\n"
    assert ask("many", "lot", "20000").endswith("held: no\n")

    held = ask("many", "holds")
    assert ask("many", "washed", "P0") == "Recorded a wash of P0.\n"
    assert "P0: empty, free of allergens\n" in status("many") and ask("many", "holds") == held


def full_pipe():
    reader, writer = os.pipe()
    os.write(writer, b"\n" * fcntl.fcntl(writer, fcntl.F_GETPIPE_SZ))
    return reader, writer


def full_pipe_holds_up_no_deadline_or_signal():
    _reader, writer = full_pipe()
    controller = start("stalled", 1, limit=2, stdout=writer)
    wait_for_status("stalled", "P0: cleaning")
    controller.stdin.write(b"P0 1 done\nT0 1 done\n")
    wait_for_status("stalled", "P0: dumping B0")
    controller.terminate()
    assert controller.wait() == 0


def stalled_log_holds_up_no_deadline():
    reader, writer = full_pipe()
    controller = start("unread", 1, limit=2, stderr=writer)
    os.close(writer)
    wait_for_status("unread", "P0: cleaning")
    controller.stdin.write(b"P0 1 done\nT0 1 done\n")
    assert b"P0 3 dump B0\n" in controller.stdout

    # The log catches up once it's read.
    log = open(reader)
    assert any("P0: dumping B0" in line for line in log)
    controller.terminate()
    assert "stopped by a signal" in log.read()
    assert controller.wait() == 0


# The lines of a log, without their dates. Each has to be whole.
def messages(log):
    lines = [re.fullmatch(r"\d{4}-\d\d-\d\dT[\d:.]+Z (.+)", line) for line in log.splitlines()]
    assert log.endswith("\n") and all(lines), "a line is torn"
    return [line[1] for line in lines]


STREAMS = {
    "pipe": os.pipe,
    "socket": lambda: [end.detach() for end in socket.socketpair()],
    "terminal": pty.openpty,
}

# The first line that's logged at the end of a run, and its exit code.
ENDINGS = {
    "finish": ("every order is finished", 0),
    "signal": ("stopped by a signal", 0),
    "lost_link": ("stopped: the machines' replies have ended", 1),
}


# Corrects the recipes of all the lots in `state`, and brings that run to its end before any of its
# log is read.
def end_unread(state, stream, ending, allergen="sesame"):
    reader, writer = STREAMS[stream]()
    controller = start(state, 0 if ending == "finish" else 101, stderr=writer, added=[allergen])
    os.close(writer)
    if ending == "finish":
        wait_for_status(state, allergen)
    else:
        controller.stdout.readline()
        if ending == "signal":
            controller.terminate()
        else:
            controller.stdin.close()
    return controller, reader


def read_log(reader, size=65536, gap=0):
    log = b""
    try:
        while piece := os.read(reader, size):
            log += piece
            time.sleep(gap)
    except OSError as error:
        assert error.errno == errno.EIO  # That's how a terminal ends.
    return messages(log.decode())


def log_is_complete(state, stream, ending, allergen, pause, size, gap):
    controller, reader = end_unread(state, stream, ending, allergen)
    time.sleep(pause)
    logged = read_log(reader, size, gap)
    last_words, exit_code = ENDINGS[ending]
    assert controller.wait() == exit_code
    held = ask(state, "holds").splitlines()
    assert len(held) >= 2000 and [text for text in logged if "may contain" in text] == held
    assert len(set(logged)) == len(logged)
    assert logged[logged.index(last_words) + 1:] == [f"  {text}" for text in status(state).splitlines()[1:]]


def stalled_reader_only_loses_the_end(state, ending):
    controller, reader = end_unread(state, "pipe", ending)
    if ending == "finish":
        time.sleep(1)
        controller.terminate()
    assert controller.wait(30) == 0
    logged = [text for text in read_log(reader) if "may contain" in text]
    assert logged and logged == ask(state, "holds").splitlines()[:len(logged)]


def log_has_each_line_once_however_its_read():
    rng = random.Random(1)
    readers = [
        (stream, ending, "x" * rng.randint(1, 40), rng.uniform(0, 2), rng.choice([100, 5000, 65536]), 0)
        for stream, ending in itertools.product(STREAMS, ENDINGS)
    ]
    readers.append(("pipe", "finish", "sesame", 2, 65536, 0))  # It comes late, to a run that has finished.
    readers.append(("pipe", "signal", "sesame", 1, 4096, 0.1))  # It's still reading 5 s after the signal.
    readers.append(("pipe", "lost_link", "sesame", 7, 4096, 0))  # With no signal, it's waited for.
    cases = [(log_is_complete, *reader) for reader in readers]
    cases += [(stalled_reader_only_loses_the_end, ending) for ending in ["finish", "signal"]]

    # Each case gets its own copy of a folder with 2,000 packed lots.
    assert play(start("packed", 100), set()) == 0
    repeat_history("packed", lots=100, days=20)
    states = [shutil.copytree("packed", f"log{i}") for i in range(len(cases))]
    with ThreadPoolExecutor(len(cases)) as pool:
        runs = [pool.submit(check, state, *rest) for state, (check, *rest) in zip(states, cases)]
    failures = [f"{case[1:]}: {run.exception()!r}" for case, run in zip(cases, runs) if run.exception()]
    assert not failures, "\n".join([f"{len(failures)} of {len(cases)} readers:", *failures])


def endless_reply_is_skipped():
    controller = start("endless", 1)
    replies = open(controller.stdin.fileno(), "wb", closefd=False)
    replies.write(b"P0 1 done")
    for _ in range(200):
        replies.write(b" " * 1_000_000)
    replies.write(b"\nT0 1 done\n")
    replies.flush()
    wait_for_status("endless", "T0: empty")
    controller.terminate()
    assert controller.wait() == 0
    assert "P0: cleaning" in status("endless")
    assert open("endless.log").read().count("unreadable") == 1


signal.alarm(300)  # A hang fails the script.
large_day_with_a_restart()
many_held_lots_slow_no_reply()
full_pipe_holds_up_no_deadline_or_signal()
stalled_log_holds_up_no_deadline()
log_has_each_line_once_however_its_read()
endless_reply_is_skipped()
