#!/usr/bin/env python3
# Plays the machines to the built program, $PROGRAM, with real pipes, signals and time.
# ORDERS sets the size of the large day.
import fcntl
import json
import os
import re
import shutil
import signal
import statistics
import subprocess
import time

PROGRAM = os.environ["PROGRAM"]


def start(state, orders, limit=600, stdout=subprocess.PIPE, stderr=None, added=()):
    vessels = {
        f"{letter}{i}": {"stage": stage, "liters": 500}
        for letter, stage, count in [("P", "pasteurizing", 10), ("T", "aging", 40), ("F", "freezing", 10)]
        for i in range(count)
    }
    heating = {"celsius": 80, "hold_seconds": 1, "max_gap_seconds": 1}
    recipes = {
        f"mix{i}": {"allergens": [*allergens, *added], "heating": heating, "aging_seconds": 1, "freezing_seconds": 1}
        for i, allergens in enumerate([[], ["milk"], ["milk", "peanut"]])
    }
    limits = {f"{stage}_seconds": limit for stage in ["pasteurizing", "aging", "freezing"]}
    with open("plan.json", "w") as plan:
        json.dump({
            "vessels": vessels,
            "recipes": recipes,
            "orders": [{"id": f"B{i}", "recipe": f"mix{i % 3}", "liters": 400} for i in range(orders)],
            "limits": {**limits, "cleaning_seconds": 5, "retry_seconds": 1},
        }, plan)
    with open(f"{state}.log", "a") as log:
        command = [PROGRAM, "run", "plan.json", "--state", state]
        return subprocess.Popen(command, stdin=subprocess.PIPE, stdout=stdout, stderr=stderr or log, bufsize=0)


def ask(state, *command):
    return subprocess.run([PROGRAM, *command, "--state", state], capture_output=True, text=True).stdout


def status(state):
    return ask(state, "status")


def wait_for_status(state, text):
    give_up_at = time.monotonic() + 60
    while text not in status(state):
        assert time.monotonic() < give_up_at, f"the status never showed {text}"
        time.sleep(0.05)


# Does every instruction at once, and sends SIGTERM when `stop_at` batches have been filled.
def play(controller, fills, stop_at=None):
    for line in open(controller.stdout.fileno(), closefd=False):
        vessel, number, verb = line.split()[:3]
        if verb == "fill" and line not in fills:
            fills.add(line)
            if len(fills) == stop_at:
                controller.terminate()
        readings = " 0:80 1:80" if verb == "heat" else ""
        try:
            controller.stdin.write(f"{vessel} {number} done{readings}\n".encode())
        except BrokenPipeError:
            pass  # It has exited, and its exit code says why.
    return controller.wait()


def large_day_with_a_restart():
    orders = int(os.environ.get("ORDERS", 500))
    fills = set()
    assert play(start("large", orders), fills, stop_at=orders // 2) == 0
    assert "not started" in status("large")
    assert play(start("large", orders), fills) == 0
    assert status("large").count(": packed") == orders == len(fills)


# Repeats the history of a finished day of `lots` lots, which is much quicker than making them all.
def repeat_history(state, lots, days):
    day = open(f"{state}/history.jsonl").readlines()
    with open(f"{state}/history.jsonl", "w") as history:
        parts = [re.fullmatch(r'(\{"(?:started|lot)":\[)(\d+)(.*\n)', entry) for entry in day]
        for earlier in range(0, lots * days, lots):
            for entry, part in zip(day, parts):
                history.write(f"{part[1]}{int(part[2]) + earlier}{part[3]}" if part else entry)
    record = json.load(open(f"{state}/line.json"))
    with open(f"{state}/line.json", "w") as file:
        json.dump({**record, "history_bytes": os.path.getsize(f"{state}/history.jsonl")}, file)


# The median time from a reply to the instruction that it leads to, with one batch on the line.
def reply_time(state):
    times = []
    for _ in range(3):
        assert play(start(state, 0), set()) == 0  # This forgets the ids of finished orders.
        controller = start(state, 1, added=["sesame"])
        replied_at = None
        for line in open(controller.stdout.fileno(), closefd=False):
            if replied_at:
                times.append(time.monotonic() - replied_at)
            vessel, number = line.split()[:2]
            replied_at = time.monotonic()
            controller.stdin.write(f"{vessel} {number} done 0:80 1:80\n".encode())
        assert controller.wait() == 0
    return statistics.median(times)


def many_held_lots_slow_no_reply():
    with_none = reply_time("few")
    assert play(start("many", 100), set()) == 0
    repeat_history("many", lots=100, days=200)
    with_many = reply_time("many")
    print(f"a reply takes {with_none * 1000:.2f} ms, and {with_many * 1000:.2f} ms with 20,000 lots")
    assert with_many < with_none * 3 + 0.01

    assert ask("many", "history").count(", packed\n") == 20_003
    assert len({line.split(":")[0] for line in ask("many", "holds").splitlines()}) == 20_000
    assert open("many.log").read().count("may contain") == ask("many", "holds").count("may contain")
    assert ask("many", "release", "20000", "tested") == "Released lot 20000.\n"
    assert ask("many", "lot", "20000").endswith("held: no\n")

    held = ask("many", "holds")
    assert ask("many", "washed", "P0") == "Recorded a wash of P0.\n"
    assert "P0: empty, free of allergens\n" in status("many") and ask("many", "holds") == held


def full_pipe():
    reader, writer = os.pipe()
    os.write(writer, b"\n" * fcntl.fcntl(writer, fcntl.F_GETPIPE_SZ))
    return reader, writer


def full_pipe_holds_up_no_deadline_or_signal():
    _reader, writer = full_pipe()
    controller = start("stalled", 1, limit=2, stdout=writer)
    wait_for_status("stalled", "P0: cleaning")
    controller.stdin.write(b"P0 1 done\nT0 1 done\n")
    wait_for_status("stalled", "P0: dumping B0")
    controller.terminate()
    assert controller.wait() == 0


def stalled_log_holds_up_no_deadline():
    reader, writer = full_pipe()
    controller = start("unread", 1, limit=2, stderr=writer)
    os.close(writer)
    wait_for_status("unread", "P0: cleaning")
    controller.stdin.write(b"P0 1 done\nT0 1 done\n")
    assert b"P0 3 dump B0\n" in controller.stdout

    # The log catches up once it's read.
    log = open(reader)
    assert any("P0: dumping B0" in line for line in log)
    controller.terminate()
    assert "stopped by a signal" in log.read()
    assert controller.wait() == 0


# The lines of a log, without their dates. Each has to be whole.
def messages(log):
    lines = [re.fullmatch(r"\d{4}-\d\d-\d\dT[\d:.]+Z (.+)", line) for line in log.splitlines()]
    assert log.endswith("\n") and all(lines), "a line is torn"
    return [line[1] for line in lines]


def late_reader_gets_each_hold_once():
    assert play(start("packed", 100), set()) == 0
    repeat_history("packed", lots=100, days=20)
    shutil.copytree("packed", "late")
    controller = start("late", 0, stderr=subprocess.PIPE, added=["sesame"])
    time.sleep(2)
    logged = [text for text in messages(controller.stderr.read().decode()) if "may contain" in text]
    assert controller.wait() == 0
    held = ask("late", "holds").splitlines()
    assert len(held) >= 2000 and logged == held, f"{len(logged)} lines for {len(held)} holds"


def endless_reply_is_skipped():
    controller = start("endless", 1)
    replies = open(controller.stdin.fileno(), "wb", closefd=False)
    replies.write(b"P0 1 done")
    for _ in range(200):
        replies.write(b" " * 1_000_000)
    replies.write(b"\nT0 1 done\n")
    replies.flush()
    wait_for_status("endless", "T0: empty")
    controller.terminate()
    assert controller.wait() == 0
    assert "P0: cleaning" in status("endless")
    assert open("endless.log").read().count("unreadable") == 1


signal.alarm(300)  # A hang fails the script.
large_day_with_a_restart()
many_held_lots_slow_no_reply()
full_pipe_holds_up_no_deadline_or_signal()
stalled_log_holds_up_no_deadline()
late_reader_gets_each_hold_once()
endless_reply_is_skipped()
