#!/usr/bin/env python3
# Types README.md's example into the built program, $PROGRAM, and expects just what it shows.
import os
import pathlib
import signal
import subprocess

project = pathlib.Path(__file__).resolve().parent.parent
example = (project / "README.md").read_text().split("## Trying it\n")[1].split("\n## ")[0]
transcript = "".join(f"\n{line[4:]}" for line in example.splitlines() if line.startswith("    "))
assert "\nlot 1: B1, 500 L of vanilla, packed" in transcript

os.mkdir("tmp")
os.symlink(os.environ["PROGRAM"], "tmp/main")
os.symlink(project / "examples", "examples")

signal.alarm(60)  # A hang fails the script.
for session in transcript.split("\n$ ")[1:]:
    command, *lines = session.splitlines()
    process = subprocess.Popen(command, shell=True, stdin=subprocess.PIPE, stdout=subprocess.PIPE, text=True)
    for line in lines:
        if line.startswith("> "):
            print(line[2:], file=process.stdin, flush=True)
        else:
            printed = process.stdout.readline()
            assert printed == f"{line}\n", f"{command}: expected {line!r}, and got {printed!r}"
    assert process.stdout.read() == "", f"{command}: it printed more"
    is_held = any("may contain" in line for line in lines)
    assert process.wait() == (3 if is_held else 0), command
