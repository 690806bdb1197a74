#!/usr/bin/env python3
# Loses each kind of output of the built program, $PROGRAM, in each way that it can be lost.
import os
import subprocess

EXAMPLE = os.path.join(os.path.dirname(__file__), "..", "examples", "workbook.json")

with open("empty.json", "w") as file:
    file.write('{"rigs": {}, "limits": {}, "exercises": []}')

reader, unread_pipe = os.pipe()
os.close(reader)
losses = {"nobody reads it": {"stdout": unread_pipe},
          "it's read-only": {"stdout": open("empty.json")},
          "it's closed": {"preexec_fn": lambda: os.close(1)}}
if os.path.exists("/dev/full"):
    losses["the disk is full"] = {"stdout": open("/dev/full", "w")}

for arguments in [[EXAMPLE], ["--holes", "--compare", "--scale", EXAMPLE], ["empty.json"],
                  ["--help"], ["-h"], ["--scale", EXAMPLE, "--help"]]:
    for loss, streams in losses.items():
        command = [os.environ["PROGRAM"], *arguments]
        run = subprocess.run(command, stderr=subprocess.PIPE, text=True, **streams)
        assert run.returncode == 3, (arguments, loss, run.returncode, run.stderr)
        assert run.stderr.startswith("axle-key: output was lost: "), (arguments, loss, run.stderr)

    # The exit code is the same if the message is lost too.
    run = subprocess.run(command, stdout=unread_pipe, stderr=unread_pipe)
    assert run.returncode == 3, (arguments, run.returncode)
