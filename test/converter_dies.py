#!/usr/bin/env python3
"""Runs the built program with a converter that dies or is missing, and checks how the run ends."""
import json
import os
import resource
import shutil
import signal
import subprocess
import time

routes = [{"name": f"R{number}", "stops": [f"s{number}", f"s{number + 1}"]} for number in range(30)]
with open("line.json", "w") as file:
    json.dump({"minimum_difference": 15, "routes": routes}, file)


def start(sheet, **options):
    command = [os.environ["PROGRAM"], "line.json", "--sheet", sheet]
    pipe = subprocess.PIPE
    return subprocess.Popen(command, stdout=pipe, stderr=pipe, text=True, **options)


def finish(run, sheet):
    """Returns the exit code, the report and the sheet, and then the last line of any messages."""
    report, messages = run.communicate()
    picture = open(sheet).read() if os.path.exists(sheet) else None
    return (run.returncode, report, picture), messages.splitlines()[-1:]


def busy_converter(run):
    """Returns the id of this run's Python, once it has the threads that answer calls."""
    while run.poll() is None:
        listing = subprocess.check_output(["ps", "-Ao", "pid=,ppid=,nlwp=,comm="], text=True)
        rows = [line.split(maxsplit=3) for line in listing.splitlines()]
        parents = {pid: parent for pid, parent, _, _ in rows}
        for pid, parent, threads, name in rows:
            is_ours = str(run.pid) in (parent, parents.get(parent))
            if is_ours and name.startswith("python") and int(threads) > 1:
                return int(pid)
    raise AssertionError("the run ended before its converter was found")


usual, _ = finish(start("usual.svg"), "usual.svg")
assert usual[0] == 0

# Pausing the converter first makes sure that it dies during a call.
run = start("killed.svg")
converter = busy_converter(run)
time.sleep(0.3)
os.kill(converter, signal.SIGSTOP)
time.sleep(0.5)
os.kill(converter, signal.SIGKILL)
outcome, _ = finish(run, "killed.svg")
assert outcome == usual, f"exit code {outcome[0]}"

# Under `ulimit -f 64`, every call fails.
limits = (64 * 1024, 64 * 1024)
run = start("limited.svg", preexec_fn=lambda: resource.setrlimit(resource.RLIMIT_FSIZE, limits))
outcome, last_line = finish(run, "limited.svg")
assert outcome == (3, "", None), f"exit code {outcome[0]}"
assert last_line == ["linecolors: Python's colorsys failed: it crashed, or couldn't be reached"]

# Stet's runtime refuses to start without the converter's folder. README.md gives its code.
shutil.copy(os.environ["PROGRAM"], "alone")
done = subprocess.run(["./alone", "line.json"], capture_output=True, text=True)
assert (done.returncode, done.stdout) == (2, "") and "alone.foreign" in done.stderr
