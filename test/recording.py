#!/usr/bin/env python3
"""Has the built program, $PROGRAM, try to replace its own recording.

Each way of opening it is tried with each thing that may happen to it during the run.
"""
import itertools
import os
import signal
import subprocess
import sys
import tempfile
from pathlib import Path

from made_up import HAMMING, SYNC, add_noise, transmit

if not Path("/proc/self/stat").exists():
    Path(os.environ["SKIP_FILE"]).write_text("it takes /proc to see that a search has begun")
    sys.exit()

# Each is a shell line that ends by running "$@" in the shell's place. `latest` is a link to `rec`.
OPENINGS = {
    "by name": 'exec "$@" rec',
    "by a link": 'exec "$@" latest',
    "as standard input": 'exec "$@" - < rec',
    "as /dev/stdin": 'exec "$@" /dev/stdin < rec',
    "as a descriptor": 'exec "$@" /dev/fd/3 3< rec',
    "for writing too": 'exec "$@" - <> rec',
    "after a header": 'exec < rec; head -c 90 > /dev/null; exec "$@" -',
    "through a pipe": 'mkfifo pipe; cat rec > pipe & exec "$@" - < pipe',
    "through a named pipe": 'mkfifo pipe; cat rec > pipe & exec "$@" pipe',
}

# Each is a shell line, and the name that the recording has after it.
CHANGES = {
    "grows": ("printf 0101 >> rec", "rec"),
    "loses its link": ("echo 01 > next; ln -sf next latest", "rec"),
    "is renamed": ("mv rec out", "out"),
    "makes way for a new one": ("mv rec out; echo 01 > rec", "out"),
    "is only left with another name": ("ln rec out; rm rec; echo 01 > rec", "out"),
}


def expect_refusal(opening, change, recording, samples, is_time):
    """Stops the run when `is_time`, and makes the change. Returns false if that was too late."""
    line, name = CHANGES[change]
    with tempfile.TemporaryDirectory(dir=".") as folder:
        os.symlink("rec", f"{folder}/latest")
        Path(folder, "rec").write_bytes(recording)
        options = f"--max-width 30 --samples {samples} -o {name} --replace".split()
        command = ["sh", "-c", OPENINGS[opening], "sh", os.environ["PROGRAM"], *options]
        run = subprocess.Popen(command, cwd=folder, stdout=subprocess.PIPE, stderr=subprocess.PIPE)
        while run.poll() is None and not is_time(run, folder):
            pass
        run.send_signal(signal.SIGSTOP)
        while run.poll() is None and status(run)[0] != "T":
            pass
        is_in_time = run.poll() is None and is_time(run, folder)
        subprocess.run(line, shell=True, cwd=folder, check=True)
        before = Path(folder, name).read_bytes()
        run.send_signal(signal.SIGCONT)
        report, _ = run.communicate()
        if is_in_time and (run.returncode, report, Path(folder, name).read_bytes()) != (3, b"", before):
            failures.append(f"it's opened {opening}, and {change} {is_time.__doc__}")
        return is_in_time


def status(run):
    return Path(f"/proc/{run.pid}/stat").read_text().rpartition(")")[2].split()


def is_searching(run, folder):
    """during the search"""
    ticks_used = int(status(run)[11])
    return ticks_used >= 5


def is_saving(run, folder):
    """as the copy is written"""
    try:
        return any(0 < file.stat().st_size < len(long) for file in Path(folder).glob(".*"))
    except FileNotFoundError:
        return False


failures = []
clean = bytes(transmit(HAMMING, 2, SYNC, 1000))
noisy = bytes(add_noise(clean, 0.002, b"01"))
long = noisy + b"\n" * 50_000_000
trials = [(*pair, noisy, 300, is_searching) for pair in itertools.product(OPENINGS, CHANGES)]
trials += [(opening, "grows", clean, 300, is_searching) for opening in OPENINGS]
trials += [(opening, "is renamed", long, 4, is_saving) for opening in ("by name", "through a pipe")]
for trial in trials:
    assert any(expect_refusal(*trial) for _ in range(20)), f"{trial[:2]}: never stopped in time"
assert not failures, "the recording is lost if\n" + "\n".join(failures)
