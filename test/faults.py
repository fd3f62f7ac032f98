#!/usr/bin/env python3
"""Has strace fail or interrupt a real save at each of its calls that can change the folder."""
import contextlib
import itertools
import os
import re
import shutil
import signal
import subprocess
import sys
import time
from pathlib import Path

if subprocess.run("strace -o /dev/null true", shell=True).returncode != 0:
    Path(os.environ["SKIP_FILE"]).write_text("strace can't run here")
    sys.exit()


def save(seed, folder, wrapper=()):
    return subprocess.run([*wrapper, os.environ["PROGRAM"], "--seed", seed, "--out", folder],
                          capture_output=True, text=True)


def files(folder, pattern="*"):
    return {path.name: path.read_text() for path in Path(folder).glob(pattern)}


def saves_with(call, fault, suffix=""):
    """Saves new sheets over old ones in d, with the fault at the first such call, then the second, and so on."""
    for count in itertools.count(1):
        shutil.rmtree("d", ignore_errors=True)
        shutil.copytree("old", "d")
        injection = f"inject={call}:{fault}:when={count}{suffix}"
        print(injection, flush=True)
        result = save("2", "d", ["strace", "-f", "-o", "trace", "-e", f"trace={call}", "-e", injection])
        if len(re.findall(r"(?m)^\d+ +\w+\(", Path("trace").read_text())) < count:  # There are no more calls.
            assert count > 1 and result.returncode == 0
            return
        yield result


signal.signal(signal.SIGINT, signal.SIG_DFL)  # The program would inherit it, if it were ignored here.
save("1", "old")
save("2", "new")
old, new = files("old"), files("new")
assert len(old) == len(new) == 4

for call, suffix in [("fsync", ""), ("fsync", "+"), ("pwrite64", ""), ("pwrite64", "+"), ("/^rename", "")]:
    for result in saves_with(call, "error=ENOSPC", suffix):
        assert result.returncode == 1 and result.stdout == "" and files("d") == old
        assert result.stderr.splitlines()[-1].startswith('ants: "d') and "mixed" not in result.stderr

# Once renames stop working, the sheets that were replaced can't be put back. Ctrl-C doesn't hide that.
for fault in ("error=EIO", "error=EIO:signal=INT"):
    for result in saves_with("/^rename", fault, "+"):
        assert result.returncode == 1
        assert ("may be mixed" in result.stderr) == (files("d", "[!.]*") != old)

# Nor does a Ctrl-C that comes just after the save has given up, while it's held up in unlocking the folder.
shutil.copytree("old", "mixed")
Path("trace").write_text("")
faults = "-e inject=/^rename:error=EIO:when=2+ -e inject=flock:delay_enter=1000000:when=2".split()
run = subprocess.Popen(["strace", "-f", "-o", "trace", *faults, os.environ["PROGRAM"], "--out", "mixed"],
                       stderr=subprocess.PIPE, text=True)
while not (unlock := re.search(r"(?m)^(\d+) +flock\(\d+, LOCK_UN", Path("trace").read_text())):
    assert run.poll() is None
    time.sleep(0.01)
with contextlib.suppress(ProcessLookupError):
    os.kill(int(unlock[1]), signal.SIGINT)
assert "may be mixed" in run.communicate()[1]

# A save can do without links, and without removing its temporary files.
for call in ("/^link", "/^unlink"):
    for result in saves_with(call, "error=EPERM", "+"):
        assert result.returncode == 0 and result.stderr == "" and files("d", "[!.]*") == new

# Ctrl-C ends the run, but not halfway through the sheets, even if it's repeated. Under strace, Stet's own
# thread may read the signal that the program ends itself by. It then exits with 130, which is the same $?.
for suffix in ("", "+"):
    for result in saves_with("/^rename", "signal=INT", suffix):
        assert result.returncode in (-signal.SIGINT, 130) and result.stderr == "" and files("d") in (old, new)
