#!/usr/bin/env python3
"""Gives extract the odd names that -o can have, which a simulated machine doesn't know."""
import os
import resource
import subprocess
from pathlib import Path

PROGRAM = os.environ["PROGRAM"]


def extract(name, *options, **how):
    streams = {"stdout": subprocess.PIPE, "stderr": subprocess.PIPE, **how}
    return subprocess.run([PROGRAM, "extract", "gear.gsr", "-o", name, "--case=1=1", *options], timeout=60, **streams)


def fill_disk():
    """Leaves room for the tooth, but not for the whole gear."""
    resource.setrlimit(resource.RLIMIT_FSIZE, (204_800, 204_800))


subprocess.run([PROGRAM, "sample", "-o", "gear.gsr"], check=True)
model = Path("tooth.gsm")
assert extract(model, "--angle=-7.5:7.5").returncode == 0
old = model.read_bytes()

# A save that fails leaves the old model, whichever way its name leads there.
file, folder = os.open(model, os.O_RDWR), os.open(".", os.O_RDONLY)
names = [f"{top}/{rest}" for top in ["/dev/fd", "//dev/./fd", "/proc/self/fd"] for rest in [file, f"{folder}/{model}"]]
names += ["/dev/stdin", str(model), str(model.resolve()), f"/dev/..{model.resolve()}"]
for at, name in enumerate(names):
    os.symlink(name, f"link{at}")
    for way in [name, f"link{at}"]:
        failed = extract(way, stdin=file, pass_fds=[file, folder], preexec_fn=fill_disk)
        assert failed.returncode == 1 and not failed.stdout, failed
        assert model.read_bytes() == old, f"-o {way} destroyed the old model"

# One that succeeds keeps a link to the model, and the model's permissions.
os.symlink(model, "latest.gsm")
model.chmod(0o640)
assert extract("latest.gsm").returncode == 0
assert os.path.islink("latest.gsm") and model.read_bytes() != old and model.stat().st_mode & 0o777 == 0o640

# The model can be thrown away, under any name for /dev/null.
os.symlink("/dev/null", "nowhere")
for name in ["/dev/null", "nowhere", "/dev/stdout", "/dev/stderr"]:
    assert extract(name, stdout=subprocess.DEVNULL, stderr=subprocess.DEVNULL).returncode == 0, name
