#!/usr/bin/env python3
"""Gives extract the odd names that -o can have, which a simulated machine doesn't know."""
import fcntl
import os
import resource
import subprocess
import termios
import tty
from pathlib import Path

PROGRAM = os.environ["PROGRAM"]


def extract(name, *options, **how):
    streams = {"stdout": subprocess.PIPE, "stderr": subprocess.PIPE, **how}
    return subprocess.run([PROGRAM, "extract", "gear.gsr", "-o", name, "--case=1=1", *options], timeout=60, **streams)


def fill_disk():
    """Leaves room for the tooth, but not for the whole gear."""
    resource.setrlimit(resource.RLIMIT_FSIZE, (204_800, 204_800))


def extract_at_terminal(name, streams):
    """Connects those streams to a terminal. Returns the exit code, and all that was printed anywhere."""
    screen, terminal = os.openpty()
    tty.setraw(terminal)

    # This region's model fits in the terminal's buffer, so nothing has to read it meanwhile.
    ended = extract(name.format(own_name=os.ttyname(terminal)), "--angle=0:3", "--radius=50.5:52", "--z=0:3",
                    stdin=terminal, **dict.fromkeys(streams, terminal),
                    start_new_session=True, preexec_fn=lambda: fcntl.ioctl(0, termios.TIOCSCTTY))
    os.write(terminal, b"<end>")
    shown = b""
    while not shown.endswith(b"<end>"):
        shown += os.read(screen, 4096)
    return ended.returncode, shown.removesuffix(b"<end>") + (ended.stdout or b"") + (ended.stderr or b"")


subprocess.run([PROGRAM, "sample", "-o", "gear.gsr"], check=True)
model = Path("tooth.gsm")
assert extract(model, "--angle=-7.5:7.5").returncode == 0
old = model.read_bytes()

# A save that fails leaves the old model, whichever way its name leads there.
file, folder = os.open(model, os.O_RDWR), os.open(".", os.O_RDONLY)
names = [f"{top}/{rest}" for top in ["/dev/fd", "//dev/./fd", "/proc/self/fd"] for rest in [file, f"{folder}/{model}"]]
names += ["/dev/stdin", str(model), str(model.resolve()), f"/dev/..{model.resolve()}"]
for at, name in enumerate(names):
    os.symlink(name, f"link{at}")
    for way in [name, f"link{at}"]:
        failed = extract(way, stdin=file, pass_fds=[file, folder], preexec_fn=fill_disk)
        assert failed.returncode == 1 and not failed.stdout, failed
        assert model.read_bytes() == old, f"-o {way} destroyed the old model"

# One that succeeds keeps a link to the model, and the model's permissions.
os.symlink(model, "latest.gsm")
model.chmod(0o640)
assert extract("latest.gsm").returncode == 0
assert os.path.islink("latest.gsm") and model.read_bytes() != old and model.stat().st_mode & 0o777 == 0o640

# A terminal never gets the model. As standard output or error, it's refused just as a pipe is.
os.symlink("/dev/stdout", "printed")
as_pipe = (1, extract("/dev/stdout").stderr)
for streams in [["stdout", "stderr"], ["stdout"], ["stderr"]]:
    for name in ["/dev/stdout", "/dev/stderr", "/dev/fd/1", "/dev/fd/2", "/dev/stdin", "{own_name}", "printed"]:
        assert extract_at_terminal(name, streams) == as_pipe, f"-o {name} wasn't refused as a pipe is"
for name, streams in [("/dev/tty", ["stdout", "stderr"]), ("/dev/tty", []), ("/dev/stdin", []), ("{own_name}", [])]:
    code, printed = extract_at_terminal(name, streams)
    assert code == 1 and printed.startswith(b"gearcut: ") and printed.count(b"\n") == 1, (name, printed)

# The model can be thrown away, under any name for /dev/null.
os.symlink("/dev/null", "nowhere")
for name in ["/dev/null", "nowhere", "/dev/stdout", "/dev/stderr"]:
    assert extract(name, stdout=subprocess.DEVNULL, stderr=subprocess.DEVNULL).returncode == 0, name
