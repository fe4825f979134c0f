#!/usr/bin/env python3
"""Gives extract the odd names that -o can have, which a simulated machine doesn't know.

Every check of where the built program will or won't save belongs here. Odd inputs are in inputs.sh.
"""
import fcntl
import os
import resource
import shutil
import subprocess
import termios
import tty
from pathlib import Path

PROGRAM = os.environ["PROGRAM"]
IS_PRINTED = b"--out is also where the report or a message goes"


def extract(name, *options, results="gear.gsr", case=1, **how):
    streams = {"stdout": subprocess.PIPE, "stderr": subprocess.PIPE, **how}
    command = [PROGRAM, "extract", results, "-o", name, f"--case={case}=1", *options]
    return subprocess.run(command, timeout=60, **streams)


def save_tooth(name):
    assert extract(name, "--angle=-7.5:7.5").returncode == 0
    return Path(name)


def fill_disk():
    """Leaves room for the tooth, but not for the whole gear."""
    resource.setrlimit(resource.RLIMIT_FSIZE, (204_800, 204_800))


def extract_at_terminal(name, streams):
    """Connects those streams to a terminal. Returns the exit code, and all that was printed anywhere."""
    screen, terminal = os.openpty()
    tty.setraw(terminal)

    # This region's model fits in the terminal's buffer, so nothing has to read it meanwhile.
    ended = extract(name.format(own_name=os.ttyname(terminal)), "--angle=0:3", "--radius=50.5:52", "--z=0:3",
                    stdin=terminal, **dict.fromkeys(streams, terminal),
                    start_new_session=True, preexec_fn=lambda: fcntl.ioctl(0, termios.TIOCSCTTY))
    os.write(terminal, b"<end>")
    shown = b""
    while not shown.endswith(b"<end>"):
        shown += os.read(screen, 4096)
    return ended.returncode, shown.removesuffix(b"<end>") + (ended.stdout or b"") + (ended.stderr or b"")


def check_result_file_is_kept():
    """The result file is safe under any of its names."""
    original = Path("gear.gsr").read_bytes()
    os.symlink("gear.gsr", "soft")
    os.link("gear.gsr", "hard")
    for name in ["soft", "hard"]:
        for refused in [extract(name), extract("gear.gsr", results=name)]:
            assert refused.returncode == 1 and b"would overwrite the result file" in refused.stderr, refused
    assert Path("gear.gsr").read_bytes() == original


def check_huge_result_file_is_kept():
    """Another result file is recognized, even if it's larger than memory. This one takes no disk space."""
    shutil.copy("gear.gsr", "huge.gsr")
    os.truncate("huge.gsr", 2**40)
    refused = extract("huge.gsr")
    os.remove("huge.gsr")
    assert refused.returncode == 1 and b"would overwrite a result file" in refused.stderr, refused


def check_failed_save():
    """A save that fails leaves the old model, whichever way its name leads there."""
    model = save_tooth("tooth.gsm")
    old = model.read_bytes()
    file, folder = os.open(model, os.O_RDWR), os.open(".", os.O_RDONLY)
    tops = ["/dev/fd", "//dev/./fd", "/proc/self/fd"]
    names = [f"{top}/{rest}" for top in tops for rest in [file, f"{folder}/{model}"]]
    names += ["/dev/stdin", str(model), str(model.resolve()), f"/dev/..{model.resolve()}"]
    for at, name in enumerate(names):
        os.symlink(name, f"link{at}")
        for way in [name, f"link{at}"]:
            failed = extract(way, stdin=file, pass_fds=[file, folder], preexec_fn=fill_disk)
            assert failed.returncode == 1 and not failed.stdout, failed
            assert model.read_bytes() == old, f"-o {way} destroyed the old model"


def check_save_through_link():
    """A save that succeeds keeps a link to the model, and the model's permissions."""
    model = save_tooth("linked.gsm")
    old = model.read_bytes()
    os.symlink(model, "latest.gsm")
    model.chmod(0o640)
    assert extract("latest.gsm").returncode == 0
    assert os.path.islink("latest.gsm") and model.read_bytes() != old and model.stat().st_mode & 0o777 == 0o640


def check_printed_output():
    """The model can't share a file or a pipe with what's printed, under any name."""
    os.symlink("out", "to_out")
    for name in ["/dev/stdout", "/dev/fd/1", "out", "to_out", "/dev/stderr", "/dev/fd/2", "err"]:
        with open("out", "wb") as out, open("err", "wb") as err:
            assert extract(name, case=3, stdout=out, stderr=err).returncode == 1, name
        assert IS_PRINTED in Path("err").read_bytes(), name
    for name in ["/dev/stdout", "/dev/stderr"]:
        assert IS_PRINTED in extract(name, case=3, stderr=subprocess.STDOUT).stdout, name


def check_terminal():
    """A terminal never gets the model. As standard output or error, it's refused just as a pipe is."""
    os.symlink("/dev/stdout", "printed")
    as_pipe = (1, extract("/dev/stdout").stderr)
    for streams in [["stdout", "stderr"], ["stdout"], ["stderr"]]:
        for name in ["/dev/stdout", "/dev/stderr", "/dev/fd/1", "/dev/fd/2", "/dev/stdin", "{own_name}", "printed"]:
            assert extract_at_terminal(name, streams) == as_pipe, f"-o {name} wasn't refused as a pipe is"
    for name, streams in [("/dev/tty", ["stdout", "stderr"]), ("/dev/tty", []), ("/dev/stdin", []), ("{own_name}", [])]:
        code, printed = extract_at_terminal(name, streams)
        assert code == 1 and printed.startswith(b"gearcut: ") and printed.count(b"\n") == 1, (name, printed)


def check_discarded_model():
    """The model can be thrown away, under any name for /dev/null, and the report can go with it."""
    reported = extract("/dev/null")
    assert reported.returncode == 0 and b"Von Mises" in reported.stdout, reported
    os.symlink("/dev/null", "nowhere")
    for name in ["/dev/null", "nowhere", "/dev/stdout", "/dev/stderr"]:
        assert extract(name, stdout=subprocess.DEVNULL, stderr=subprocess.DEVNULL).returncode == 0, name


subprocess.run([PROGRAM, "sample", "-o", "gear.gsr"], check=True)
check_result_file_is_kept()
check_huge_result_file_is_kept()
check_failed_save()
check_save_through_link()
check_printed_output()
check_terminal()
check_discarded_model()
