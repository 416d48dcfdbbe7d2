#!/usr/bin/env python3
# Launches a scheduler with each kind of output and each kind of error stream. Then it ends the
# observer and the readers of its pipes and sockets, and checks that all that the scheduler prints
# still arrives. It's in Python, as a shell can't make a socket or a terminal.
import itertools, os, pty, signal, socket, subprocess, time, tty
from pathlib import Path

LOGGED = ["pipe", "named pipe", "socket"]
KINDS = LOGGED + ["file", "terminal"]

SCHEDULER = """
echo out-before; echo err-before >&2; touch ready
for _ in $(seq 3000); do if [ -e go ]; then break; fi; sleep 0.02; done
echo out-after; echo err-after >&2; touch finished
"""


def open_stream(kind, path):
    """Returns a descriptor for each end, the reader's first."""
    if kind == "pipe":
        return os.pipe()
    if kind == "socket":
        return [end.detach() for end in socket.socketpair()]
    if kind == "terminal":
        reader, writer = pty.openpty()
        tty.setraw(writer)
        return reader, writer
    if kind == "named pipe":
        os.mkfifo(path)
    return os.open(path, os.O_RDONLY | os.O_CREAT | os.O_NONBLOCK), os.open(path, os.O_WRONLY)


def read_and_close(reader):
    os.set_blocking(reader, False)
    text = b""
    try:
        while chunk := os.read(reader, 4096):
            text += chunk
    except OSError:  # It's empty for now, or it's a terminal that nobody has open.
        pass
    os.close(reader)
    return text.decode()


def wait_for(path):
    deadline = time.monotonic() + 30
    while not path.exists():
        assert time.monotonic() < deadline, f"the scheduler never made {path}"
        time.sleep(0.01)


def check(folder, kinds, ending):
    ends = {name: open_stream(kind, folder / name) for name, kind in kinds.items()}
    observer = subprocess.Popen(
        [os.environ["PROGRAM"], "launch", "--journal", "j", "sh", "-c", SCHEDULER],
        cwd=folder, stdout=ends["out"][1], stderr=ends["err"][1], umask=0,
    )
    for _, writer in ends.values():
        os.close(writer)

    logged = [name for name in kinds if kinds[name] in LOGGED]
    try:
        wait_for(folder / "ready")
    finally:
        observer.send_signal(ending)
        observer.wait()
        got = {name: read_and_close(ends[name][0]) for name in logged}
        (folder / "go").touch()

    wait_for(folder / "finished")
    got |= {name: read_and_close(ends[name][0]) for name in kinds if name not in logged}
    for name in kinds:
        printed = [line for line in got[name].splitlines() if not line.startswith("nightjobs: ")]
        assert printed == ([] if name in logged else [f"{name}-before", f"{name}-after"]), got

    log = folder / "j/scheduler.log"
    assert got["err"].count("j/scheduler.log") == (1 if logged else 0), got
    assert log.exists() == bool(logged)
    if logged:
        expected = [f"{name}-{when}" for when in ["before", "after"] for name in logged]
        assert log.read_text().splitlines() == expected, log.read_text()
        assert log.stat().st_mode & 0o777 == 0o600


for output, errors, ending in itertools.product(KINDS, KINDS, [signal.SIGINT, signal.SIGKILL]):
    case = Path(f"{output}, {errors}, {ending.name}")
    case.mkdir()
    check(case, {"out": output, "err": errors}, ending)


def check_lost_socket(folder):
    """The socket's other end is closed while the scheduler is printing, and before the interrupt."""
    ours, theirs = socket.socketpair()
    script = "for n in 1 2 3 4; do echo $n; touch ready; sleep 0.5; done; touch finished"
    observer = subprocess.Popen(
        [os.environ["PROGRAM"], "launch", "--journal", "j", "sh", "-c", script],
        cwd=folder, stdout=theirs, stderr=theirs,
    )
    theirs.close()
    try:
        wait_for(folder / "ready")
    finally:
        ours.close()
        observer.send_signal(signal.SIGINT)
        observer.wait()

    wait_for(folder / "finished")
    assert (folder / "j/scheduler.log").read_text().split() == ["1", "2", "3", "4"]


Path("lost socket").mkdir()
check_lost_socket(Path("lost socket"))
