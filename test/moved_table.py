#!/usr/bin/env python3
"""Turns the table into --out while its film is being made. The run has to be refused."""
import os
import signal
import subprocess
import sys
import time
from pathlib import Path

ROWS = "g,v\n" + "".join(f"{at % 7},{at % 1009}\n" for at in range(500_000))
TABLE, OUT = Path("table.csv"), Path("film.svg")


def seconds_worked(process):
    fields = Path(f"/proc/{process.pid}/stat").read_text().rpartition(")")[2].split()
    return int(fields[11]) / os.sysconf("SC_CLK_TCK")


def check(change):
    TABLE.write_text(ROWS)
    command = [os.environ["PROGRAM"], TABLE, "--value", "v", "--group", "g", "--out", OUT]
    with subprocess.Popen(command, stdout=subprocess.PIPE, stderr=subprocess.PIPE) as run:
        # By then the table has been read, and most of the work is still to do, however busy the machine is.
        while seconds_worked(run) < 0.1:
            assert run.poll() is None, run.stderr.read()
            time.sleep(0.005)
        run.send_signal(signal.SIGSTOP)
        try:
            change()
            names = set(Path().iterdir())
        finally:
            run.send_signal(signal.SIGCONT)
        printed = run.communicate()

    assert OUT.read_text() == ROWS, "the table was overwritten"
    assert (run.returncode, *printed) == (2, b"", b"stand-on-end: --out would overwrite the table\n"), printed
    assert set(Path().iterdir()) == names, "something was written"
    OUT.unlink()


if not Path("/proc/self/stat").exists():
    Path(os.environ["SKIP_FILE"]).write_text("there's no /proc to say how far a run has got")
    sys.exit()

check(lambda: TABLE.rename(OUT))
check(lambda: OUT.symlink_to(TABLE))
check(lambda: os.link(TABLE, OUT))
