"""Runs the built program, whose path is in $PROGRAM."""
import csv
import io
import os
import subprocess


def run(rows, group="g", value="v", crown_option=None, decimals=None):
    """Charts those names and cells, and returns how the run ended."""
    table = io.StringIO()
    csv.writer(table).writerows([(group, value)] + rows)
    command = [os.environ["PROGRAM"], "-", "--value", value, "--group", group]
    command += [] if crown_option is None else ["--crown", crown_option]
    command += [] if decimals is None else ["--decimals", str(decimals)]
    return subprocess.run(command, input=table.getvalue().encode(), capture_output=True)


def film_of(rows, **options):
    """Returns the SVG of a run that has to succeed."""
    done = run(rows, **options)
    assert done.returncode == 0, (done.returncode, done.stderr, options, rows)
    return done.stdout
