"""Runs the built program and times it, for the scripts beside it."""
import os
import subprocess


def timed_run(*args, exit_code=0):
    """Returns the finished run and its seconds of CPU time, which a busy machine changes little."""
    before = os.times().children_user
    ran = subprocess.run([os.environ["PROGRAM"], *args], capture_output=True, text=True)
    assert ran.returncode == exit_code, (ran.returncode, ran.stderr[-1000:])
    return ran, os.times().children_user - before
