"""A helper for the scripts that check the built program's memory."""
import os
import subprocess


def run(command):
    """Runs a shell command.

    Returns the exit code, the output, the message's start and the peak memory in megabytes.
    """
    with open("out", "w+") as out, open("err", "w+") as err:
        child = subprocess.Popen(command, shell=True, stdout=out, stderr=err)
        _, status, usage = os.wait4(child.pid, 0)
        out.seek(0)
        err.seek(0)
        return os.waitstatus_to_exitcode(status), out.read(), err.read(300), usage.ru_maxrss / 1000
