# A helper that changes the real disk at known points in a survey.
import os
import signal
import subprocess
import time


class TooLate(Exception):
    """The survey had gone through a run before it could be stopped there."""


def make_slow_run(path):
    """Makes a run that takes long enough to read for a survey to be stopped in it."""
    os.makedirs(path)
    open(f"{path}/0", "w").close()
    for number in range(1, 10_000):
        os.link(f"{path}/0", f"{path}/{number}")


def stop_in(process, run):
    while True:
        os.kill(process.pid, signal.SIGSTOP)
        state = os.waitid(os.P_PID, process.pid, os.WSTOPPED | os.WEXITED | os.WNOWAIT)
        if state.si_code != os.CLD_STOPPED:
            raise TooLate
        opened = f"/proc/{process.pid}/fd"
        if os.path.realpath(run) in [os.readlink(f"{opened}/{fd}") for fd in os.listdir(opened)]:
            return
        os.kill(process.pid, signal.SIGCONT)
        time.sleep(0.0002)


def run_with_changes(command, changes, cwd=None):
    """Each change is a slow run, and a function to call while the survey is reading that run."""
    with subprocess.Popen(command, cwd=cwd, stdout=subprocess.PIPE, stderr=subprocess.PIPE) as process:
        try:
            for run, change in changes:
                stop_in(process, run)
                change()
                os.kill(process.pid, signal.SIGCONT)
            output = process.communicate()
        finally:
            process.kill()
    return subprocess.CompletedProcess(command, process.returncode, *output)


def in_time(attempt):
    """Calls this until it stops its survey in time, which a busy machine can prevent."""
    for _ in range(50):
        try:
            return attempt()
        except TooLate:
            pass
    raise TooLate
