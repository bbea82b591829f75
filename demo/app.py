"""A stand-in for a drawing program, whose plug-ins have known costs.

    python3 app.py COSTS [PLUGIN...]

Each line of COSTS is a condition and an action, such as `tones memory 30`. The condition `a|b`
holds if either plug-in is loaded, `a&b` if both are, `a&!b` if a is and b isn't, and `*` always.
"""
import contextlib
import mmap
import os
import resource
import sched
import signal
import sys
import threading
import time

STARTED = time.monotonic()
kept = []
timers = sched.scheduler()


def in_thread(work):
    threading.Thread(target=work, daemon=True).start()


def idle():
    while True:
        time.sleep(3600)


def memory(mib):
    size = int(float(mib) * 2**20)
    kept.append(mmap.mmap(-1, size, mmap.MAP_PRIVATE | mmap.MAP_POPULATE))


def threads(count):
    for _ in range(int(count)):
        in_thread(idle)


def cpu(percent):
    """Starts a thread that uses this share of a processor."""
    def work():
        started = time.monotonic()
        while True:
            due = (time.monotonic() - started) * float(percent) / 100
            while time.thread_time() < due:
                pass
            time.sleep(0.02)
    in_thread(work)


def leak():
    def work():
        while True:
            memory(1)
            time.sleep(0.1)
    in_thread(work)


def crash():
    os.kill(os.getpid(), signal.SIGKILL)


def dump():
    """Crashes, with so much unused address space that Linux takes many seconds to dump its core."""
    _, most = resource.getrlimit(resource.RLIMIT_CORE)
    resource.setrlimit(resource.RLIMIT_CORE, (most, most))
    no_reserve = 0x4000
    kept.append(mmap.mmap(-1, 2**41, mmap.MAP_PRIVATE | no_reserve))
    kept[-1][0] = 1
    os.abort()


def helper(action, *arguments):
    """Does the action in a child process."""
    if os.fork() == 0:
        ACTIONS[action](*arguments)
        idle()


def detach():
    """Exits, and carries on in an orphan that has a session of its own."""
    if os.fork() != 0:
        os._exit(0)
    os.setsid()


def daemon(action, *arguments):
    """Does the action in an orphan that ignores SIGTERM."""
    if os.fork() == 0:
        detach()
        signal.signal(signal.SIGTERM, signal.SIG_IGN)
        ACTIONS[action](*arguments)
        idle()


def churn():
    """Keeps starting processes that exit at once."""
    while True:
        if os.fork() == 0:
            os._exit(0)
        os.wait()


def freeze():
    os.kill(os.getpid(), signal.SIGSTOP)


def after(seconds, action, *arguments):
    """Does the action that long after the launch, in the first thread, so that it adds none."""
    timers.enterabs(STARTED + float(seconds), 0, ACTIONS[action], arguments)


def every(first, period, action, *arguments):
    """Does the action at `first` seconds after the launch, and then once in each period."""
    def work():
        every(float(first) + float(period), period, action, *arguments)
        ACTIONS[action](*arguments)
    timers.enterabs(STARTED + float(first), 0, work)


def free():
    """Frees the memory that was taken last."""
    kept.pop().close()


def errand(seconds):
    """Starts a helper that works for that long and exits, and waits for it."""
    pid = os.fork()
    if pid == 0:
        while time.process_time() < float(seconds):
            pass
        os._exit(0)
    with contextlib.suppress(ChildProcessError):
        os.waitpid(pid, 0)


def careless():
    """Has Linux throw away what its helpers used, as soon as they exit."""
    signal.signal(signal.SIGCHLD, signal.SIG_IGN)


ACTIONS = {
    action.__name__: action
    for action in (memory, threads, cpu, leak, crash, dump, helper, detach, daemon, churn, freeze,
                   after, every, free, errand, careless)
}


def holds(condition, loaded):
    def is_met(term):
        return term[1:] not in loaded if term.startswith("!") else term in loaded

    options = condition.split("|")
    return condition == "*" or any(all(map(is_met, option.split("&"))) for option in options)


def main(costs, *plugins):
    with open(costs) as lines:
        for line in lines.readlines():
            words = line.split("#")[0].split()
            if words and holds(words[0], set(plugins)):
                ACTIONS[words[1]](*words[2:])
    timers.run()
    idle()


main(*sys.argv[1:])
