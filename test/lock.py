#!/usr/bin/env python3
"""A second run of a study is refused, even once an editor has saved the study."""
import contextlib
import os
import pathlib
import signal
import subprocess
import time

from harness import PROGRAM, plugcost

LAUNCHES = pathlib.Path("launches").resolve()
LAUNCH = f"launch sh -c 'echo >> \"{LAUNCHES}\"; exec sleep 30' sh {{each}}\nplugin a\n"
SLOW, QUICK = LAUNCH + "warmup 20s\n", LAUNCH + "warmup 300ms\nwindow 100ms\n"


@contextlib.contextmanager
def running(study):
    """Starts a run, and ends it by SIGKILL, so that it can't tidy up."""
    LAUNCHES.write_text("")
    tool = subprocess.Popen([PROGRAM, "run", study, "record"])
    try:
        while not LAUNCHES.read_text():
            assert tool.poll() is None
            time.sleep(0.01)
        yield tool
    finally:
        tool.kill()
        tool.wait()


def expect_refused(study):
    for command in [("once", study), ("run", study, "record"), ("run", study, "other-record")]:
        assert plugcost(*command, exit_code=1).stderr == "plugcost: this study is already being run\n"
    assert LAUNCHES.read_text() == "\n"


def rename_over(path, text):
    pathlib.Path("new").write_text(text)
    os.replace("new", path)


pathlib.Path("study").write_text(SLOW)
pathlib.Path("neighbor").write_text(QUICK)
with running("study"):
    rename_over("study", SLOW + "# One more comment.\n")
    expect_refused("study")
    plugcost("run", "neighbor", "neighbor-record", "--trials", "1")
with running("study"):
    pass


def keep_backup(path, text):
    os.rename(path, f"{path}~")
    pathlib.Path(path).write_text(text)


def remove_and_write(path, text):
    os.remove(path)
    pathlib.Path(path).write_text(text)


def write_in_place(path, text):
    pathlib.Path(path).write_text(text)


# However it's saved, and whichever of its names each run is given.
os.mkdir("folder")
os.symlink("folder", "linked-folder")
os.symlink("folder/study", "link")
NAMES = ["folder/study", os.path.abspath("folder/study"), "folder/../folder/study", "linked-folder/study", "link"]
for save in [rename_over, keep_backup, remove_and_write, write_in_place]:
    for first in NAMES:
        write_in_place("folder/study", SLOW)
        with running(first):
            save("folder/study", QUICK)
            for second in NAMES:
                expect_refused(second)

    # Some editors replace a link, and not the file that it leads to.
    write_in_place("folder/study", SLOW)
    os.symlink("folder/study", save.__name__)
    with running(save.__name__):
        save(save.__name__, QUICK)
        expect_refused(save.__name__)

# Studies that only have a name in common are different ones.
write_in_place("folder/study", QUICK)
with running("study"):
    subprocess.run([PROGRAM, "once", "study"], cwd="folder", check=True)

# A helper that outlives a killed run doesn't hold its locks.
write_in_place("orphans", SLOW.replace("echo", "setsid sleep 20 > /dev/null & echo $! >> helpers; echo"))
with running("orphans") as tool:
    opened = [os.path.realpath(link) for link in pathlib.Path(f"/proc/{tool.pid}/fd").iterdir()]
with running("orphans"):
    pass

# If something else is where the lock would be, only the study's own file is locked.
[lock] = [pathlib.Path(path) for path in opened if path.endswith(".lock")]
lock.rmdir()
lock.touch()
with running("orphans"):
    expect_refused("orphans")
lock.unlink()
for helper in open("helpers"):
    os.kill(int(helper), signal.SIGKILL)
