"""What the scripts share. Each runs in an empty folder, with the built program in $PROGRAM."""
import os
import pathlib
import re
import shlex
import subprocess
import sys

PROGRAM = os.environ["PROGRAM"]
APP = pathlib.Path(__file__).resolve().parent.parent / "demo" / "app.py"
COSTS = os.path.abspath("costs")


def write_study(lines, costs):
    """Writes the file `study`, for a stand-in application with these costs."""
    pathlib.Path(COSTS).write_text(costs)
    launch = shlex.join([sys.executable, "-S", str(APP), COSTS])
    pathlib.Path("study").write_text(f"launch {launch} {{each}}\n{lines}")


def build_poller():
    """Returns the path of an application that polls through brief helpers."""
    subprocess.run(["cc", "-pthread", "-o", "poller", pathlib.Path(__file__).with_name("poller.c")], check=True)
    return os.path.abspath("poller")


def plugcost(*arguments, exit_code=0):
    result = subprocess.run([PROGRAM, *arguments], capture_output=True, text=True)
    assert result.returncode == exit_code, result
    return result


def running_apps():
    """The processes of this script's application that are still alive."""
    found = []
    for folder in pathlib.Path("/proc").glob("[0-9]*"):
        try:
            if COSTS.encode() in (folder / "cmdline").read_bytes():
                found.append(folder.name)
        except (FileNotFoundError, ProcessLookupError):
            pass
    return found


def expect_near(actual, expected, tolerance):
    assert abs(actual - expected) <= tolerance, f"expected {expected}, but got {actual}"


def row_of(report, label):
    """The values in the row of a table that has this label, without their margins."""
    for line in report.splitlines():
        name, *cells = re.split(r"  +", line.strip())
        if name == label:
            return [cell.split()[0] for cell in cells]
    raise AssertionError(f"no row for {label} in:\n{report}")


def slow_rows(report):
    """The labels and figures in the table of slow costs, in order. An unknown figure is None."""
    table = report[report.index("Slow costs over"):].split("\n\n")[0]
    rows = [re.split(r"  +", line) for line in table.splitlines()[1:]]
    return {label: [None if cell == "?" else float(cell) for cell in cells] for label, *cells in rows}


def expect_gain(actual, expected):
    for figure, wanted, tolerance in zip(actual, expected, [2, 0.5, 3], strict=True):
        expect_near(figure, wanted, tolerance)


def ranking(answer):
    """The titles, the cells of each row by its label, and the remarks in an answer of rank."""
    table, _, remarks = answer.partition("\n\n")
    (_, *titles), *rows = [re.split(r"  +", line) for line in table.splitlines()]
    return titles, {label: cells for label, *cells in rows}, remarks


def expect_rank_as_savings(record, *options):
    """Checks each cell against savings, and returns the answer of rank."""
    answer = plugcost("rank", "study", record, *options).stdout
    titles, rows, _ = ranking(answer)
    shown = []
    for label, cells in rows.items():
        names = shown if label == "(together)" else label.split(" + ")
        saving = plugcost("savings", "study", record, *names).stdout
        known = 0 if "has no figure" in saving else 3 if "failed in its watches" in saving else len(titles)
        assert cells == [row_of(saving, title)[0] for title in titles[:known]] + ["?"] * len(titles[known:]), saving
        shown = shown + names
    return answer
