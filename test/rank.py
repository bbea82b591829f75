#!/usr/bin/env python3
"""Ranks forty plug-ins from a made-up record of full size, and changes no file."""
import json
import pathlib
import random

from harness import expect_near, expect_rank_as_savings, ranking

rng = random.Random(1)
NAMES = [f"p{index}" for index in range(40)]

# The program would leave a file behind if it were launched.
lines = [f"plugin {name}{' needs p38' * (name == 'p39')}\n" for name in NAMES]
pathlib.Path("study").write_text("launch touch launched {each}\n" + "".join(lines))


def true_mib(loaded):
    return 40 + sum(5 * (1 + NAMES.index(name)) for name in loaded)


def line_for(chosen):
    loaded = [name for name in NAMES if name in chosen or (name == "p38" and "p39" in chosen)]
    usage = {"memory_kib": 1024 * true_mib(loaded) + rng.randrange(200), "threads": 1, "cpu_percent": rng.random()}
    return json.dumps({
        "plugins": loaded,
        "outcome": {"settled": usage},
        "command": ["touch", "launched", *loaded],
        "method": "warmup 3000ms, window 6000ms, wobbles 1024K 0 2%",
    }) + "\n"


def files():
    return {path: (path.read_bytes(), path.stat().st_mtime_ns) for path in pathlib.Path().iterdir()}


# A run of forty plug-ins makes at most 520 trials.
sets = 2 * [[], NAMES, *([name] for name in NAMES)]
sets += [rng.sample(NAMES, rng.randrange(2, 40)) for _ in range(520 - len(sets))]
pathlib.Path("record").write_text("".join(map(line_for, sets)))
before = files()

answer = expect_rank_as_savings("record")
print(answer)
_, rows, remarks = ranking(answer)
assert list(rows) == ["p38", "p39", *reversed(NAMES[:38]), "(together)"]
expect_near(float(rows["(together)"][0]), true_mib(NAMES) - 40, 2)
assert len(remarks.splitlines()) == 3
assert list(ranking(expect_rank_as_savings("record", "--top", "2"))[1]) == ["p38", "p39", "(together)"]
assert files() == before
