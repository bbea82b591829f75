#!/usr/bin/env python3
"""A study of real processes, in which a plug-in fails without one that the study doesn't name."""
from harness import expect_near, plugcost, row_of, running_apps, write_study

for action, ending in [("crash", "crashed"), ("leak", "never settled")]:
    write_study(
        "warmup 500ms\nwindow 400ms\ntimeout 3s\nplugin tones\nplugin lettering\nplugin fonts",
        f"* memory 40\ntones memory 30\nlettering memory 80\nfonts memory 20\nlettering&!fonts {action}",
    )
    record = f"record-{action}"
    report = plugcost("run", "study", record).stdout
    print(report)
    assert running_apps() == [] and "isn't finished" not in report
    assert f"\n  lettering: {ending}" in report and "\nlettering fails without fonts.\n" in report
    for name, memory in [("lettering", 80), ("tones", 30), ("fonts", 20)]:
        expect_near(float(row_of(report, name)[0]), memory, 2)

    for names, memory in [(["tones"], 30), (["lettering"], 80), (["lettering", "fonts"], 100)]:
        answer = plugcost("savings", "study", record, *names).stdout
        expect_near(float(row_of(answer, "Memory MiB")[0]), memory, 2)
        assert "fail" not in answer, answer

    answer = plugcost("savings", "study", record, "fonts").stdout
    assert "no figure, because the application would fail with lettering and without fonts" in answer
