# Reviews

## 2027-01-09, of 7d852de

**Tried with real processes:** odd study files; records that were cut short, doubled, linked, piped or moved during a run; signals alone and repeated, `nohup` and a closed terminal; and the cases below. **Tried with made-up readings,** fed to the real plan and tracing: about 35,000 studies of 2 to 40 plug-ins, with shared costs, clashes, needs, crashes, spells and slow costs. Nothing panicked, and no launch broke a stated rule. Not tried: a user other than root, swap, and the locks.

Each bug was seen in the built program, with demo/app.py and the costs given. Unless it says otherwise, the study has `warmup 300ms`, `window 500ms`, `watch 6s` and no rules, the costs begin with `* memory 40`, and `run` (and `watch`, in 3 to 5) finished with 0.

### Bugs

**1. One odd launch turns the ranking upside down, with no remark.** Take the ticket's case 3, and let just the first launch take 50 MiB more, as when an application builds a cache. (A wrapper script added the word `odd` to that launch.)

    odd memory 50
    sync memory 10
    backup memory 4
    sync|backup memory 40
    tones memory 20
    lines memory 8
    tones&lines memory 25

- Right: tones 45, lines 33, sync 10, backup 4, or a caution. README.md promised the true saving or the word "rough", and rule 5 forbids promising the shared 40. The record has each of these differences to within 1 MiB, and the odd launch is in none of them.
- Seen: `rank` gives sync 33.1, backup 28.5, tones 22.5 and lines 10.2, with nothing below the table, so they pass for measured. The report has no shared cost or clash, and its margins of ±16 don't reach the truth. Running again makes no trial.
- With made-up readings, it went wrong whichever launch was the odd one. An extra 20 MiB did little harm, and studies of forty plug-ins were right or were called rough.

**2. In a large application, a shared cost is promised to each plug-in.** The study has `warmup 3s` and `window 1s`. The costs are `* memory 3000`, `sync memory 10`, `backup memory 4`, `sync|backup memory 20`, `tones memory 12` and `lines memory 8`.

- Right: tones 12, sync 10, lines 8, backup 4, for the same reasons. Repeats agreed to within 1 MiB, and the set in use read 3060, against 3050.6 without sync and 3056.6 without backup.
- Seen: `rank` gives sync 20.2, backup 15.7, tones 10.6 and lines 8.1, with no remark. `savings` gives sync 20.2 ±5.6, as measured and not rough.
- With made-up readings, one study in six of an application of 800 to 3000 MiB was off by over 4 MiB, unwarned. Studies of forty were too, by up to 16 MiB.

**3. A plug-in that's slow to start is charged for the application's late load, and hides another's slow cost.** fonts takes 12 MiB in six steps: `fonts after 0.3 memory 2`, and the same at 0.6, 0.9, 1.2, 1.5 and 1.8. The other costs are `* after 2 memory 60`, `tones memory 30`, `tones after 4 memory 50` and `lines memory 5`.

- Right: removing fonts saves 12, and removing tones saves 30 and avoids 50, or there's a caution. With `warmup 5s`, `once` reads 206 for all three, 194 without fonts and 126 without tones.
- Seen: fonts heads the ranking with 72.2 (±0.4 in the report), as measured and not rough. Watching ends after four watches and names nothing. tones is predicted to avoid 0.0, `(together)` avoids -10.0, and nothing says that slow costs weren't traced. The only hint is the line that ends every report, which `rank` and `savings` don't print.

**4. Watches that crash make a plug-in look cheap, and the removal that crashes is recommended.** The costs are `tones memory 30`, `panels memory 12`, `lines memory 5`, `tones|panels after 3 memory 60` and `panels&!tones after 4 crash`.

- Right: removing tones leaves the 60 MiB with panels, so it mustn't be promised (rules 5 and 13). What's left crashed in both of its watches, so the answer should say so, or that the cost wasn't fully traced.
- Seen: the report gives all 59.7 to `tones`, with `(not traced)` 0.0. `rank` puts tones first, saving 30.0 and avoiding 59.7. It and `savings` say only that this "wasn't watched directly". The two crashes of `panels, lines` are in the report alone.

**5. One shared slow cost is reported as two, and a plug-in's own is lost.** The plug-ins are a, b, c and d. The costs are `a|b|c|d after 3 memory 20`, `c after 3 memory 20` and `d after 3 memory 60`.

- Right: `any of a, b, c, d` 20, `c` 20 and `d` 60, so removing c avoids 20. Rule 5 counts a shared cost once. The limit in README.md is for plug-ins that are in several shared costs or clashes, and here there's one.
- Seen: `any of a, b, c` 19.8, `any of c, d` 19.8, `d` 60.0 and `(not traced)` 0.2. Removing c is predicted to avoid 0.0.

### Gaps, for the owner to decide

README.md or NOTES.md allows each of these, and each was seen.

- **Slow leaks can shut out `watch`.** Two plug-ins each leaked 0.7 MiB in a window, which at the default window is the 430 MiB an hour of the ticket on watching. Each settled alone, and together they never did. `watch` was refused, and `rank` said that "the application fails with sync, backup". Nothing suggests raising `memory-wobble`.
- **A set that works can be said to fail, if it was never launched.** With `panels&!tones&!fonts crash`, removing fonts "would fail", though tones would do. With `old crash` and `lettering&!fonts crash`, removing old "would still fail with lettering", though it mends the application. Neither is worded as a guess.
- **A crash can read as cheap.** A plug-in whose helper died of SIGSEGV, and was collected by the application, settled. With `detaches`, so did an application that had exited and left only a `sleep`, at 0.7 MiB.
- **Memory that isn't mapped isn't counted.** A plug-in that wrote 300 MiB to a memfd read 1 MiB. README.md names only graphics memory as unseen.
- **A helper outlives a plugcost that's killed,** by SIGKILL, or by SIGUSR1, which the notes don't mention.

## 2027-01-09, of 9b44ef4

This review looked where the one above didn't. The code is the same, so that one's bugs still stand.

**Tried, all with real processes:** editing a study between runs; the locks; two studies that write one record; helpers that are brief or detached; launchers; launches that depend on the one before; holding plugcost up during a watch; the environment and files that the application inherits; and extreme numbers. Also 170 random studies of 3 to 9 plug-ins, with needs, crashes, shared costs, clashes and slow costs, each run, watched, edited, and run and watched again. None panicked, and wherever the set in use worked, the finished ranking's memory, threads and memory gained were right, or had a caution. Forty plug-ins with chains of needs, 39 unstated needs or five overlapping shared costs, and 120 plain ones, finished in one run, and `rank` took at most half a second. Not tried: a user other than root, swap, and huge pages.

Each bug was seen in the built program. Unless it says otherwise, the application is demo/app.py, the costs begin with `* memory 40`, and the study has `warmup 300ms` and `window 500ms`.

### Bugs

**1. A plug-in that polls with brief, detached helpers reads as free.** The plug-ins are poll and lines, with the default warmup and window, and `watch 30s`. The application is this C loop, where `work` uses 7 ms of CPU and exits. It detaches the helper as `system("helper &")` would.

    for (;;) {
      if (has_poll) { if (!fork()) { if (fork()) _exit(0); work(); } wait(0); }
      usleep(130000);
    }

- Right: poll takes about 5.4% CPU, which is over twice the threshold for a watch. Rule 4 counts the whole family, and README.md says that a watch includes "helpers that come and go". Without the second `fork`, the same work reads 5.4 in both trials and watches.
- Seen: `run` gives poll 0.2 ±0.3. `watch` ends after four watches, with 0.3 in use and nothing named. `rank` gives poll 0.2 as measured, and says that it avoids 0.0.
- `once` also reads 0.0 to 0.2 if the application forks once and ignores its children. README.md gives that as a limit only for watches.

**2. Marking plug-ins as unused makes `rank` forget a found need, and put the removal that crashes first.** The study lists tones, lettering, fonts, lines, sync, brushes, panels and backup. They take 70, 10, 30, 5, 40, 15, 12 and 4 MiB, and the costs end with `lettering&!fonts crash`. After `run`, the report says `lettering fails without fonts.`, and `rank` rightly gives tones 70, sync 40, and fonts `?`. Now take its advice: mark tones and sync as `unused`, and ask again.

- Right: fonts still has `?`, and lettering 10. No trial has gone unused. NOTES.md gives no figure to a removal that breaks a found need, or that may break one that's still being looked for.
- Seen: `fonts` heads the table with 30.0, and `savings` gives it 30.0 ±0.3. `once` with what that leaves crashes. It's `lettering` and `(together)` that have `?`, and the report's line about the need has gone. The cautions are only about margins and shared costs, and none mentions a failure.
- One more trial by `run` mends it. Marking just tones doesn't show it, since that set has already been tried.

**3. A run never finishes if a crash also spoils the next launch,** as a stale lock file does. The study lists tones, lines, sync and `old unused`. The first three take 70, 5 and 10 MiB, the costs end with `old crash`, and the launch goes through this script:

    if [ -e crashed ]; then rm crashed; exit 1; fi
    case " $* " in *" old "*) touch crashed;; esac
    exec python3 -S demo/app.py costs "$@"

- Right: the study finishes without old, or at least the message points to it. The set in use settled both times, and old crashed every time, each time straight after a trial that settled. README.md says that after a spell a later run finishes.
- Seen: twelve runs in a row ended with 1 and `Run again to carry on`. From the second on, each made the same three trials: no plug-ins settles, old crashes, no plug-ins fails. old had then crashed 14 times of 14 and was still being launched. `watch` is refused, and no plug-in's saving is ever measured.

**4. An application that waits for its launcher to go never starts, and every plug-in reads 0.** The study has `detaches`, `warmup 2s`, tones with 70 MiB and lines with 5. The launch goes through this script, which waits as an updater or a restarter does:

    me=$$
    ( while kill -0 $me 2>/dev/null; do sleep 1; done
      exec python3 -S demo/app.py costs "$@" ) &

- Right: tones 70 and lines 5. The command exits and leaves the application running, which is what `detaches` is for. Started from a shell with tones, it had 120 MiB within two seconds.
- Seen: under plugcost the wait never ends. All eight trials "settled" at 0.6 or 0.7 MiB, and `rank` gives 0.0 for every row, with no remark.

**5. A second run isn't refused after a linked study is saved, if its name is spelled differently.** `study` is a symbolic link. Start `run ./study record`, save the study with `sed -i`, which replaces the link, and start `run study record`.

- Right: `this study is already being run`. README.md promises that "even if you've saved the study since", and NOTES.md counts whatever is saved at its name as the same study. It's refused if both say `study`.
- Seen: both ran at once, each made all four trials, and the record has eight. The same goes for `../folder/study` and then `study`, and for `./study` and then the whole path, tried with `once`.

### Gaps, for the owner to decide

README.md or NOTES.md allows each of these, and each was seen.

- **An application that fails only when it's too full gets no answer.** Forty plug-ins took 182 MiB in all, and the application crashed once they passed nine tenths of that. After four runs and 2,080 trials, which is about five hours at the default times, the study wasn't finished. Every row of `rank` was `?`, above 32 lines of remarks. With twelve plug-ins it finished, again with nothing but `?`.
- **One cost that takes three plug-ins makes a study of forty six times as long.** It took two runs and 940 trials, against 157 without that cost, and `watch` can't begin until then. The figures were rightly called rough. README.md says to expect 200 to 250 trials.
- **Memory that's soon given back is ranked as a saving.** A plug-in took 62 MiB, and freed 60 after 3 s. Both watches of the set in use saw that, but `rank` puts it first with 62.3 and says that it avoids 0.0, with no remark about untraced costs. Only `(together)` shows the -60.0.
- **A background command that answers "no" gets a working plug-in blamed.** One ran `grep -q newer file &` through a shell as it started, and worked. `rank` said that the application fails with it, and `watch` was refused. No line of the study can allow that.
- **A safe mode after a crash is taken for a reading.** In bug 3's study, with 70, 20 and 40 MiB, the launch after each crash loaded no plug-ins and settled. `rank` gave tones 81.3 and sync 29.2, with no remark. This is another way into bug 1 of the review above, and any plug-in that crashes would set it off.
