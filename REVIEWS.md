# Reviews

## 2027-01-09, of 7d852de

**Tried with real processes:** odd study files; records that were cut short, doubled, linked, piped or moved during a run; signals alone and repeated, `nohup` and a closed terminal; and the cases below. **Tried with made-up readings,** fed to the real plan and tracing: about 35,000 studies of 2 to 40 plug-ins, with shared costs, clashes, needs, crashes, spells and slow costs. Nothing panicked, and no launch broke a stated rule. Not tried: a user other than root, swap, and the locks.

Each bug was seen in the built program, with demo/app.py and the costs given. Unless it says otherwise, the study has `warmup 300ms`, `window 500ms`, `watch 6s` and no rules, the costs begin with `* memory 40`, and `run` (and `watch`, in 3 to 5) finished with 0.

### Bugs

**1. One odd launch turns the ranking upside down, with no remark.** Take the ticket's case 3, and let just the first launch take 50 MiB more, as when an application builds a cache. (A wrapper script added the word `odd` to that launch.)

    odd memory 50
    sync memory 10
    backup memory 4
    sync|backup memory 40
    tones memory 20
    lines memory 8
    tones&lines memory 25

- Right: tones 45, lines 33, sync 10, backup 4, or a caution. README.md promised the true saving or the word "rough", and rule 5 forbids promising the shared 40. The record has each of these differences to within 1 MiB, and the odd launch is in none of them.
- Seen: `rank` gives sync 33.1, backup 28.5, tones 22.5 and lines 10.2, with nothing below the table, so they pass for measured. The report has no shared cost or clash, and its margins of ±16 don't reach the truth. Running again makes no trial.
- With made-up readings, it went wrong whichever launch was the odd one. An extra 20 MiB did little harm, and studies of forty plug-ins were right or were called rough.

**2. In a large application, a shared cost is promised to each plug-in.** The study has `warmup 3s` and `window 1s`. The costs are `* memory 3000`, `sync memory 10`, `backup memory 4`, `sync|backup memory 20`, `tones memory 12` and `lines memory 8`.

- Right: tones 12, sync 10, lines 8, backup 4, for the same reasons. Repeats agreed to within 1 MiB, and the set in use read 3060, against 3050.6 without sync and 3056.6 without backup.
- Seen: `rank` gives sync 20.2, backup 15.7, tones 10.6 and lines 8.1, with no remark. `savings` gives sync 20.2 ±5.6, as measured and not rough.
- With made-up readings, one study in six of an application of 800 to 3000 MiB was off by over 4 MiB, unwarned. Studies of forty were too, by up to 16 MiB.

**3. A plug-in that's slow to start is charged for the application's late load, and hides another's slow cost.** fonts takes 12 MiB in six steps: `fonts after 0.3 memory 2`, and the same at 0.6, 0.9, 1.2, 1.5 and 1.8. The other costs are `* after 2 memory 60`, `tones memory 30`, `tones after 4 memory 50` and `lines memory 5`.

- Right: removing fonts saves 12, and removing tones saves 30 and avoids 50, or there's a caution. With `warmup 5s`, `once` reads 206 for all three, 194 without fonts and 126 without tones.
- Seen: fonts heads the ranking with 72.2 (±0.4 in the report), as measured and not rough. Watching ends after four watches and names nothing. tones is predicted to avoid 0.0, `(together)` avoids -10.0, and nothing says that slow costs weren't traced. The only hint is the line that ends every report, which `rank` and `savings` don't print.

**4. Watches that crash make a plug-in look cheap, and the removal that crashes is recommended.** The costs are `tones memory 30`, `panels memory 12`, `lines memory 5`, `tones|panels after 3 memory 60` and `panels&!tones after 4 crash`.

- Right: removing tones leaves the 60 MiB with panels, so it mustn't be promised (rules 5 and 13). What's left crashed in both of its watches, so the answer should say so, or that the cost wasn't fully traced.
- Seen: the report gives all 59.7 to `tones`, with `(not traced)` 0.0. `rank` puts tones first, saving 30.0 and avoiding 59.7. It and `savings` say only that this "wasn't watched directly". The two crashes of `panels, lines` are in the report alone.

**5. One shared slow cost is reported as two, and a plug-in's own is lost.** The plug-ins are a, b, c and d. The costs are `a|b|c|d after 3 memory 20`, `c after 3 memory 20` and `d after 3 memory 60`.

- Right: `any of a, b, c, d` 20, `c` 20 and `d` 60, so removing c avoids 20. Rule 5 counts a shared cost once. The limit in README.md is for plug-ins that are in several shared costs or clashes, and here there's one.
- Seen: `any of a, b, c` 19.8, `any of c, d` 19.8, `d` 60.0 and `(not traced)` 0.2. Removing c is predicted to avoid 0.0.

### Gaps, for the owner to decide

README.md or NOTES.md allows each of these, and each was seen.

- **Slow leaks can shut out `watch`.** Two plug-ins each leaked 0.7 MiB in a window, which at the default window is the 430 MiB an hour of the ticket on watching. Each settled alone, and together they never did. `watch` was refused, and `rank` said that "the application fails with sync, backup". Nothing suggests raising `memory-wobble`.
- **A set that works can be said to fail, if it was never launched.** With `panels&!tones&!fonts crash`, removing fonts "would fail", though tones would do. With `old crash` and `lettering&!fonts crash`, removing old "would still fail with lettering", though it mends the application. Neither is worded as a guess.
- **A crash can read as cheap.** A plug-in whose helper died of SIGSEGV, and was collected by the application, settled. With `detaches`, so did an application that had exited and left only a `sleep`, at 0.7 MiB.
- **Memory that isn't mapped isn't counted.** A plug-in that wrote 300 MiB to a memfd read 1 MiB. README.md names only graphics memory as unseen.
- **A helper outlives a plugcost that's killed,** by SIGKILL, or by SIGUSR1, which the notes don't mention.
