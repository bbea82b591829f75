# Notes

## Open questions
None.

## Rules that must always hold
1. My application is never launched with a plug-in that lacks one it needs, or with two that exclude each other.
2. Plug-ins that can never be tested apart get one combined figure, and never a made-up split.
3. A trial that crashes or never settles is recorded as such, and never makes anything look cheap.
4. A trial is measured only once the whole process family has settled, and all of that family is counted, with the work of its helpers whether or not they detach.
5. A cost that plug-ins share is counted once, and is promised as a saving only when the last of them goes.
6. Nothing from one trial is left running for the next, and no other process is counted or stopped.
7. Stopping a run loses no finished trial.
8. I'm never told that the application would fail with a set that has settled, or that it fails with the set in use before that has been tried.
9. One spell in which the application fails whatever is loaded never gets a working plug-in blamed.
10. I can always tell a saving that was measured from one that was only predicted.
11. Ctrl-C never leaves any of the application running.
12. A plug-in is named for a slow cost only if watches with and without just it, or its combined group, have shown that cost twice.
13. Every rule for trials holds for watches too, so a watch that fails or is cut short never makes anything look cheap. Watches change no trial's figure, blame or need.
14. Every figure in `rank`'s table is the one that `savings` gives for the same removal.
15. `rank` launches nothing and changes no file.
16. A saving that's given as measured agrees with the readings of the two sets.
17. I'm never offered a removal without a warning, when the trials or watches have shown that what's left fails. Rule 8 outranks this until the set in use has been tried: a removal that only leaves a blamed plug-in among others has no warning then, since the others may be what it lacks.

## Other rules

### Trials
- Plug-ins are passed in the order of the study file. An exclusion works both ways.
- An application that exits, even with 0, has crashed, unless the study says `detaches`. So has a family in which a helper is killed by any signal but TERM, INT, HUP or PIPE, or an orphan exits with an error. That holds as soon as a process begins to die, so a slow core dump is cut short.
- A steady load settles however high it is, and a family with a stopped process doesn't. One that stays steady from one window before its timeout settles even if plugcost was held up, as by Ctrl-Z, and the trial then takes longer than the timeout.
- Jobs that a shell left to plugcost aren't in the family, and nor are their orphans, unless one starts a session of its own during a trial.
- The family gets SIGTERM after each trial, and SIGKILL 2 s later. Pressing Ctrl-C again doesn't shorten that. If plugcost itself gets SIGKILL, only the process that it launched is killed.
- A run tries no plug-ins, each one with just what it needs, the set in use, and then random mixtures until every pair that can meet has. If the set in use works, it leaves each plug-in out of that. Costs are fitted by least squares, and where readings don't add up, the likeliest pairs are launched by themselves.
- A run makes at most 12 trials for each figure and 40 more, unless `--trials` says otherwise. The report says if the plan isn't finished.
- While a study is being run, whatever is saved at its name counts as the same study. Moving it or its folder gives it a new name. plugcost locks the file, and an empty folder for the name, `/tmp/plugcost-NUMBER.lock`, which stays behind and holds up no later run. Where that can't be made, saving the study or making it read-only can let a second run start.

### The record
- A trial that's interrupted, or whose program can't be started, isn't recorded.
- A recorded trial or watch goes unused once the study would launch or judge it differently, and a trial that never settled is made again if the timeout is raised. Watches also go unused when `watch` is changed. Only the unused trials are counted in an answer. An update of the application or a plug-in isn't noticed, so start a new record then.
- A record is refused if it has a load above 10,000,000%, which no machine could have.
- A record from an earlier version may need a few more trials to confirm its failures. If it was finished by blaming a plug-in whose launches were only spoiled, start a new one. Versions from before `watch` can't read a record that has watches.

### Failures
A streak is a row of failures with no settled trial between them.

- **Strikes.** A combination's first failure in a streak is a strike. But a streak is a spell, and no strike against any plug-in, if it has a trial with no plug-ins or more than three failures. Once two separate streaks have begun with plug-ins and included a trial with none, failures count as spoiling the next launch. From then on, and for all of the record, the first failure in each streak is a strike, and no other is.
- **Blame.** A combination is blamed once it has two strikes and has never settled, and only then is the set in use said to fail. One that fails only sometimes is listed, and its settled trials count. Each such strike by chance adds one to the strikes that it takes to blame any combination, up to ten.
- **Checks.** A run tries no plug-ins after three failures in a row, before it repeats one of those, and before it would finish on a failure, so a finished record ends with a trial that settled. If failures spoil the next launch, it does so after every failure.
- **Spoiled launches.** A combination that failed straight after another failure is repeated only after a trial that settled, until it has failed twice that way. If it's blamed before then, a run that has other trials to make tries it again first, unless another's failure has been seen to spoil nothing.
- **Giving up.** A failure with no plug-ins is recorded, and ends the run once the set in use has had a trial. If an earlier one settled, the message says to run again. The run carries on if that's just the second failure in a row, and failures count as spoiling the next launch.
- **Found needs.** A need that a run found has no plug-in to spare. It binds later trials and the fit, but `check`, `once` and what a removal takes out go by the stated rules. It's kept whichever plug-ins are then marked `unused`, unless the failing one has settled with something in use instead. The set in use is launched whenever the stated rules allow it, even if it breaks that need. The need's line leaves out what the stated rules bring along, and two plug-ins that need something only when they're together are written `a + b fails without c.`

### Figures
- Plug-ins also get one combined figure if no trial that settled had one without the other.
- A plug-in that clearly costs less than nothing is pointed out as suspect. Every report with figures ends by saying how long each trial was measured.
- Readings are far apart if they differ by about six times what's usual for the study's repeats. That's never less than 2 MiB, half a thread, 3 points of CPU or what the window's ticks can blur, and about 28 MiB is always enough. The report's costs bear out a measured saving if they come that near it.
- A measured saving goes by the readings near each set's middle one. If there are two that are far apart, the lower counts.

### Removals
- Savings start from the plug-ins that aren't marked `unused`, and are refused if those break a rule.
- A removal that wasn't measured gets no figure in these cases, and the answer gives the first that applies:
  1. It leaves a plug-in without what it was found to need, so the application would fail. That doesn't apply if what's left has settled, or isn't blamed and has a part in which that plug-in settled. Nor does it if the set in use breaks the need too, and hasn't settled.
  2. What's left has enough strikes to be blamed, even if the set in use hasn't been tried. If the answer already says what the application would still fail with, that's warning enough.
  3. It would end a failure of the set in use, and what a failure costs is unknown.
  4. Too few trials have settled to tell. While the set in use has neither settled nor been blamed, that covers a removal which might end a failure or leaves a found need broken. Once it has settled, that covers a removal which may break a need that's still being looked for, or which leaves a set that breaks a found need and has failed too seldom to be blamed.
- What a removal avoids is the difference between the watches of the set in use and of what's left, if both have finished one. Otherwise it's the sum of the rows that would go.
- A removal that leaves combinations which have failed two watches and finished none names each, and has no figures for what it avoids. It does so even if watching isn't finished, or the removal has no figure. A finished watch clears such a combination if it had all of it and nothing that's being removed. But none clears one that's all that would be left, as rule 17 asks.
- `rank` orders its rows by memory as it's printed, and slow costs don't change that. Ties keep the study's order, and rows with `?` come last. Plug-ins share a row only if they're stated to need each other, and it goes by the first of them in a tie. Two that were only found to need each other have a row each, with `?`. `(together)` includes the rows that have `?`.
- `rank`'s cells have no margins, and at least two spaces between them. Its remarks come after a blank line, and include the watch time and the cautions of `savings`. A remark that several rows have is made once, and none is made for a row that `--top` left out.
- `rank` refuses whatever study or record `savings` would. It refuses a study with no plug-in in use before it looks at the record.

### Watches
- `watch` treats a missing record as an unfinished run. One command makes at most 100 watches, or `--trials N`. It ends with 1 if three of its own fail in a row, or if two of the set in use or of no plug-ins fail, and it prints the report even then.
- Forty plug-ins with three causes take at most fifty watches if each cause is one or two plug-ins. But rule 12 comes first, so each further plug-in that shares a cost adds about seven, and needs, failed watches and noise can add more.
- A watch in which any process is seen to be stopped has crashed. If plugcost is held up, a watch goes on until it has seen a last window.
- The family is looked at twenty times in each `window`. Memory that's read while a helper starts or ends isn't taken for a watch's lowest, unless all of its last window was like that.
- If two watches of a combination disagree, a third is made, and the odd one out is ignored. Until then the lower counts.
- A combination is no longer watched once it has two more strikes than finished watches, unless it's the set in use or no plug-ins. A watch has no plug-ins after two failures in a row, before one of those is repeated, and between a failure and the repeat of a watch that may have been spoiled.
- A cause below the thresholds is looked for while the rest adds up to one, but not below 1.5 MiB, one thread or one point of CPU. A cost that's less than nothing stays in `(not traced)`, and so does a figure that wasn't shown twice, which reads 0 in its row.
- A plug-in that can't last a watch by itself is named for all that it adds to a combination that can.
- Rows of slow costs are in the order of their first plug-ins, whatever their kind.
- `Some slow costs weren't traced.` is added if a threshold's worth is untraced, or if the named rows come to a threshold more than the set in use has.
