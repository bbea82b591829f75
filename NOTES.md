# Notes

## Open questions
- SPEC.md doesn't say how an application is told which plug-ins to load. Here it's by the command line. An application that reads a folder or a settings file needs a wrapper script.
- SPEC.md doesn't say whether a helper process that dies is a crash. Here it is, where Linux shows it. If the application collects its own dead helper and carries on, nothing shows, and the trial counts.

## Rules that must always hold
1. My application is never launched with a plug-in that lacks one it needs, or with two that exclude each other.
2. Plug-ins that can never be tested apart get one combined figure, and never a made-up split.
3. A trial that crashes or never settles is recorded as such, and never makes anything look cheap.
4. A trial is measured only once the whole process family has settled, and all of that family is counted.
5. A cost that plug-ins share is counted once, and is promised as a saving only when the last of them goes.
6. Nothing from one trial is left running for the next, and no other process is counted or stopped.
7. Stopping a run loses no finished trial.
