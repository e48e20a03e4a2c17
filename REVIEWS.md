# Reviews

## 2027-01-06, at cd87cf8
No bug was found in ordinary use. One promise fails under heavy load, and it's first in the owner's list below.

### What was tried
All of it was on the built server, over real sockets, against a separate model of the optics and the cutoffs.
- **Trials.** 842 random recipes of up to 100 steps, with 23,149 layers. Every signal and curve matched the model, and so did the thickness of about 30% of the layers, which were replayed reading by reading.
- **Runs.** 32 random runs, with 291 kills and 635 swaps, and pauses in which the chamber was sealed or its sources cooled. No layer was lost, thinned or changed, and each was watched on the right test glass.
- **Thickness.** Twelve 100-layer broadband mirrors were tried, and four of them run. Every layer was within 0.09 nm. For `sio2` over a sliver of under 0.1 nm on silica, 3,479 picks held to 0.2 nm at the slowest, usual and fastest rates. For the 728 that were refused as `flat`, a search of every wavelength found no level that would hold.
- **Input.** Odd and huge numbers, stray commas, CRLF, tabs, NUL, HTTP requests, lines of 4,096 and 4,097 bytes, 101 steps, and thousands of lines sent at once. A last line with no newline isn't run, and gets no reply.
- **Races.** Of 30 clients that sent the same `LOAD`, `UNLOAD`, `RUN` or `ABORT` at once, just one succeeded.
- **Data.** The server refuses to start if its live journal is cut short, altered or missing, and a second server on the same folder doesn't start. A linked folder works. With the folder replaced while in use, a command got `ERR down`, and nothing that had been confirmed was lost.

### For the owner to decide
1. **Does "any trial answers within five seconds" have to hold under a flood of trials?** Save `t` as 50 pairs of `tio2 thickness 1000, zro2 thickness 1000`, and send `TRY LAYERS t crown` on 200 connections at once. On four cores, the last reply took 7.9 s, and another client's trial of the one step `mgf2 550 min` took 7.2 s. NOTES.md promises five seconds, and that other clients aren't held up. With 50 connections it took 1.9 s, and with 500, 19 s. Every trial was answered, and `SEAL` was still answered at once. It isn't counted as a bug, since one engineer is unlikely to send that load.
2. **Should `SWAP` be accepted while a layer is unfinished?** This is the open question in NOTES.md. On crown, send `OPEN tio2 550 max`, `CLOSE` and `SWAP flint`. `STATUS` has `test=flint` beside `signal=4.2383`, which is crown's, and after `RESUME` the layer is cut on crown. That's so even at `thickness=0.000`. So a swap can't rescue a layer that has no signal: `OPEN sio2 550 hand` on silica, then `SWAP flint`, stayed at 3.4913% all the way to 5,000 nm.
3. **Should a client that has gone still end someone else's layer?** While a layer grows, one client sends `WAIT` and `END`, and disconnects. Another sends `CLOSE` to pause the layer, which is at once ended for good, so that `RESUME` is `ERR no_layer`. NOTES.md gives this as a rule, but it can spoil a batch.
4. **Should `ERR stuck` mention `SWAP`?** It says only "so ABORT it". An engineer who follows that drops the rest of a recipe that `SWAP` and `RESUME` might have finished.

You've already settled that a turn under 0.01% away is skipped with no warning. It still is: on crown, `mgf2 550 min, mgf2 560 min` lays 205 nm in its second step.

## 2027-01-07, at 7979e89
One bug was found. It's rare, but it spoils lenses with no warning.

### Bug: a run can lay a layer over 100 nm away from what `TRY` showed
**Input.** Send `RECIPE a mgf2 520 max, tio2 500 min` and `TRY LAYERS a silica`. Then repeat `LOAD silica`, `RUN a`, `WAIT`, `LAYERS` and `UNLOAD` twenty times, at `--speed 1000`.

**The right answer.** The trial lists 188.640 and 105.575 nm, so each run should lay about that. If a run can't be relied on to, the trial shouldn't pass with no warning. NOTES.md says that a real run's layers "differ a little" from a trial's, and its only exception is a step on the edge of being refused, which this isn't. The owner also settled that a turn under 0.01% away is skipped because "`TRY` now shows me" it.

**What it did.** In 23 of 80 runs, the second layer was about 0.5 nm. Those lenses reflect 2.3% at 750 nm, where `TRY CURVE` has 29.5%. In the other 57 it was 105.6 nm. Nothing was interrupted or refused, and each layer's ending is `signal`.

It goes both ways, and it happens with `after`, over a layer by thickness, and at a single wavelength:

| Glass | Recipe | Last layer in the trial | In real runs |
|-|-|-|-|
| silica | `mgf2 520 max, tio2 500 max after 1` | 158.1 nm | 53 nm in 21 of 60 |
| silica | `mgf2 thickness 188.65, tio2 500 min` | 0.55 nm | 106 nm in 7 of 60 |
| silica | `al2o3 500 max, zro2 500 max, sio2 500 max, tio2 500 min` | 3.3 nm | 106 to 108 nm in 14 of 20 |
| crown | `tio2 510 max, zro2 620 max, sio2 640 max` | 221.5 nm | 2 nm in 2 of 80 |

These were seen on the built server. The recipes were found with a separate model, in which 11 of about 15,000 random recipes of two to six `max` or `min` steps did this within six runs. None of about 1,900 textbook mirrors and filters did.

### What else was tried
The last review didn't cover these. All were on the built server, and none showed a bug.
- **Upgrades.** The versions at 6270903 and ee6da40 were built, and stopped or killed with a run that was going, paused, stuck or cooling, or with a layer that was closed or tripped. All 28 folders carried on. The version before `SWAP` refuses to start on today's data, rather than lose the swaps.
- **No swap.** 1,500 random recipes gave the same listings and trials as in the version before `SWAP`.
- **Limits.** With 1,000 recipes of 100 steps and 10,000 batches, a 100-layer run finished, and its `UNLOAD` was `ERR full` and kept the lenses. After a `DELETE` and a restart, it got a new number. The server used under 10 MB, and 19 MB with 900 connections.
- **A failing disk.** With writes refused partway through a layer, the chamber stood still and commands got `ERR down`. It went on by itself once writes worked, and laid 700.027 nm for 700.
- **Stops while busy.** 120 kills and stops, with five clients making 1.7 million saves, lost no confirmed recipe or batch. A stop during `WAIT` didn't run the `END` behind it.
- **Real time.** At speed 1, `WAIT` and `WATCH` lasted through 63 minutes of coating, with the sending side open or closed, and 5,000 commands behind a `WAIT` all ran afterward. A silent connection was closed after an hour, and an unfinished line after a minute.
- **The rest.** A client that read 400,000 lines ten seconds late got them all. Bad options, a port in use and README.md's examples did as they should.

### For the owner to decide
1. **Should a step be accepted when its only signal comes from the overshoot beneath?** On silica, `tio2 550 min, sio2 550 min` passes `TRY`, and then stuck as `flat` in 22 of 60 runs, with the `tio2` already on the lenses. The other runs laid about 143 nm, which is neither a quarter wave (94 nm) nor a half wave. NOTES.md allows such a step to go either way, but the trial gives no sign that it's on the edge.
2. **Should a script go on after one of its lines is refused?** With `a` saved as `mgf2 thickness 300`, send `RECIPE a mgf2 thickness 100,` with its stray comma, `LOAD crown` and `RUN a` together, as README.md's `say` does. The first is `ERR arguments`, and the run lays the old 300 nm.
