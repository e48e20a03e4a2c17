# Reviews

## 2027-01-06, at cd87cf8
No bug was found in ordinary use. One promise fails under heavy load, and it's first in the owner's list below.

### What was tried
All of it was on the built server, over real sockets, against a separate model of the optics and the cutoffs.
- **Trials.** 842 random recipes of up to 100 steps, with 23,149 layers. Every signal and curve matched the model, and so did the thickness of about 30% of the layers, which were replayed reading by reading.
- **Runs.** 32 random runs, with 291 kills and 635 swaps, and pauses in which the chamber was sealed or its sources cooled. No layer was lost, thinned or changed, and each was watched on the right test glass.
- **Thickness.** Twelve 100-layer broadband mirrors were tried, and four of them run. Every layer was within 0.09 nm. For `sio2` over a sliver of under 0.1 nm on silica, 3,479 picks held to 0.2 nm at the slowest, usual and fastest rates. For the 728 that were refused as `flat`, a search of every wavelength found no level that would hold.
- **Input.** Odd and huge numbers, stray commas, CRLF, tabs, NUL, HTTP requests, lines of 4,096 and 4,097 bytes, 101 steps, and thousands of lines sent at once. A last line with no newline isn't run, and gets no reply.
- **Races.** Of 30 clients that sent the same `LOAD`, `UNLOAD`, `RUN` or `ABORT` at once, just one succeeded.
- **Data.** The server refuses to start if its live journal is cut short, altered or missing, and a second server on the same folder doesn't start. A linked folder works. With the folder replaced while in use, a command got `ERR down`, and nothing that had been confirmed was lost.

### For the owner to decide
1. **Does "any trial answers within five seconds" have to hold under a flood of trials?** Save `t` as 50 pairs of `tio2 thickness 1000, zro2 thickness 1000`, and send `TRY LAYERS t crown` on 200 connections at once. On four cores, the last reply took 7.9 s, and another client's trial of the one step `mgf2 550 min` took 7.2 s. NOTES.md promises five seconds, and that other clients aren't held up. With 50 connections it took 1.9 s, and with 500, 19 s. Every trial was answered, and `SEAL` was still answered at once. It isn't counted as a bug, since one engineer is unlikely to send that load.
2. **Should `SWAP` be accepted while a layer is unfinished?** This is the open question in NOTES.md. On crown, send `OPEN tio2 550 max`, `CLOSE` and `SWAP flint`. `STATUS` has `test=flint` beside `signal=4.2383`, which is crown's, and after `RESUME` the layer is cut on crown. That's so even at `thickness=0.000`. So a swap can't rescue a layer that has no signal: `OPEN sio2 550 hand` on silica, then `SWAP flint`, stayed at 3.4913% all the way to 5,000 nm.
3. **Should a client that has gone still end someone else's layer?** While a layer grows, one client sends `WAIT` and `END`, and disconnects. Another sends `CLOSE` to pause the layer, which is at once ended for good, so that `RESUME` is `ERR no_layer`. NOTES.md gives this as a rule, but it can spoil a batch.
4. **Should `ERR stuck` mention `SWAP`?** It says only "so ABORT it". An engineer who follows that drops the rest of a recipe that `SWAP` and `RESUME` might have finished.

You've already settled that a turn under 0.01% away is skipped with no warning. It still is: on crown, `mgf2 550 min, mgf2 560 min` lays 205 nm in its second step.
