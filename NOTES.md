# Notes

## Open questions
SPEC.md is a brief, so these were decided here. The owner may want them otherwise.
- **What are "good vacuum" and "hot"?** Good vacuum is 0.005 Pa or less. A source is hot while its heater is on, and until it has cooled to 100 °C.
- **Does a stop of the server count as a power cut in the chamber?** No. The chamber's time stands still while the server is down, and a layer or a recipe goes on by itself from where it was.
- **Who may drive the chamber?** Anyone who can connect, and all clients share the one chamber. So the server listens only on the loopback address.
- **Should a peak or trough that's under 0.01% away end a layer?** No, because it looks like the overshoot of the layer beneath. The layer goes on to the next one, with no warning. So on crown glass, `mgf2 550 min, mgf2 560 min` lays 205 nm in its second step, though a trough comes after 2 nm. The step could be refused instead.
- **Should `RUN` refuse a recipe that's going to stick?** No, it finds out at the step, with the earlier layers already on the lenses. So a mirror of `tio2 550 max, mgf2 550 min` pairs sticks as `flat` after about 17 layers. A dry run could warn of that, though only roughly, since the rate wanders.
- **Should `END` work during a recipe's `hand` step?** No, the run has to be paused first, so it takes `CLOSE`, `END` and `RESUME`. Left alone, that layer grows to 5,000 nm, and the run goes on.
- **Should commands that wait behind `WAIT` still run if their client has quit?** Yes, for up to about two minutes, because until then it looks like a client that has only closed its sending side. So an `END` that was left behind can end a layer that someone else has just paused. The alternative is to drop both kinds of client at once, which would break `echo WAIT | nc -N`.

## Rules that must always hold
1. A shutter is open only under good vacuum.
2. The chamber is never vented while a source is hot.
3. Layers are recorded in exactly the order deposited, and a finished layer never changes.
4. An interrupted layer resumes from the thickness it had already reached, even after a crash.
5. A layer is cut off at the signal that I chose: not before it, and as soon as it's seen.
6. A recipe lays each of its layers once, in its order, however often it's interrupted.
7. The curve that I get is the reflection of the layers that were really deposited.

## Other rules
- Light meets the glass head-on, nothing absorbs it, and the curve is for one coated face.
- The test glass gets exactly the lenses' layers. It's read without noise, to 0.0001%, every tenth of a second of chamber time.
- The rate stays within a quarter of the material's usual one, and differs from run to run.
- A turning point shows only once the signal has turned back, so such a layer ends slightly past it. A turn that's within 0.01% of where the signal started doesn't count.
- A `max` or `min` is refused as `flat` if the signal would swing by under 0.05%. A `rise` or `fall` is refused as `unreachable` unless its level is at least 0.01% inside the swing.
- A recipe finds that out only when it gets to the step. It then turns the sources off, and shows `run=stuck:` and the reason until it's aborted. `RESUME` is refused for that same reason, and `OPEN`, `RUN` and `UNLOAD` as `stuck`.
- A source can be turned on only at 1 Pa or less, with the vent shut. Its shutter opens only at its working temperature, and turning it off closes the shutter.
- Only one shutter is open at a time. One that closed because the vacuum was lost shows as `tripped`, and stays closed until `RESUME`.
- While a recipe runs, `CLOSE` and `ABORT` are the only controls that work. While it's paused, all do but `OPEN`, `RUN` and `UNLOAD`, and `END` counts as finishing its step.
- `ABORT` closes the shutter, and leaves the pump, the sources and an unfinished layer as they are.
- Saving a recipe replaces any of that name. A run keeps the one that it started with, and adds to any layers that are already there.
- Lenses can't be unloaded with a layer unfinished.
- The chamber's time also stands still while its disk is failing. A save that takes over a tenth of a second slows it down, and the lost time is never made up.
- A coating has at most 100 layers, and a line 4,096 bytes. There's room for 1,000 recipes and 10,000 batches, and nothing is removed to make more. A batch's number is never used again.
- A connection that's silent for an hour between requests is closed, and so is one that takes over a minute to finish a line.
- A command whose connection breaks while it's being saved still takes effect, and shows only once the save is done.
- A client that quits during `WAIT` or `WATCH` is dropped within about two minutes. The commands that it sent after that one run only if the wait ends before it's dropped.
