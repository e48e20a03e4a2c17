# Notes

## Open questions
None.

## Rules that must always hold
1. A shutter is open only under good vacuum, which is 0.005 Pa or less.
2. The chamber is never vented while a source is hot, which means on or above 100 °C.
3. Layers are recorded in exactly the order deposited, and a finished layer never changes.
4. An interrupted layer resumes from the thickness it had already reached, even after a crash.
5. A layer is cut off at the signal that I chose: not before it, and as soon as it's seen.
6. A recipe lays each of its layers once, in its order, however often it's interrupted.
7. The curve that I get is the reflection of the layers that were really deposited.
8. A layer that I asked for by thickness comes out within 0.2 nm of it, whatever lies beneath and however it's interrupted, unless I `END` it myself.
9. Trying a recipe changes nothing in the chamber or in the records.
10. A layer that begins after a swap is watched on the fresh test glass, with only the layers that were begun on that glass.
11. A trial never passes a marginal step.
12. Once my client has quit, nothing that it left behind a `WAIT` touches the chamber or the records. A line is behind a `WAIT` if it was sent before that `WAIT`, or another line behind it, was answered.

## Other rules

### The chamber
- The chamber's time stands still while the server is down or its disk is failing, and a layer or a recipe then goes on by itself from where it was. A save that takes over a tenth of a second slows it down. Lost time is never made up.
- Only one shutter is open at a time, and turning its source off closes it. One that closed because the vacuum was lost shows as `tripped`, and stays closed until `RESUME`.
- Lenses can't be unloaded with a layer unfinished.
- Light meets the glass head-on, and the curve is for one coated face.

### Signals
- A test glass is read without noise, to 0.0001%, every tenth of a second of chamber time.
- A turning point shows only once the signal has turned back, so a layer that's cut there ends slightly past it. A turn within 0.01% of where the signal started looks like that overshoot of the layer beneath, so it doesn't count for `max`, `min` or `after`, and the layer goes on to the next one with no warning. On crown glass, `mgf2 550 min, mgf2 560 min` lays 205 nm in its second step, though a trough comes after 2 nm. `TRY` shows that.
- A `max` or `min` is refused as `flat` if the signal would swing by under 0.05%. A `rise` or `fall` is refused as `unreachable` unless its level is at least 0.01% inside the swing. An `after` makes no difference to either.
- A pick is a `rise` or a `fall`, at the wavelength whose signal is steepest at that thickness, among those that hold it to 0.2 nm at any rate. On a very faint signal, its level can be under 0.01% inside the swing, which would be `unreachable` if I typed it.
- Anything after `thickness` but one number from 5 to 1000 is `bad_thickness`, so such a step takes no `after`.
- After a swap under an unfinished layer, `STATUS` has the fresh glass's `test=` and the old one's `signal=`.
- A test glass that's swapped out before any layer was begun on it leaves no trace in `LAYERS`.

### Recipes
- Saving a recipe replaces any of that name. A run keeps the one that it started with, and adds to any layers that are already there.
- While a recipe runs, `CLOSE` and `ABORT` are the only controls that work. While it's paused, all do but `OPEN`, `RUN` and `UNLOAD`, and `END` counts as finishing its step. A `hand` step that's left alone grows to 5,000 nm, and the run goes on.
- `ABORT` closes the shutter, and leaves the pump, the sources and an unfinished layer as they are.
- `RUN` doesn't try a recipe first, so a run finds that a step is refused only when it gets there, with the earlier layers already on the lenses. It then shows `run=stuck:` and the reason until it's aborted or the test glass is swapped. Until then, `RESUME` is refused for that same reason, and `OPEN`, `RUN` and `UNLOAD` as `stuck`, which offers `SWAP` and `RESUME`, or `ABORT`.
- A trial goes by the recipe, the lenses and the test glass as they were when it was asked for.

### Limits and clients
- A coating has at most 100 layers, and a line 4,096 bytes. There's room for 1,000 recipes and 10,000 batches, and nothing is removed to make more.
- All clients share the one chamber.
- A connection that's silent for an hour between requests is closed, and so is one that takes over a minute to finish a line. A last line with no newline isn't run.
- A client that quits during `WAIT` or `WATCH` is dropped within about two minutes, because until then it looks like one that has only closed its sending side. Lines that aren't behind a `WAIT` may still run after their client has quit, and a command that's being saved still takes effect, and shows only once the save is done.
