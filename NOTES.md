# Notes

## Open questions
None.

## Rules that must always hold
1. A shutter is open only under good vacuum.
2. The chamber is never vented while a source is hot.
3. Layers are recorded in exactly the order deposited, and a finished layer never changes.
4. An interrupted layer resumes from the thickness it had already reached, even after a crash.
5. A layer is cut off at the signal that I chose: not before it, and as soon as it's seen.
6. A recipe lays each of its layers once, in its order, however often it's interrupted.
7. The curve that I get is the reflection of the layers that were really deposited.
8. A layer that I asked for by thickness comes out within 0.2 nm of it, whatever lies beneath and however it's interrupted, unless I `END` it myself.
9. Trying a recipe changes nothing in the chamber or in the records.
10. A layer that begins after a swap is watched on the fresh test glass, with only the layers that were begun on that glass.
11. If I never swap, every answer is as it was before there was `SWAP`, except that a trial refuses a marginal step, and `ERR stuck` offers `SWAP` and `RESUME`.
12. A trial never passes a marginal step, and one with no marginal step answers exactly as before.
13. Once my client has quit, nothing that it left behind a `WAIT` touches the chamber or the records.

The first seven hold for steps with `after` and steps by thickness too, and a swap breaks none of them.

## Other rules
- Good vacuum is 0.005 Pa or less. A source is hot while its heater is on, and until it has cooled to 100 °C.
- The chamber's time stands still while the server is down, and a layer or a recipe then goes on by itself from where it was.
- Anyone who can connect may drive the chamber, and all clients share the one chamber. So the server listens only on the loopback address.
- Light meets the glass head-on, nothing absorbs it, and the curve is for one coated face.
- A test glass gets exactly the lenses' layers that were begun on it. It's read without noise, to 0.0001%, every tenth of a second of chamber time.
- The rate stays within a quarter of the material's usual one, and differs from run to run.
- A turning point shows only once the signal has turned back, so such a layer ends slightly past it.
- A turn that's within 0.01% of where the signal started doesn't count, for `max`, `min` or `after`, because it looks like the overshoot of the layer beneath. The layer goes on to the next one, with no warning. So on crown glass, `mgf2 550 min, mgf2 560 min` lays 205 nm in its second step, though a trough comes after 2 nm. `TRY` shows that.
- A cutoff with `after N` applies from the reading that follows the one at which the layer's Nth turn shows. Peaks and troughs count alike, each once, and the count survives any interruption.
- A `max` or `min` is refused as `flat` if the signal would swing by under 0.05%. A `rise` or `fall` is refused as `unreachable` unless its level is at least 0.01% inside the swing. An `after` makes no difference to either.
- A step by thickness gets its wavelength and cutoff when its layer begins, from the test glass and the layers that are really on it, and they never change. The pick is a `rise` or a `fall`, at the wavelength whose signal is steepest at that thickness, among those that hold it to 0.2 nm at any rate. If there's none, the step is refused as `flat`.
- The server may pick a level that I couldn't type myself. On a very faint signal, it can be under 0.01% inside the swing, which is `unreachable` by hand. The layer is still held to 0.2 nm.
- Anything after `thickness` but one number from 5 to 1000 is `bad_thickness`, so such a step takes no `after`.
- `RUN` doesn't try a recipe first, so a run finds that a step is refused only when it gets there, with the earlier layers already on the lenses. It then turns the sources off, and shows `run=stuck:` and the reason until it's aborted or the test glass is swapped. Until then, `RESUME` is refused for that same reason, and `OPEN`, `RUN` and `UNLOAD` as `stuck`.
- A swap under an unfinished layer is accepted, and takes effect at the next layer. Until then, `STATUS` has the fresh glass's `test=` and the old one's `signal=`.
- A test glass that's swapped out before any layer was begun on it leaves no trace in `LAYERS`.
- A source can be turned on only at 1 Pa or less, with the vent shut. Its shutter opens only at its working temperature, and turning it off closes the shutter.
- Only one shutter is open at a time. One that closed because the vacuum was lost shows as `tripped`, and stays closed until `RESUME`.
- While a recipe runs, `CLOSE` and `ABORT` are the only controls that work. While it's paused, all do but `OPEN`, `RUN` and `UNLOAD`, and `END` counts as finishing its step.
- So a recipe's `hand` step takes `CLOSE`, `END` and `RESUME`. Left alone, that layer grows to 5,000 nm, and the run goes on.
- `ABORT` closes the shutter, and leaves the pump, the sources and an unfinished layer as they are.
- Saving a recipe replaces any of that name. A run keeps the one that it started with, and adds to any layers that are already there.
- A trial is the run that the chamber would make at exactly the usual rates, from the recipe, the lenses and the test glass as they were when it was asked for. A real run's rate wanders, so its layers and its picks differ a little. Rarely, though no step is marginal, a layer differs by a whole swing or the run sticks.
- Lenses can't be unloaded with a layer unfinished.
- The chamber's time also stands still while its disk is failing. A save that takes over a tenth of a second slows it down, and the lost time is never made up.
- A coating has at most 100 layers, and a line 4,096 bytes. There's room for 1,000 recipes and 10,000 batches, and nothing is removed to make more. A batch's number is never used again.
- A connection that's silent for an hour between requests is closed, and so is one that takes over a minute to finish a line.
- A command whose connection breaks while it's being saved still takes effect, and shows only once the save is done.
- A client that quits during `WAIT` or `WATCH` is dropped within about two minutes, because until then it looks like one that has only closed its sending side.
- A line is behind a `WAIT` if it was sent before that `WAIT`, or another line behind it, was answered. Other lines that have arrived may still run after their client has quit.
