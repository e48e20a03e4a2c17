# Notes

## Open questions
SPEC.md is a brief, so these were decided here. The owner may want them otherwise.
- **What are "good vacuum" and "hot"?** Good vacuum is 0.005 Pa or less. A source is hot while its heater is on, and until it has cooled to 100 °C.
- **Does a stop of the server count as a power cut in the chamber?** No. The chamber's time stands still while the server is down, and a layer or a recipe goes on by itself from where it was.
- **Who may drive the chamber?** Anyone who can connect, and all clients share the one chamber. So the server listens only on the loopback address.

## Rules that must always hold
1. A shutter is open only under good vacuum.
2. The chamber is never vented while a source is hot.
3. Layers are recorded in exactly the order deposited, and a finished layer never changes.
4. An interrupted layer resumes from the thickness it had already reached, even after a crash.
5. A layer is cut off at the signal that I chose: not before it, and as soon as it's seen.
6. A recipe lays each of its layers once, in its order, however often it's interrupted.
7. The curve that I get is the reflection of the layers that were really deposited.
