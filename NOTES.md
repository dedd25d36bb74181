# Notes

## Open questions
- **Who changes a gain?** SPEC.md says both "tries" and "recommends". The watchdog only recommends, and a trial starts when the caller confirms that the controller has the lower gain.
- **Which gain?** Each loop declares one, which is meant to be the controller's overall gain.
- **What is "really eases"?** The swing has to shrink by a quarter more than it was already fading, and the mean error mustn't grow.

## What must always hold
1. Swings inside my noise band never trigger an intervention.
2. Only one loop in a group is under trial at a time.
3. A trial that doesn't help gives me back the exact previous gain.
4. No gain ever drops below its floor.
5. A lower gain is kept only if the swinging really eased.
6. A call that's refused changes nothing.
