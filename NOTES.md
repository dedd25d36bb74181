# Notes

## Open questions
- **Who changes a gain?** SPEC.md says both "tries" and "recommends". The watchdog only recommends, and starts measuring when the caller confirms that the controller has the lower gain.
- **Which gain?** Each loop declares one, which is meant to be the controller's overall gain.
- **What is "really eases"?** The swing has to shrink by a quarter more than it was already fading, and the mean error mustn't grow. The old gain isn't tried again to rule out a coincidence, since that would set a calm loop swinging.
- **When is a noisy swing inside the band?** Noise can take a swing's peaks out of the band, so the watchdog asks for more than peaks (see below), and leans toward leaving a loop alone. A clean sine with eight or more samples to a cycle is seen from about 1.1 times the band, and a very noisy one from about 1.7 times.
- **Is a still output in manual?** A sample doesn't give the controller's mode. One that ignores small errors by a deadband looks the same as one in manual, so its trials are void too. A feed that freezes inside the noise band looks the same as a loop at rest, so it can earn a `keep`. A mode and a quality flag in each sample would settle both.
- **What if none of the three causes can be shown?** The watchdog reports a fourth, `unclear`, and doesn't guess.

## What must always hold
1. Swings inside my noise band never trigger an intervention.
2. Only one loop in a group is under trial at a time.
3. A trial that doesn't help gives me back the exact previous gain.
4. No gain ever drops below its floor.
5. A lower gain is kept only if the swinging really eased.
6. A call that's refused changes nothing.

## Other rules
- The noise band is a distance to either side of the target, and its edge is inside it.
- A swing that never crosses its target isn't seen.
- A swing is outside the noise band if each of its last ten half cycles either averages outside it, or stays outside for over a quarter of its length without a break. Each also has to accumulate more error than a sine that just fills the band.
- A swing has stopped when its cycles become uneven, or after one and a half periods without a crossing.
- A sample's values have to be within 1e100 of 0, so that their squares can be summed. Each loop's times have to rise. After a clock is set back, `retune` starts the loop afresh.
- Advice comes at least two periods after a swing is recognized, so that the rest of its group can be recognized too.
- Nobody leaves a group while it has a trial. A loop in another group also waits, if its period is close to the trial's.
- After a trial, those loops rest for eight cycles.
- Advice that isn't confirmed stands for as long as the swing does. Then it's withdrawn by a `restore`, which has to be confirmed like any other.
- A trial is void, and restored, if the target moves unusually, the output stands still for a whole period, or samples are over three quarters of a period apart. A loop whose trial was void, withdrawn or canceled is tried again later, and others that are waiting go first.
- A still output only passes if the loop is at rest. That means exactly on its target, or with an unchanging error inside the noise band after the output has moved in this trial.
- If the output is standing still when a verdict is due, and the loop isn't at rest, the verdict waits until it moves or the trial is void.
- If the output was still at its limits in a failed trial, the next trial cuts deeper, starting from the restored gain.
- After any other failed trial, the loop isn't tried again until its period changes, its swing doubles, it's calm for 100 periods, or it's retuned.
- A loop under trial can't be unwatched, since its previous gain would be lost.
