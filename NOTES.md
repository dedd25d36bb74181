# Notes

## Open questions
- **Who changes a gain?** SPEC.md says both "tries" and "recommends". The watchdog only recommends, and starts measuring when the caller confirms that the controller has the lower gain.
- **Which gain?** Each loop declares one, which is meant to be the controller's overall gain.
- **What is "really eases"?** The swing has to shrink by a quarter more than it was already fading, and still be a quarter smaller in the trial's last period. The mean error has to shrink by a quarter too, or else be inside the noise band and no larger than before.
- **When is a noisy swing inside the band?** Noise can take a swing's peaks out of the band, so the watchdog asks for more than peaks (see below), and leans toward leaving a loop alone. A clean sine with eight or more samples to a cycle is seen from about 1.1 times the band, and a very noisy one from about 1.7 times.
- **Is a still output in manual?** A sample can't tell, and the owner wants no mode or quality flag. So a loop in manual, or a feed that freezes, can earn a `keep` while it's inside the noise band.
- **Is an output that only drifts standing still?** A drift isn't work, but it's also how an integral answers a steady error. So it's left out of the output's swing, and still counts as a move that ends a standstill.
- **What if none of the three causes can be shown?** The watchdog reports a fourth, `unclear`, and doesn't guess.

## What must always hold
1. Swings and readings inside my noise band, edge included, never trigger an intervention, whatever the target.
2. Only one loop in a group is under trial at a time.
3. A trial that doesn't help gives me back the exact previous gain.
4. No gain ever drops below its floor.
5. A lower gain is kept only if the swinging really eased.
6. A call that's refused changes nothing.
7. A trial is never void for a still output, if the output moved after the trial's first sample and the error has been inside the band throughout the standstill.
8. A gain is never kept during a suspect standstill.
9. No loop is advised to lower its gain until its swing has lasted 20 periods for each gain that it has kept since it was watched or retuned.
10. A gain is never kept on a feed that slowed in its trial to under three samples a period and under three quarters of its earlier rate.
11. A group never goes without advice while one of its loops has been ready, and sending samples, for over ten periods.
12. No loop gets advice sooner than two periods after its swing is recognized, or before its rest is over.
13. No loop is advised to lower its gain while a loop upstream of it is swinging in its group.
14. The links never form a circle, and name only watched loops.
15. Every lower gain that's advised for a loop with decimals fits them, and is above 0.
16. A loop without decimals has nothing rounded, and no smallest step.
17. A gain is kept only if the mean error shrank by more than `easing`, or is inside the noise band and no larger than before.
18. A trial never goes on for over two periods with its error tripled.

## Other rules
- The noise band is a distance to either side of the target, and its edge is inside it.
- A mean error on the edge is inside too. It gets the same allowance for rounding as its readings, and a little more for each one that was summed. No allowance is wider than the band itself, so a band of 0 is exact.
- A swing that never crosses its target isn't seen, and nor is one smaller than 1e-150.
- A swing is outside the noise band if each of its last ten half cycles either averages outside it, or stays outside for over a quarter of its length without a break. Each also has to accumulate more error than a sine that just fills the band.
- A swing has stopped when its cycles become uneven, or after one and a half periods without a crossing.
- A sample's values have to be within 1e100 of 0, so that their squares can be summed. Each loop's times have to rise. After a clock is set back, `retune` starts the loop afresh.
- A loop's own gain needn't fit its decimals, and is restored exactly even so. At or below the smallest step, it has no room for a trial.
- Nor is there room if a cut is so slight that it counts as fitting at the gain that the loop already has.
- The millionth of a step never takes a gain below its floor. With one decimal, a floor of 0.30000001 stops cuts at 0.4.
- With decimals, the lowest gain that can be advised stands for the floor when a cause is named. A `saturated` trial there is the swing's last, and a failed cut that it stopped less than halfway is `unclear`.
- Settings that are bad in several ways are refused for their noise band first, then their decimals, and then their gain.
- A loop has to be ready for two cycles before it's advised, so that the rest of its group can become ready too. They come after any rest, any wait after a keep, and any time as a follower.
- A loop is still ready while its error pauses inside the band, until its swing counts as stopped.
- The two periods and the ten are a loop's own present period, by its own clock. It keeps its time spent ready if it changes groups, but not across a gap in its samples of over one and a half periods.
- A loop that's no longer ready stops holding up the others at once. One that has gone silent is passed over after about two periods, or one if time is running out.
- Nobody leaves a group while it has a trial. A loop in another group also waits, if its period is close to the trial's.
- After a trial, those loops rest for eight cycles. A calm has no cycles, so up to three may be left when a loop's next swing is recognized. It still rests for those, but once eight periods have passed since the trial, they count toward its ten.
- A loop may not rest after another's trial that was over within half a cycle, as when advice is declined at once.
- Advice that isn't confirmed stands for as long as the swing does. Then it's withdrawn by a `restore`, which has to be confirmed like any other.
- A trial is void, and restored, if the target moves unusually, a suspect standstill has lasted a whole period, or samples are over three quarters of a period apart. A loop whose trial was void, withdrawn or canceled is tried again later, and others that are waiting go first.
- The error has tripled for two periods if its mean in each of the last two is over three times that of the worst cycle. An upset where they meet doesn't count: one of them has to be tripled without any one reading there, and their far halves have to average over half of that limit.
- A trial is `worse` as soon as that's so, even at its last sample or while it waits for a standstill. For a large error, that may be little over one period after it tripled.
- A slowed feed only voids a trial that has no other reason to be void, and whose error hasn't tripled, even at its last sample. The rates are compared as mean times between samples, to the microsecond.
- A trial isn't void because its target stops swinging, since that would lose the real cure of a cascade's inner loop.
- A standstill is timed from the output's last move, and not from when it became suspect. So after a period at rest, one sample outside the band voids the trial at once.
- If the output worked about as hard as before in a failed trial, as it does at its limits, the next trial cuts deeper, starting from the restored gain.
- The output's drift is found afresh in each trial. If the swing isn't regular there, the drift from before the trial is taken to have gone on.
- An output whose swing is under a millionth of its drift has no swing.
- A trial that fails with a swing that was irregular or came back (`uneven`), or only for its mean error (`off_target`), may have met an upset. It's repeated once before a cause is named.
- After any other failed trial, the same swing isn't tried again.
- What a loop's trials showed, including a cure, the need for a deeper cut and the count of saturated trials, is forgotten when its period changes, its swing doubles, a target that was blamed swings less than a tenth as much as the error, it's calm for 100 periods, or it's retuned. A keep doesn't clear the count of saturated trials.
- A cure is also forgotten at the loop's next `swinging` event. That swing has no cause until its signals or its own trial show one, or is `unclear` if the gain is at its floor.
- A loop under trial can't be unwatched, since its previous gain would be lost.
- A link that names an unknown loop is refused for that, even if it would also join the loop to itself. So is unlinking one.
- A loop that has stopped swinging is neither a source nor a follower, even while a trial keeps it in its group.
- A follower rests after its group's trials like any other loop, and its swing's time as a follower counts toward a wait after a keep.
- A loop only notices its sources at its own samples. A change that's undone between two of them brings no event, and doesn't start its two cycles again. Its status is right all the while, and as a follower it holds up no other loop.
- Sources are named half a period after they change, as they are by then, so that loops which start or stop together bring one event.
- A follower borrows `disturbance` from its first sample as one, even under trial. It loses that half a period after its last source, but keeps it if its own swing has stopped by then.
- A follower whose own trial ended `unclear` keeps that cause. Only the `unclear` of having no room for a trial gives way to `disturbance`.
