# Notes

## Open questions
There are none.

## What must always hold
1. Swings and readings inside the noise band, edge included, never trigger an intervention, whatever the target.
2. Only one loop in a group is under trial at a time.
3. A trial that doesn't help gives back the exact previous gain.
4. No gain ever drops below its floor. Every lower gain that's advised for a loop with decimals fits them, and is above 0.
5. A lower gain is kept only if the swinging really eased. The swing has to shrink by more than `easing`, and so does the mean error, unless that's inside the noise band and no larger than before. The feed mustn't have slowed in the trial to under three samples a period and under three quarters of its earlier rate.
6. A gain is never kept during a suspect standstill, and no other standstill voids a trial. A standstill isn't suspect if the output moved after the trial's first sample, and the error has been inside the band throughout the standstill.
7. A trial never goes on for over two periods with its error tripled.
8. No loop is advised to lower its gain before its rest is over, or sooner than two periods after its swing is recognized. That swing also has to have lasted 20 periods for each gain that the loop has kept since it was watched or retuned.
9. No loop is advised to lower its gain while a loop upstream of it is swinging in its group.
10. A group never goes without advice while one of its loops has been ready, and sending samples, for over ten periods.
11. The links never form a circle, and name only watched loops.
12. A call that's refused changes nothing.

## Other rules

### Calls
- A sample's values have to be within 1e100 of 0, so that their squares can be summed. Each loop's times have to rise.
- Settings that are bad in several ways are refused for their noise band first, then their decimals, and then their gain.
- A loop under trial can't be unwatched, since its previous gain would be lost.
- A link that names an unknown loop is refused for that, even if it would also join the loop to itself. So is unlinking one.

### Swings and the noise band
- A mean error on the band's edge is inside it, as a reading is. No allowance for rounding is wider than the band itself, so a band of 0 is exact.
- A swing is outside the band if each of its last ten half cycles either averages outside it, or stays outside for over a quarter of its length without a break. Each also has to accumulate more error than a sine that just fills the band.
- A swing has stopped when its cycles become uneven, or after one and a half periods without a crossing.

### Waiting for a trial
- A loop has to be ready for two cycles before it's advised, so that the rest of its group can become ready too. They come after any rest, any wait after a keep, and any time as a follower.
- A loop is still ready while its error pauses inside the band, until its swing counts as stopped.
- The two periods and the ten are a loop's own present period, by its own clock. It keeps its time spent ready if it changes groups, but not across a gap in its samples of over one and a half periods.
- A loop that's no longer ready stops holding up the others at once. One that has gone silent is passed over after about two periods, or one if time is running out.
- Nobody leaves a group while it has a trial.
- After a trial, the loops that it blocked rest for eight cycles, though they may not if it was over within half a cycle, as when advice is declined at once.
- A calm has no cycles, so up to three of a rest may be left when a loop's next swing is recognized. It still rests for those, but once eight periods have passed since the trial, they count toward its ten.

### Trials
- Advice that isn't confirmed stands for as long as the swing does. Then it's withdrawn by a `restore`, which has to be confirmed like any other.
- A trial isn't void because its target stops swinging, since that would lose the real cure of a cascade's inner loop.
- A withdrawn or canceled trial is void too. After any void trial, others that are waiting in the group go first.
- A standstill is timed from the output's last move, and not from when it became suspect. So after a period at rest, one sample outside the band voids the trial at once. A drift counts as a move, since it's also how an integral answers a steady error.
- An upset where the last two periods meet doesn't count as a tripled error. One of them has to be tripled without any one reading there, and their far halves have to average over half of the limit.
- A trial is `worse` as soon as its error has tripled for two periods, even at its last sample or while it waits for a standstill. For a large error, that may be little over one period after it tripled.
- A slowed feed only voids a trial that has no other reason to be void, and whose error hasn't tripled, even at its last sample. The rates are compared as mean times between samples, to the microsecond.
- The output's drift is found afresh in each trial. If the swing isn't regular there, the drift from before the trial is taken to have gone on. An output whose swing is under a millionth of its drift has no swing.

### What trials show
- After a `saturated` trial, the deeper cut starts from the restored gain. A trial that fails with a swing that was irregular or came back (`uneven`), or only for its mean error (`off_target`), may have met an upset, so it's repeated once before a cause is named. After any other failed trial, the same swing isn't tried again.
- A failed cut that the floor or the decimals stopped less than halfway doesn't rule tuning out, so its cause is `unclear`.
- What a loop's trials showed, including a cure, the need for a deeper cut and the count of saturated trials, is forgotten when its period changes, its swing doubles, a target that was blamed swings less than a tenth as much as the error, it's calm for 100 periods, or it's retuned. A keep doesn't clear the count of saturated trials.
- A swing that's recognized after a keep has no cause until its signals or its own trial show one, or is `unclear` if the gain is at its floor.

### Decimals
- A loop's own gain needn't fit its decimals. There's no room for a trial if it's at or below the smallest step, or if a cut is so slight that it counts as fitting at that same gain.
- The millionth of a step never takes a gain below its floor. With one decimal, a floor of 0.30000001 stops cuts at 0.4.

### Followers
- A loop that has stopped swinging is neither a source nor a follower, even while a trial keeps it in its group.
- A follower rests after its group's trials, and its swing's time as a follower counts toward a wait after a keep.
- A loop only notices its sources at its own samples. A change that's undone between two of them brings no event, and doesn't start its two cycles again. Its status is right all the while, and as a follower it holds up no other loop.
- Sources are named half a period after they change, as they are by then, so that loops which start or stop together bring one event.
- A follower borrows `disturbance` from its first sample as one, even under trial. It loses that half a period after its last source, but keeps it if its own swing has stopped by then. The `unclear` of having no room for a trial gives way to it, but an `unclear` from the follower's own trial stands.
