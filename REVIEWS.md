# Reviews
Bugs 1, 3, 4, 5 and 7 have since been fixed. Bugs 2, 6, 8 and 9 are open.

## 2027-01-08, at 68f5d8a
Two bugs. Unless a case says otherwise, it has the default options, gain 4, floor 0.1, a sample each second from 0 s, and an output of gain × error. Advice is applied and confirmed at once.

### Bug 1: a reading on the edge of the noise band counts as outside it, at many targets
**Input.** The band is 0.1 and the target is 20. A sensor with one decimal reads 20.1 for 30 s, then 19.9 for 30 s, and so on. A sine does the same: 20 + 0.14 × sin(2π × time / 60 s), rounded to one decimal, which only reads 19.9, 20 and 20.1.

**Right answer.** No events. SPEC.md says that swings inside the band never trigger an intervention, and NOTES.md says that the band's edge is inside it. There's no noise here, so README.md's limit on noisy square waves doesn't apply. With a target of 0 and readings of ±0.1, there are no events.

**What it did.** It reported `swinging` at 330 s, and "try lowering the gain from 4 to 2" at 450 s (334 s and 454 s for the sine). Of the whole targets from 1 to 100, the square wave on the edge gets advice at 49 with a band of 0.1, at 73 with 0.2, at 24 with 0.3, and at none with 0.5.

**It also loses cures.** With the same band and target, the reading is 20 + sin(2π × time / 60 s), rounded to one decimal. After 20 s at a lower gain, it rests at 20.1 with an output of 0, and it swings again when the gain is restored. That should be kept, by rule 7 of NOTES.md and README.md's "anywhere in the noise band, edge included". With a target of 0 and a rest at 0.1, it is kept, at 933 s. At 20, the bad gain is restored at 534 s as `output_idle`, and the loop is advised 22 times in four hours.

### Bug 2: a swing that crosses its target only briefly gets five times its period
**Input.** The band is 0.1, the target is 0, and loop a's error is 9.5 + 10 × sin(2π × time / 60 s), as with a standing offset. Every cycle goes 0.5 past the target, which is five times the band. An error of -1 for 5 s and +1 for 55 s does the same.

**Right answer.** `swinging` every 60 s, after about five cycles. The cycles are equally long and leave the band on both sides, which is README.md's rule. An offset of 9.3 gives that, at 347 s.

**What it did.** It said "swinging every 300s", at 1,543 s, and its trial then took 2,400 s in place of 480 s. With a period of 61.3 s and Gaussian noise of 0.03, 19 of 20 runs gave a wrong period, and the other saw no swing. The loop also misses its group:
- Add a loop b, whose error is sin(2π × time / 60 s) from 2,100 s on. Loop a is under trial from 2,143 to 4,543 s, and b from 2,554 to 3,034 s. So two loops that share a period are under trial at once.
- Let b swing from 0 s, and link a to b. Loop b is advised at 454 s, and never follows a. With an offset of 9.3, it follows a and is left alone.

### For the owner to decide
These follow README.md or NOTES.md, but each was seen and could hurt. The band is 0.3, and the swing is sin(2π × time / 60 s).
- **One wild reading ends a good cure for as long as the swing lasts.** The loop is calm at gain 2, but one error of 999 comes at 800 s. The gain is restored as `worse`, and the loop swings for the rest of the day with no further trial. Should `worse` get a second try, as `uneven` does?
- **Advice that nobody answers holds up a loop that no longer shares its period.** Loops a and b swing together, and a's advice is never confirmed. From 1,000 s, b swings every 10 s. A day later it has had no advice, and `groups()` still lists it under 60 s.
- **With decimals, all five saturated trials can be of one gain.** With gain 3, floor 0, 0 decimals, a gain ratio of 0.95 and an output that ignores the gain, it tries 2 five times and ends `unclear`. It never tries 1.
- **A computed floor can cost a step.** With gain 0.5, one decimal and a floor of 0.1 + 0.2, it tries 0.4 and not 0.3, and ends `unclear`.
- **A gain can be kept that cured nothing.** A feed that freezes at an error of 0.1 from 500 s earns a `keep`, with the cause `tuning`. Ten cycles of disturbance each hour cost one cut in a day.
- **Noise can carry a swing out of the band.** A square wave at 0.95 of the band, with eight samples to a cycle and Gaussian noise of 0.3 of the band, got advice in 4 of 20 runs of 20,000 s.
- **Reading every status just after a link changes is slow in a very long train.** With 20,000 swinging loops in one train, unlinking the first two and then reading each `status` took 79 s, against 5 ms without the unlink. With 4,000 it took 2.5 s. It isn't counted as a bug, since a real train is hardly that long.

### Also tried, with nothing found
- 10,500 first cuts against whole-number arithmetic, with 0 to 6 decimals, five gain ratios and a floor.
- 1,500 random runs of six loops with decimals, which link, unlink, retune, unwatch, cancel, confirm late and go silent. They had swings from 1e-160 to 1e99, samples from a microsecond to a day apart, and extreme options. Nothing panicked, and all 40,155 pieces of advice could be typed, respected the floor and went to no follower.
- A linked pair whose period is on the edge of another group of up to 20 loops, in 160 runs. The follower was never advised.
- 20,000 loops as a hub, a fan-in, a train and a ladder linked in random order, and 4,000 with hundreds of sources to a follower. The slowest part was 8 s to link the ladder.

## 2027-01-08, at 9824999
Seven more bugs. The review above looked at decimals, links and the band's edge. This one looked at sticking valves, targets and loads that drift, errors that grow in a trial, coarse sensors and neighboring groups. The code is the same, so its two bugs stand too.

Unless a case says otherwise, it has the default options, gain 4, floor 0.1, a band of 0.3, a target of 0, a sample each second from 0 s, and an output of gain × error. Advice is applied and confirmed at once. "The sine" is sin(2π × time / 60 s).

### Bug 3: a gain is kept though the swing only slowed, and is as large as ever
**Input.** A PI loop has a sticking valve, with gain 0.2, floor 0.01 and a target of 50. The measurement is the valve's position, which starts at 48.5, and the integral starts at 50. Each second, add gain × error / 5 to the integral, and send the sample with an output of integral + gain × error. Then, if the output is 3 or more from the valve, the valve jumps to it. The error is a square wave of ±1.5, every 80 s.

**Right answer.** No `keep`, and the gain ends at 0.2. SPEC.md keeps a change "only if the swinging really eases", and a lower gain only makes this swing slower. README.md says that a sticking valve can look like `tuning`, but not that it can lose its gain.

**What it did.** It restored 0.1 and 0.05 as `saturated`. At 4,162 s it said "the swing eased, so keep the gain at 0.025", though the error never came within 1.47 of 0 in that trial. At 7,387 s it reported the swing again, every 772 s. A day later the error is still ±1.5, and the controller has an eighth of its gain for good.

Of 32 such loops, with gains from 0.2 to 0.5 and with or without a lag, 13 kept a lower gain within six hours. Another nine ended as `disturbance`, though nothing outside drives them. The loop above does that at 1,055 s if its gain is 0.5.

### Bug 4: a target on a steady ramp is blamed for a lopsided swing, which is never tried
**Input.** The target is 0.3 × time in seconds. The error is 0.2 + the sine, and is 0 whenever the gain is 2 or less. A loop that follows a ramp usually has such an offset.

**Right answer.** Advice at 456 s, and a `keep` with the cause `tuning` at 936 s, as with a still target. README.md gives `moving_target` for a target that "swings with the same period", and a ramp doesn't swing. Without the offset, the same ramp is tried and cured.

**What it did.** It said `moving_target` at 336 s, and gave no advice in a day. So does an offset of 0.5 on a slope of 0.12, or of 0.1 on a slope of 1, each run for an hour. On a slope of 10, Gaussian noise of 0.08 does it with no offset.

### Bug 5: a drifting output is called `saturated`, and a healthy loop is cut to a 32nd of its gain
**Input.** The error is the sine, whatever the gain. The output is gain × error + 0.02 × time in seconds, as when a controller's integral follows a slowly rising load. It has no limits and no feedforward.

**Right answer.** One trial, restored as `no_better` at 934 s, with the cause `disturbance`, as with a drift of 0.01 or none. By README.md, a trial is `saturated` if "the output worked as hard as before". Here the output's swing halves with the gain.

**What it did.** It tried 2, 1, 0.5, 0.25 and 0.125. Each time it said that "the output is still swinging as hard as it can", and it ended `unclear` at 5,374 s. A simulated PI loop under a swinging and rising load was cut the same way, until its fourth trial ended `worse`.

### Bug 6: one loop's void trials keep a loop in the next group from ever being tried
**Input.** Three loops have sine errors, whatever their gains. Loop c has a period of 54 s, a size of 1 and a floor of 4. Loop a has 60 s and a size of 1, and b has 68 s and a size of 3. So c and a form one group, and b another. Each of a's trials is canceled after 100 s, and its restore is confirmed.

**Right answer.** Loop b gets a trial, at the latest after a's first or second. NOTES.md says that after a void or canceled trial, "others that are waiting go first". Without c, the two share a group, and b is advised at 514 s.

**What it did.** In a day, a was advised 120 times, and b never. Loop b has the largest swing, and never gets a cause either. It's the same with no `cancel`, if a's output stands still in each trial, so that they end as `output_idle`.

### Bug 7: an error that grows to over five times its size isn't stopped, and is called a disturbance
**Input.** The error is the sine. At the lower gain it grows by a quarter in each period, as in a loop that the cut has made unstable.

**Right answer.** An early `restore` as `worse`, with the cause `unclear`. README.md says that the gain is "restored early if the error triples", and gives `unclear` if "a lower gain made things much worse". The error has tripled by about 750 s.

**What it did.** The trial ran its full length, to 934 s, and the error reached 5.55. It ended as `no_better`, with the cause `disturbance`. So does an error that's 3.5 times as large from 120 s into the trial, and so for six whole periods. One that's 3.1 times as large from the start is stopped after 54 s.

### Bug 8: with a coarse sensor, a swing is seen or missed by which way up it is
**Input.** The target is 20 and the band is 0.5. The sensor reads whole numbers: 19.8 + 0.8 × the sine, rounded. In each minute it reads 19 for 23 s, 21 for 9 s, and 20 for the rest.

**Right answer.** The same as for its mirror image, which is 20.2 + 0.8 × the sine, rounded, and reads 21 for 23 s and 19 for 9 s. NOTES.md says that the band is a distance to either side, and no rule favors a side.

**What it did.** The mirror image is `swinging` at 341 s, and advised at 461 s. This one has no event in four hours.

### Bug 9: with a noise band of 0, the largest swing doesn't go first
**Input.** Loops a and b both have a band of 0. Loop a's error is the sine, and b's is ten times that. Loop a's sample is sent first.

**Right answer.** Loop b is advised first, since README.md says that "the one that's furthest outside its noise band is tried first". With bands of 1e-9, it is.

**What it did.** It advised a at 454 s, and b only at 1,534 s.

### For the owner to decide
These follow README.md or NOTES.md, but each was seen and could hurt.
- **One wrong timestamp ends a loop's watch.** A sample at 600 s is stamped a year ahead, and is taken. The trial is restored, and every later sample is refused as `out_of_order`. NOTES.md's way out is `retune`, which README.md doesn't mention for this.
- **A loop that dies under trial holds up its group until someone confirms its restore.** Loops a and b swing together, and a goes silent at 600 s. `expire` asks once for its gain back, and nobody can confirm that. A day later b has had no advice, and a can't be unwatched.
- **A feed that slows when it's calm has its cure taken back again and again.** The loop is calm at gain 2, and then sends a sample every 30 s, as one that reports by exception does. It was advised and restored 13 times in four hours. Should void trials have a limit?
- **A large swing that barely crosses its target is never reported.** An error of 3.8 + 4 × the sine brings no event in four hours, since it only leaves the band on one side. A simulated P loop that's unstable on a ramp swung from -0.2 to 7.7 for two hours, and had no advice.
- **A glitch every five cycles can keep a plain swing from being tried.** The error is the sine, with 5 added to one reading every 290 s. It's reported as `swinging` and `stopped` by turns, and had no advice in three hours.

### Also tried, with nothing found
- 60 drawn noisy swings, each also mirrored, moved to a present-day time, and scaled by 1,024 at a time before 1970. The events were the same.
- Sines with 3 to 5.3 samples to a cycle. All got the right period, one trial and `disturbance`.
- 150 drawn PI loops, at 1.03 to 6 times the gain that makes them unstable, some close to an output limit. Of those, 135 ended at a stable gain. The other 15 had no advice, and errors of under 1.7 at the end. I didn't follow those up.
- Unstable PI loops on gentle ramps, which were all cured.
