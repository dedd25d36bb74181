# Reviews

## 2027-01-08, at 68f5d8a
Two bugs. Unless a case says otherwise, it has the default options, gain 4, floor 0.1, a sample each second from 0 s, and an output of gain × error. Advice is applied and confirmed at once.

### Bug 1: a reading on the edge of the noise band counts as outside it, at many targets
**Input.** The band is 0.1 and the target is 20. A sensor with one decimal reads 20.1 for 30 s, then 19.9 for 30 s, and so on. A sine does the same: 20 + 0.14 × sin(2π × time / 60 s), rounded to one decimal, which only reads 19.9, 20 and 20.1.

**Right answer.** No events. SPEC.md says that swings inside the band never trigger an intervention, and NOTES.md says that the band's edge is inside it. There's no noise here, so README.md's limit on noisy square waves doesn't apply. With a target of 0 and readings of ±0.1, there are no events.

**What it did.** It reported `swinging` at 330 s, and "try lowering the gain from 4 to 2" at 450 s (334 s and 454 s for the sine). Of the whole targets from 1 to 100, the square wave on the edge gets advice at 49 with a band of 0.1, at 73 with 0.2, at 24 with 0.3, and at none with 0.5.

**It also loses cures.** With the same band and target, the reading is 20 + sin(2π × time / 60 s), rounded to one decimal. After 20 s at a lower gain, it rests at 20.1 with an output of 0, and it swings again when the gain is restored. That should be kept, by rule 7 of NOTES.md and README.md's "anywhere in the noise band, edge included". With a target of 0 and a rest at 0.1, it is kept, at 933 s. At 20, the bad gain is restored at 534 s as `output_idle`, and the loop is advised 22 times in four hours.

### Bug 2: a swing that crosses its target only briefly gets five times its period
**Input.** The band is 0.1, the target is 0, and loop a's error is 9.5 + 10 × sin(2π × time / 60 s), as with a standing offset. Every cycle goes 0.5 past the target, which is five times the band. An error of -1 for 5 s and +1 for 55 s does the same.

**Right answer.** `swinging` every 60 s, after about five cycles. The cycles are equally long and leave the band on both sides, which is README.md's rule. An offset of 9.3 gives that, at 347 s.

**What it did.** It said "swinging every 300s", at 1,543 s, and its trial then took 2,400 s in place of 480 s. With a period of 61.3 s and Gaussian noise of 0.03, 19 of 20 runs gave a wrong period, and the other saw no swing. The loop also misses its group:
- Add a loop b, whose error is sin(2π × time / 60 s) from 2,100 s on. Loop a is under trial from 2,143 to 4,543 s, and b from 2,554 to 3,034 s. So two loops that share a period are under trial at once.
- Let b swing from 0 s, and link a to b. Loop b is advised at 454 s, and never follows a. With an offset of 9.3, it follows a and is left alone.

### For the owner to decide
These follow README.md or NOTES.md, but each was seen and could hurt. The band is 0.3, and the swing is sin(2π × time / 60 s).
- **One wild reading ends a good cure for as long as the swing lasts.** The loop is calm at gain 2, but one error of 999 comes at 800 s. The gain is restored as `worse`, and the loop swings for the rest of the day with no further trial. Should `worse` get a second try, as `uneven` does?
- **Advice that nobody answers holds up a loop that no longer shares its period.** Loops a and b swing together, and a's advice is never confirmed. From 1,000 s, b swings every 10 s. A day later it has had no advice, and `groups()` still lists it under 60 s.
- **With decimals, all five saturated trials can be of one gain.** With gain 3, floor 0, 0 decimals, a gain ratio of 0.95 and an output that ignores the gain, it tries 2 five times and ends `unclear`. It never tries 1.
- **A computed floor can cost a step.** With gain 0.5, one decimal and a floor of 0.1 + 0.2, it tries 0.4 and not 0.3, and ends `unclear`.
- **A gain can be kept that cured nothing.** A feed that freezes at an error of 0.1 from 500 s earns a `keep`, with the cause `tuning`. Ten cycles of disturbance each hour cost one cut in a day.
- **Noise can carry a swing out of the band.** A square wave at 0.95 of the band, with eight samples to a cycle and Gaussian noise of 0.3 of the band, got advice in 4 of 20 runs of 20,000 s.
- **Reading every status just after a link changes is slow in a very long train.** With 20,000 swinging loops in one train, unlinking the first two and then reading each `status` took 79 s, against 5 ms without the unlink. With 4,000 it took 2.5 s. It isn't counted as a bug, since a real train is hardly that long.

### Also tried, with nothing found
- 10,500 first cuts against whole-number arithmetic, with 0 to 6 decimals, five gain ratios and a floor.
- 1,500 random runs of six loops with decimals, which link, unlink, retune, unwatch, cancel, confirm late and go silent. They had swings from 1e-160 to 1e99, samples from a microsecond to a day apart, and extreme options. Nothing panicked, and all 40,155 pieces of advice could be typed, respected the floor and went to no follower.
- A linked pair whose period is on the edge of another group of up to 20 loops, in 160 runs. The follower was never advised.
- 20,000 loops as a hub, a fan-in, a train and a ladder linked in random order, and 4,000 with hundreds of sources to a follower. The slowest part was 8 s to link the ladder.
