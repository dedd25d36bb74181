# Hunting Loop Watchdog
A Stet package that detects sustained oscillation in feedback loops, recommends a lower gain, and keeps the change only if the swinging really eases. It reads no clock and touches no controller: you give it samples, and act on the events that it returns.

## Use it
Add it with `stet add PATH/TO/THIS/FOLDER control/watchdog`. This program has a controller whose gain is too high:

```stet
import control/watchdog { Sample, Settings, Watchdog }

fn main() {
  var gain = 2.0, level = 1.0, dog = Watchdog.new()
  dog.watch("tank", Settings { gain, floor: 0.25, noise_band: 0.05 })

  for second in 0..60 {
    output = gain * (0.0 - level)
    time = Moment.epoch() + 1s * second
    for event in dog.observe("tank", Sample { time, target: 0.0, measurement: level, output }) {
      Console.print("{event}")
      if event is :lower(_, _, to) | :restore(_, to, _) {
        gain = to  // Set the real controller here, and only then confirm.
        dog.confirm("tank", to)
      }
    }

    level += output
  }
}
```
```text
tank: swinging every 2s
tank: try lowering the gain from 2 to 1
tank: no longer swinging regularly
tank: the swing eased, so keep the gain at 1
tank: the cause looks like tuning
```
For four simulated loops with three different causes, build the demo with `stet build demo/main.stet -o tmp/demo`, and run `tmp/demo`.

| Call | What it does |
|-|-|
| `Watchdog.new(options)` | The `Options` may be left out. They are `gain_ratio` (0.5), `easing` (0.25) and `period_tolerance` (0.15). |
| `watch(name, settings)`, `unwatch(name)` | Adds or removes a loop. |
| `link(from, to)`, `unlink(from, to)` | Says that one loop feeds another, or takes that back. |
| `observe(name, sample)` | Takes a loop's next sample, and returns events: `swinging`, `stopped`, `follows`, `diagnosed`, `lower`, `keep` and `restore`. |
| `confirm(name, gain)` | Says that the controller has the gain that a `lower` or a `restore` asked for. The loop's group waits for this. |
| `cancel(name)` | Declines or stops a trial. You must call it if the loop is put in manual. |
| `retune(name, settings)` | Starts a loop afresh, after you've changed it by hand. |
| `expire(now)` | Ends the trials of loops that have gone silent. Call it now and then. |
| `status(name)`, `groups()` | Say how things stand. |

Bad input fails with a `Refusal`. Keep sending samples while a loop is calm, at least three to a period, since two can both land on the crossings and hide a swing. Leave any feedforward out of `output`, or the controller will seem to be at its limits, and get up to five ever deeper cuts. The watchdog saves nothing, so store each gain that it keeps, and after a restart put the controller back to that gain before you watch it again.

## Gains that you can type
If a controller only takes a few decimals, give them in its loop's settings, as in `Settings { gain: 1.25, floor: 0.1, noise_band: 0.3, decimals: 2 }`. That loop is advised to try 0.62, and not 0.625. Decimals run from 0 to 6, and any other number is refused, as `bad_decimals`. If you leave them out, nothing is rounded. `retune` takes the new settings' decimals, so give them again.

Each lower gain is worked out as usual and rounded down, but one within a millionth of a step of fitting counts as fitting. The result is exactly the number that you'd get by typing it. It's the gain to confirm, and once it's kept, later cuts start from it. The gain that you began with is never rounded.

Cuts stop at the smallest step, such as 0.1 for one decimal, since 0 would switch the controller off. **A floor that doesn't fit stops them at the next gain up,** such as 0.6 for a floor of 0.55. Wherever they stop acts as the floor does below: a loop there has no room for a trial, and a `saturated` trial there is the swing's last, with the cause `unclear`.

## Linking loops
A swing is passed on to the loops downstream, and may be larger there. Say which loop feeds which, and the watchdog tries the source and leaves the rest alone. Without the link, this would try the dryer first:

```stet
import control/watchdog { Sample, Settings, Watchdog }
import math { tau }

fn main() {
  loops = [("boiler", 1.0), ("dryer", 3.0)]
  var dog = Watchdog.new()
  for (name, _) in loops { dog.watch(name, Settings { gain: 4.0, floor: 0.1, noise_band: 0.3 }) }
  dog.link("boiler", "dryer")

  for second in 0..460 {
    time = Moment.epoch() + 1s * second
    for (name, size) in loops {
      error = size * (tau * F64(second) / 60.0).sin_full_range()
      sample = Sample { time, target: 0.0, measurement: -error, output: 4.0 * error }
      for event in dog.observe(name, sample) { Console.print("{event}") }
    }
  }
}
```
```text
boiler: swinging every 60s
dryer: swinging every 60s
dryer: the cause looks like an outside disturbance
dryer: the swing seems to come from boiler
boiler: try lowering the gain from 4 to 2
```
A swinging loop **follows** each loop upstream that's swinging in its own group, even if those between are calm or in other groups. Its **sources** are the ones that follow none themselves. A follower gets no advice and holds up no other loop, though a trial or advice that it already has goes on. Its status gives its `sources`, and the loops that it's directly `fed_by`. A `follows` event names its sources within a period of any change.

You can link and unlink watched loops at any time, but a link that would close a circle is refused, as `circular_link`. `retune` keeps a loop's links. `unwatch` removes them, and doesn't join its neighbors.

**Links are trusted, so a badly tuned follower isn't tried until its sources stop or it's unlinked.** That's so even if a source is at its floor or was tried without help, and a silent source counts until `expire` ends its swing. Loops that upset each other both ways, as in a cascade or a recycle, are best left unlinked.

## How it decides
1. It adds up the error between target crossings. A loop is **swinging** after five cycles that are about equally long, leave the noise band on both sides, and aren't dying out.
2. Loops whose periods are within 15% form a **group**. The one that's furthest outside its noise band is tried first. But a loop gets no advice until its swing has lasted 20 periods for each gain that it has kept since it was watched or retuned. That counts from its latest `swinging` event, in its present period, and the other loops don't wait for it.
3. A loop is **ready** when only its turn is missing: its swing calls for a trial, its floor leaves room, it follows no loop, it has rested and done any waiting for its keeps, and no trial in its group or at a nearby period blocks it. **By the time a loop that keeps sending samples has been ready for ten periods, some loop in its group has been advised.** No loop is advised until two periods after its swing is recognized, and the others wait for a larger newcomer. But once one of them has been ready for eight periods, the largest that can be tried goes. If none has gone by eight and a half, that loop goes itself, which leaves time for a swing to pause inside its band.
4. A **trial** halves the gain, or takes it to its floor, and rounds it to any decimals. It waits three periods and measures five. The gain is kept if the swing shrank by over a quarter, beyond any fading that had already begun, and is still a quarter smaller in the last period. The mean error also has to shrink by over a quarter, or else be inside the noise band and no larger than before. A trial that fails only for that is `off_target`, and is repeated once. An error that's stuck can't be told from a cure with an offset, so **a cure that leaves a large offset is lost.** The gain is restored early, as `worse`, if the mean error is over three times that of the worst cycle before the trial. That can be its mean since the trial began, or in each of the last two periods, so **an error that stays tripled is stopped within two periods,** unless the trial is due sooner. One wild reading alone only stops a trial if it triples the mean since the start.
5. A still output is **at rest** while the error is exactly 0. Once the output has moved in the trial, not counting the first sample, it's also at rest anywhere in the noise band, edge included. Any other sample with an unchanged output makes that standstill **suspect** until the output next moves. The verdict then waits, and once the standstill has lasted a period, the trial is void and the gain is restored.
6. A trial that reaches its verdict is void, for `missing_samples`, if its feed **slowed**: its measured periods averaged fewer than three samples each, and that's under three quarters of the rate in the five cycles before the trial. So a feed that slows that much once it's calm loses its cure. One that was always that slow, as in the example, is judged as usual.

| Cause | What showed it |
|-|-|
| `tuning` | A lower gain eased the swing, even if it was restored as `off_target`, or it changed the period. A sticking valve can look like this too. A keep doesn't explain a swing that's recognized after it. |
| `moving_target` | The target swings with the same period. If that explains the error, there's no trial. A target that dwarfs the error can look like this at a nearby or shorter period too. A straight ramp never does, but **a target that curves steeply can,** if the error has an offset or noise. |
| `disturbance` | A lower gain didn't help, or the output isn't moving at all, apart from any steady drift. The source may be another loop. A follower has this cause too, even at its floor, unless its own signals or trials show one. It loses it if it swings on without a source. |
| `unclear` | The floor or the smallest step leaves too little room to find out, a lower gain made things much worse, or five trials of the swing ended `saturated`. |

A trial is `saturated` if the swing didn't ease and the output worked as hard as before. The next one cuts deeper, unless it rounds to the same gain, but after five the swing isn't tried again. Void trials don't count toward the five. **A gain that's still too high at the fifth cut needs retuning by hand.** By default, that cut is to a 32nd of the gain.

A steady drift in the output isn't work, and is left out. **Only a straight line is,** so an output that curves or steps in a trial can still be called `saturated`.

If a disturbance, or a target's swing, happens to end during a trial or just before it, the lower gain gets the credit. A kept gain is never raised, so the first burst of a disturbance may cost one cut. Longer bursts may cost more, up to about one for each further 20 cycles, so choose a floor that you can run at. The price of that limit is that a real second fault waits longer for its cure: 20 periods after one keep, 40 after two, and so on. Calm doesn't clear the count of keeps, but `retune` does.

The lower gain also gets the credit if the feed freezes inside the noise band, so don't pass on samples that you know are stale.

Samples can't tell a rest from manual, so a loop that goes to manual and stays inside its noise band may earn a `keep`. **You must `cancel` the trial when a loop goes to manual.** And a deadband that's wider than the noise band can void trials, since the output then stands still outside the band.

## What's proved
These hold for every input and every order of calls, for the calls that return. They share two limits:
- They go by the periods and groups that the watchdog finds, and finding those is only tested. A swing that crosses its target only briefly can get five times its real period, and so the wrong group, as [REVIEWS.md](REVIEWS.md) shows.
- "Inside the band" allows for the rounding of floats, which is about 2e-16 of the target, the reading and the band added up, and a little more for a mean. It's only tested that this puts a reading on the edge inside, as 20.1 is with a target of 20 and a band of 0.1, and one that's a digit further outside. Those tests use up to 14 digits.

**The noise band**
- A sample inside it never starts a trial or brings advice to lower a gain.
- Advice is only given, and only waits for your confirmation, while each of the loop's last ten half cycles measured outside the band, on average or for over a quarter of its length without a break. Cutting the stream into half cycles, and measuring those, are only tested.

**When advice comes**
- No loop stays ready for over ten of its present periods, counted up to its latest sample. A gap in its samples of over one and a half periods may start that count again. Deciding when a loop is ready is only tested.
- No loop is advised until two of its present periods have passed since its latest `swinging` event.
- No loop is advised to lower its gain until 20 of its present periods have passed since its latest `swinging` event, for each `keep` that it has had since it was watched or retuned.

**Links**
- No loop is advised to lower its gain while a loop upstream of it is swinging in its group.
- The links never form a circle, and name only watched loops.
- `link` refuses exactly an unknown loop, or a link that would close a circle, and `unlink` only an unknown loop. Each changes just the link that it names, and ends no trial or advice. Linking again, or unlinking loops that aren't linked, changes nothing.
- `retune` keeps every link, and `unwatch` removes just those of its loop. That the remaining calls, such as `observe`, leave the links alone is only tested.

**Decimals**
- Every lower gain that's advised for a loop with decimals fits them, and is above 0. To fit is to be the float nearest to a whole number of steps. A gain of 9e15 steps or more is taken to fit, since floats that large have no finer digits.
- A loop has the decimals that it was watched with, and only `retune` changes them. Both calls refuse any outside 0 to 6.

**Keeping a gain**
- A `keep` only names a gain that was advised and that you confirmed. Its trial has counted each sample since then once, left out three periods and measured at least five.
- The measured swing is smaller than the old one by more than `easing`, both over the measured periods and in the last of them. Over those periods, it also beats by that much what the old swing's trend would have left. The old swing is the median of the five cycles before your confirmation. Working out a size, a trend, a mean error or a length of time is only tested.
- The mean error over the measured periods shrank by more than `easing`, or is inside the noise band and no larger than before.
- A gain is never kept during a suspect standstill, whichever of its samples made it suspect.
- A gain is never kept on a feed that slowed. Working out the two rates is only tested.

**Restoring a gain**
- Every `restore` names exactly the gain from before the trial. That gain only changes with a `keep` event or a `retune`.
- A trial whose swing shrank by enough is never judged `no_better`, `period_shifted` or `saturated`, and one whose mean error was small enough is never judged `off_target`. Passing that reason on to you is only tested.
- No trial ends without a `keep` or a `restore`, unless you retune the loop.
- A running trial gets a `keep` or a `restore` as soon as it has measured five periods and isn't in a suspect standstill. It also gets one if a sample comes after a gap of over three quarters of a period.
- `observe` only voids a trial for a still output during a suspect standstill. So it never does if the output moved after the trial's first sample, and the error has been inside the band throughout the standstill. Timing a standstill is only tested.
- `cancel` returns a `restore` for any trial that's advised or running. `expire` does for each such loop that has been silent for over three quarters of a period, and for no other.

**Groups, floors and refusals**
- Two loops in the same group are never under trial together. A trial lasts from the advice until the gain is kept, its restoring is confirmed, or you retune the loop. After that, the loop no longer holds its group's turn.
- No gain that's recommended is below the loop's floor, and only `retune` changes a floor.
- A refused call changes nothing. `observe` refuses only an unknown loop, a value out of range, or a sample out of order. `watch` and `retune` refuse only a wrong name or invalid settings, and `confirm` never refuses the gain that's being asked for. Confirming a lower gain again doesn't disturb its trial.

## What's only tested
- Recognizing swings, grouping by period, the order of trials, the rest between them, the limit of five saturated trials, and naming the cause.
- That a steady drift in the output isn't taken for work, or a straight ramp in the target for a swing.
- That rounding picks the right step, that trials end at the smallest one, and that loops without decimals get the same answers as they always did.
- That a loop which is waiting after a keep, or following, holds up no other.
- The `sources` and `fed_by` in a status, the `follows` event, and that a loop is tried once it no longer follows.
- That a tripled error is stopped within two periods, and that one wild reading isn't taken for one. Periods are those of the old swing, so a swing with a new period, whose mean has only just tripled, may be stopped later or judged as usual.
- That a trial is ever proposed or kept, and that it's void if its target moves or a suspect standstill lasts a period.
- That noise doesn't carry a swing out of the band. This is a matter of odds: a square wave within about 10% of the band's edge, with heavy noise or only a few samples to a cycle, can still measure outside it.
- That no call panics. Indexes and counts are checked at run time.

The tests use made-up signals, a simulated PI loop, long random runs, drawn crowds of loops that come and go, links that change at random, and 20,000 loops at once, with and without links, but no recordings from a real plant.
