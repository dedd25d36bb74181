# Hunting Loop Watchdog
A controller that was tuned well last year may now swing endlessly around its target. This Stet package finds such loops, recommends a lower gain for one at a time, and keeps the change only if the swinging really eases. It also tells you whether the cause looks like tuning, a moving target or an outside disturbance.

The watchdog reads no clock and touches no controller. You give it samples from any number of loops, and act on the events that it returns. Before you connect it to a real plant, read [What you must do](#what-you-must-do) and [Limits](#limits).

## Try it
In your own Stet project, add the package with `stet add PATH/TO/THIS/FOLDER control/watchdog`. Save this program as main.stet, and run it with `stet run main.stet`. It simulates a tank whose controller has too high a gain.

```stet
import control/watchdog { Sample, Settings, Watchdog }

fn main() {
  var gain = 2.0, level = 1.0, dog = Watchdog.new()
  dog.watch("tank", Settings { gain, floor: 0.25, noise_band: 0.05 })

  for second in 0..60 {
    output = gain * (0.0 - level)
    time = Moment.epoch() + 1s * second
    for event in dog.observe("tank", Sample { time, target: 0.0, measurement: level, output }) {
      Console.print("{event}")
      if event is :lower(_, _, to) | :restore(_, to, _) {
        gain = to  // Set the real controller here, and only then confirm.
        dog.confirm("tank", to)
      }
    }

    level += output
  }
}
```
```text
tank: swinging every 2s
tank: try lowering the gain from 2 to 1
tank: no longer swinging regularly
tank: the swing eased, so keep the gain at 1
tank: the cause looks like tuning
```

The time from `lower` until the gain is kept or restored is a **trial**. If the lower gain hadn't helped, a `restore` event would have asked for the exact previous gain.

To see four simulated loops with three different causes, run `stet run demo/main.stet` in this folder.

## The calls
| Call | What it does |
|-|-|
| `Watchdog.new(options)` | Makes a watchdog. You may leave out the `Options`, which are `gain_ratio` (0.5), `easing` (0.25) and `period_tolerance` (0.15). This page assumes those defaults. |
| `watch(name, settings)`, `unwatch(name)` | Adds or removes a loop. |
| `observe(name, sample)` | Takes a loop's next sample, and returns events: `swinging`, `stopped`, `follows`, `diagnosed`, `lower`, `keep` and `restore`. |
| `confirm(name, gain)` | Says that the controller has the gain that a `lower` or a `restore` asked for. |
| `cancel(name)` | Declines or stops a trial. |
| `retune(name, settings)` | Starts a loop afresh. |
| `expire(now)` | Ends the swings and trials of loops that have gone silent. |
| `link(from, to)`, `unlink(from, to)` | Says that one loop feeds another, or takes that back. |
| `status(name)`, `groups()` | Says how a loop or the groups stand. |

A call with bad input fails with a `Refusal`, and changes nothing.

## What you must do
When you set a loop up:
- Give its controller's overall `gain`.
- Choose a `floor` that you can run at. No advice goes below it, but a kept gain is never raised again.
- Set `noise_band` to how far the measurement may be from its target, to either side, and still count as noise. Make it at least as wide as any deadband, or a resting output can void trials.
- Give `decimals` if the controller only takes a few.
- Don't link loops that upset each other both ways, as in a cascade or a recycle.

When you send samples:
- Keep sending them while the loop is calm, at least three to a period. Two can both land on the crossings and hide a swing.
- Leave any feedforward out of `output`. Otherwise the controller will seem to be at its limits, and will get up to five ever deeper cuts.
- Don't pass on samples that you know are stale.
- Call `expire` now and then, with a time up to which you've passed on every sample.

When you get advice:
- Answer every `lower`. Either set the controller and then `confirm` the gain, or `cancel` the trial.
- Answer every `restore`, including those from `cancel` and `expire`. Set the controller, and then `confirm` the gain.
- Store each gain that's kept, since the watchdog saves nothing. After a restart, put the controller back to that gain before you watch it again.

When something changes:
- Call `cancel` when a loop goes to manual, since samples can't tell that from a rest.
- Call `retune` after you change a loop by hand, and give its decimals again.
- Call `retune` after a loop's clock is set back, or after you send it a timestamp that's far ahead.

## How it decides
### Finding a swing
The watchdog adds up the error between target crossings. A loop is **swinging** after five cycles that are about equally long, leave the noise band on both sides, and aren't dying out. Loops whose periods are within 15% form a **group**.

### Choosing a loop
Only one loop in a group is under trial at a time. A loop is **ready** when only its turn is missing, which means that all of these hold:
- Its swing calls for a trial, and its floor leaves room for one.
- It follows no loop upstream.
- No trial in its group or at a nearby period blocks it, and it has rested since the last one.
- Its swing has lasted 20 periods for each gain that it has kept since it was watched or retuned. That counts from its latest `swinging` event, in its present period, and the other loops don't wait for it. Calm doesn't clear the count of keeps.

The ready loop that's furthest outside its noise band is tried first. No loop is advised until two periods after its swing is recognized, and the others wait for a larger newcomer.

By the time a loop that keeps sending samples has been ready for ten periods, some loop in its group has been advised. Once it has been ready for eight, the largest loop that can be tried goes. If none has gone by eight and a half, it goes itself, which leaves time for a swing to pause inside its band.

### Judging a trial
A trial halves the gain, or takes it to its floor. From your confirmation, it waits three periods and measures five. The lower gain is kept if all of these hold:
- The swing shrank by over a quarter, beyond any fading that had already begun.
- It's still a quarter smaller in the last period.
- The mean error shrank by over a quarter too, or else is inside the noise band and no larger than before. A trial that fails only for this is `off_target`, and is repeated once.

A trial is stopped early, as `worse`, if its mean error is over three times that of the worst cycle before it. That can be its mean since it began, or in each of its last two periods. So an error that stays tripled is stopped within two periods, unless the trial is due sooner.

A trial is `saturated` if the swing didn't ease and the output worked as hard as before. A steady drift in the output doesn't count as work. The next trial cuts deeper, unless it rounds to the same gain, but after five saturated trials the swing isn't tried again.

### Void trials
A trial is **void** if the comparison wasn't fair. The gain is restored, the loop is tried again later, and the trial doesn't count toward the five.

- The reason is `target_moved` if the target moved unusually.
- It's `output_idle` if a suspect standstill lasted a period. A still output is **at rest** while the error is exactly 0. Once the output has moved in the trial, not counting the first sample, it's also at rest anywhere in the noise band, edge included. Any other sample with an unchanged output makes that standstill **suspect** until the output next moves, and the verdict waits for it.
- It's `missing_samples` if two samples were over three quarters of a period apart, or if the feed **slowed**. A feed has slowed if the measured periods averaged fewer than three samples each, and that's under three quarters of the rate in the five cycles before the trial. One that was always that slow, as in the example, is judged as usual.

### Naming the cause
| Cause | What showed it |
|-|-|
| `tuning` | A lower gain eased the swing, even if it was restored as `off_target`, or it changed the period. A keep doesn't explain a swing that's recognized after it. |
| `moving_target` | The target swings with the same period. If that explains the error, there's no trial. A straight ramp is never blamed. |
| `disturbance` | A lower gain didn't help, or the output isn't moving at all, apart from any steady drift. The source may be another loop. |
| `unclear` | The floor or the smallest step leaves too little room to find out, a lower gain made things much worse, or five trials of the swing ended `saturated`. |

## Gains that you can type
If a controller only takes a few decimals, give them in its loop's settings, as in `Settings { gain: 1.25, floor: 0.1, noise_band: 0.3, decimals: 2 }`. That loop is advised to try 0.62, and not 0.625. Decimals run from 0 to 6, and any other number is refused, as `bad_decimals`. If you leave them out, nothing is rounded, and only the floor stops a cut.

Each lower gain is worked out as usual and rounded down, but one within a millionth of a step of fitting counts as fitting. The result is exactly the number that you'd get by typing it. It's the gain to confirm, and once it's kept, later cuts start from it. The gain that you began with is never rounded.

Cuts stop at the smallest step, such as 0.1 for one decimal, since 0 would switch the controller off. A floor that doesn't fit stops them at the next gain up, such as 0.6 for a floor of 0.55. Wherever they stop acts as the floor. A loop there has no room for a trial, and a `saturated` trial there is the swing's last, with the cause `unclear`.

## Linking loops
A swing is passed on to the loops downstream, and may be larger there. If you say which loop feeds which, the watchdog tries the source and leaves the rest alone. Without its link, this program would try the dryer first.

```stet
import control/watchdog { Sample, Settings, Watchdog }
import math { tau }

fn main() {
  loops = [("boiler", 1.0), ("dryer", 3.0)]
  var dog = Watchdog.new()
  for (name, _) in loops { dog.watch(name, Settings { gain: 4.0, floor: 0.1, noise_band: 0.3 }) }
  dog.link("boiler", "dryer")

  for second in 0..460 {
    time = Moment.epoch() + 1s * second
    for (name, size) in loops {
      error = size * (tau * F64(second) / 60.0).sin_full_range()
      sample = Sample { time, target: 0.0, measurement: -error, output: 4.0 * error }
      for event in dog.observe(name, sample) { Console.print("{event}") }
    }
  }
}
```
```text
boiler: swinging every 60s
dryer: swinging every 60s
dryer: the cause looks like an outside disturbance
dryer: the swing seems to come from boiler
boiler: try lowering the gain from 4 to 2
```

A swinging loop **follows** each loop upstream that's swinging in its own group, even if those between are calm or in other groups. Its **sources** are the ones that follow none themselves. Its status gives its `sources`, and the loops that it's directly `fed_by`. A `follows` event names its sources within a period of any change.

A follower gets no advice and holds up no other loop, though a trial or advice that it already has goes on. Its cause is `disturbance`, even at its floor, unless its own signals or trials show one. It loses that cause if it swings on without a source.

You can link and unlink watched loops at any time, but a link that would close a circle is refused, as `circular_link`. `retune` keeps a loop's links. `unwatch` removes them, and doesn't join its neighbors.

## Limits
### A swing can be missed or misread
- A swing that leaves the noise band on one side only isn't seen, however large it is. Nor is one that's smaller than 1e-150.
- A clean sine with eight or more samples to a cycle is seen from about 1.1 times the band, and a very noisy one from about 1.7 times.
- With a coarse sensor, a small swing may be seen or missed by which way up it is.
- Noise can carry a swing out of the band. That can happen to a square wave within about 10% of the band's edge, with heavy noise or only a few samples to a cycle.
- A swing that crosses its target only briefly can get five times its real period. It then misses its group and its links.
- A glitch every five cycles can keep a swing from being tried.
- A timestamp that's far ahead is accepted, and ends any trial. The loop's true samples are then refused as `out_of_order` until you `retune` it.

### A loop can wait a long time for its trial
- Advice that you don't answer, or a `restore` that you don't confirm, holds up the loop's whole group.
- Void trials have no limit. One loop's repeated void or canceled trials can keep a loop in the next group from ever being tried.
- With noise bands of 0, the largest swing may not go first.
- A real second fault waits longer for its cure: 20 periods after one keep, 40 after two, and so on.
- Links are trusted, so a badly tuned follower isn't tried until its sources stop or it's unlinked. That's so even if a source is at its floor or was tried without help. A silent source counts until `expire` ends its swing.

### A gain can be kept that cured nothing
- If a disturbance, or a target's swing, happens to end during a trial or just before it, the lower gain gets the credit. So the first burst of a disturbance may cost one cut, and longer bursts up to about one more for each further 20 cycles.
- The lower gain also gets the credit if the feed freezes inside the noise band, or the loop goes to manual and stays inside it.

### A real cure can be lost
- A cure that leaves a large offset is lost, since it can't be told from an error that's stuck.
- One very wild reading can end a cure as `worse`, with no second trial. It has to triple the mean error since the trial began.
- A feed that slows once its loop is calm loses its cure, and so can a loop whose deadband is wider than its noise band.
- A gain that's still too high at the fifth cut, which is to a 32nd of the gain, needs retuning by hand.

### A cause or a reason can be wrong
- A sticking valve can be called `tuning`, and a fast one can be called `disturbance`.
- A target that dwarfs the error can be called `moving_target` at a nearby or shorter period too. So can one that curves steeply, if the error has an offset or noise.
- Only a straight drift is left out of the output's work, so an output that curves or steps in a trial can be called `saturated`.
- A tripled error is timed in the old swing's periods. So a swing with a new period, whose mean has only just tripled, may be stopped later than two periods, or judged as usual.

### A long train can be slow
- In a train of thousands of linked loops, reading every `status` just after a link changes is slow. It has taken 2.5 seconds for 4,000 loops, and 79 for 20,000.

## What's proved
The compiler proves the rules below for every input and every order of calls, for the calls that return. They share two conditions:
- They go by the periods and groups that the watchdog finds, and finding those is only tested.
- "Inside the band" allows for the rounding of floats, which is about 2e-16 of the target, the reading and the band added up, and a little more for a mean. It's only tested that this puts a reading on the edge inside, as 20.1 is with a target of 20 and a band of 0.1, and one that's a digit further outside. Those tests use up to 14 digits.

### Samples and the noise band
- A sample inside the band never starts a trial or brings advice to lower a gain.
- Advice is only given, and only waits for your confirmation, while each of the loop's last ten half cycles measured outside the band, on average or for over a quarter of its length without a break. Cutting the stream into half cycles, and measuring those, are only tested.

### When advice comes
- No loop stays ready for over ten of its present periods, counted up to its latest sample. A gap in its samples of over one and a half periods may start that count again. Deciding when a loop is ready is only tested.
- No loop is advised until two of its present periods have passed since its latest `swinging` event.
- No loop is advised to lower its gain until 20 of its present periods have passed since its latest `swinging` event, for each `keep` that it has had since it was watched or retuned.

### Links and followers
- No loop is advised to lower its gain while a loop upstream of it is swinging in its group.
- The links never form a circle, and name only watched loops.
- `link` refuses exactly an unknown loop, or a link that would close a circle, and `unlink` only an unknown loop. Each changes just the link that it names, and ends no trial or advice. Linking again, or unlinking loops that aren't linked, changes nothing.
- `retune` keeps every link, and `unwatch` removes just those of its loop. That the remaining calls, such as `observe`, leave the links alone is only tested.

### Decimals
- Every lower gain that's advised for a loop with decimals fits them, and is above 0. To fit is to be the float nearest to a whole number of steps. A gain of 9e15 steps or more is taken to fit, since floats that large have no finer digits.
- A loop has the decimals that it was watched with, and only `retune` changes them. Both calls refuse any outside 0 to 6.

### Keeping a gain
- A `keep` only names a gain that was advised and that you confirmed. Its trial has counted each sample since then once, left out three periods and measured at least five.
- The measured swing is smaller than the old one by more than `easing`, both over the measured periods and in the last of them. Over those periods, it also beats by that much what the old swing's trend would have left. The old swing is the median of the five cycles before your confirmation. Working out a size, a trend, a mean error or a length of time is only tested.
- The mean error over the measured periods shrank by more than `easing`, or is inside the noise band and no larger than before.
- A gain is never kept during a suspect standstill, whichever of its samples made it suspect.
- A gain is never kept on a feed that slowed. Working out the two rates is only tested.

### Restoring a gain
- Every `restore` names exactly the gain from before the trial. That gain only changes with a `keep` event or a `retune`.
- A trial whose swing shrank by enough is never judged `no_better`, `period_shifted` or `saturated`, and one whose mean error was small enough is never judged `off_target`. Passing that reason on to you is only tested.
- No trial ends without a `keep` or a `restore`, unless you retune the loop.
- A running trial gets a `keep` or a `restore` as soon as it has measured five periods and isn't in a suspect standstill. It also gets one if a sample comes after a gap of over three quarters of a period.
- `observe` only voids a trial for a still output during a suspect standstill. So it never does if the output moved after the trial's first sample, and the error has been inside the band throughout the standstill. Timing a standstill is only tested.
- `cancel` returns a `restore` for any trial that's advised or running. `expire` does for each such loop that has been silent for over three quarters of a period, and for no other.

### Groups, floors and refusals
- Two loops in the same group are never under trial together. A trial lasts from the advice until the gain is kept, its restoring is confirmed, or you retune the loop. After that, the loop no longer holds its group's turn.
- No gain that's recommended is below the loop's floor, and only `retune` changes a floor.
- A refused call changes nothing. `observe` refuses only an unknown loop, a value out of range, or a sample out of order. `watch` and `retune` refuse only a wrong name or invalid settings, and `confirm` never refuses the gain that's being asked for. Confirming a lower gain again doesn't disturb its trial.

## What's only tested
Tests show these for the inputs that they try, and nothing proves them:
- Swings are recognized and grouped by period, and noise seldom carries one out of the band.
- Loops are tried in the right order, and rest between trials. One that's following, or waiting after a keep, holds up no other.
- A loop that should be tried is advised, and a gain that helps is kept.
- A trial is void if its target moves, or a suspect standstill lasts a period.
- A tripled error is stopped within two periods, and one wild reading isn't taken for two periods of that.
- A swing gets at most five saturated trials, and the right cause is named.
- A steady drift in the output isn't taken for work, nor a straight ramp in the target for a swing.
- Rounding picks the right step, trials end at the smallest one, and nothing is rounded for a loop without decimals.
- A status gives the right `sources` and `fed_by`, a `follows` event comes in time, and a loop is tried once it no longer follows.
- No call panics. Indexes and counts are checked at run time.

The tests use made-up signals, a simulated PI loop, long random runs, drawn crowds of loops that come and go, links that change at random, and 20,000 loops at once. They use no recordings from a real plant.

## Working on it
Run `stet prove --thorough` to prove the claims, and `stet test --thorough --scripts` to run the tests. The public calls are in watchdog.stet, and the code behind them is in src/. [NOTES.md](NOTES.md) has the rules that must always hold and some finer ones, and [tests/README.md](tests/README.md) says where a new test goes.
