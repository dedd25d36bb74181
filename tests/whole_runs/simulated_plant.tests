// The watchdog on a simulated process, which goes unstable at a gain of about 6.

import watchdog { Cause, Event, Options, Sample, Settings, Status }
import ../../demo/plant { Plant, wave }
import ../helpers/filters { untimed }
import ../helpers/rig { run_solo, usual_settings }

fn settings(gain: F64) -> Settings { Settings { ..usual_settings, gain, floor: 0.2 } }

// Follows all advice for four hours, and returns the final gain and the causes that were reported.
fn run(gain: F64, step: fn(edit Plant, Int) -> Sample) -> (F64, List<Cause>) {
  var plant = Plant.new(gain, lag: 40.0, dead_time: 10, seed: 1)
  rig = run_solo(4 * 3600, now => {
    plant.gain = now.gain
    step(edit plant, now.second)
  }, settings(gain))

  (rig.status("x").gain, rig.causes("x"))
}

test "a well-tuned loop is left alone" {
  gain = each(1.0, 2.0, 4.0)
  expect run(gain, (edit plant, second) => plant.step(second)) == (gain, [])
}

test "an unstable loop is calmed, however far it was over the edge" {
  (from, to) = each((6.0, 3.0), (7.0, 3.5), (10.0, 5.0), (13.0, 3.25), (60.0, 3.75))
  expect run(from, (edit plant, second) => plant.step(second)) == (to, [:tuning])
}

test "a loop that a lower gain calms, but leaves further off target, swings from its tuning" {
  expect run(8.0, (edit plant, second) => {
    plant.integral = 15.0  // With no integral action, half the gain leaves twice the offset.
    plant.step(second)
  }) == (8.0, [:tuning, :tuning])  // The cause is reported again when the swing comes back.
}

test "a minute of extra load during its trial doesn't leave a loop swinging for good" {
  expect run(6.0, (edit plant, second) => {
    plant.step(second, load: if 510 <= second < 570 { 30.0 } else { 0.0 })
  }) == (3.0, [:tuning])
}

test "an unstable loop is calmed, whenever in its trial the load changes, and for however long" {
  // The trial runs from 309 s to 643 s.
  (from, length, load) = (310 + 30 * each(0..12), each(20, 60, 100_000), each(-15.0, 30.0))
  (gain, causes) = run(6.0, (edit plant, second) => {
    plant.step(second, load: if from <= second < from + length { load } else { 0.0 })
  })

  expect gain <= 3.0 and causes == [:tuning]
}

test "a disturbed loop ends with the gain that it had" {
  (gain, period) = (each(1.1, 2.3), each(20.0, 42.0, 100.0, 500.0))
  expect run(gain, (edit plant, second) => plant.step(second, load: 15.0 * wave(second, period)))
    == (gain, [:disturbance])
}

test "a disturbance that pauses in a trial, and is back before the verdict, earns no keep" {
  // The trial runs from about 750 s to 1550 s.
  (gain, causes) = run(2.3, (edit plant, second) => {
    plant.step(second, load: if 950 <= second < 1400 { 0.0 } else { 15.0 * wave(second, 100.0) })
  })

  expect (gain, causes) == (2.3, [:disturbance])
}

test "a loop that chases its target keeps its gain" {
  (gain, period) = (each(1.1, 2.3), each(20.0, 42.0, 100.0, 500.0))
  expect run(gain, (edit plant, second) => plant.step(second, 50.0 + 6.0 * wave(second, period)))
    == (gain, [:moving_target])
}

test "a target that jumps back and forth is a moving target too" {
  expect run(
    1.5,
    (edit plant, second) => plant.step(second, if second % 600 < 300 { 40.0 } else { 60.0 }),
  ) == (1.5, [:moving_target])
}

test "a target that a lively loop amplifies isn't mistaken for a disturbance" {
  expect run(4.0, (edit plant, second) => plant.step(second, 50.0 + 6.0 * wave(second, 60.0)))
    == (4.0, [:moving_target])
}

// Puts a loop in manual, with this output, `delay` seconds into its trial. Returns what came of it.
fn go_to_manual(delay: Int, output: F64) -> List<Event> {
  var plant = Plant.new(7.0, lag: 40.0, dead_time: 10, seed: 1), is_manual = false
  rig = run_solo(1200, now => {
    if now.lowered_for == delay {
      is_manual = true
      plant.integral = output
    }

    plant.gain = if is_manual { 0.0 } else { now.gain }
    plant.step(now.second)
  }, settings(7.0))

  untimed(rig.news()).filter(event => event is not :lower(_, _, _))
}

test "a loop that's put in manual during its trial gets its gain back if it leaves the band" {
  (delay, output) = each((1, 50.0), (30, 50.0), (100, 50.0), (150, 55.0), (250, 55.0))
  expect go_to_manual(delay, output) == [:restore("x", 7.0, :output_idle)]
}

test "a loop in manual that stays inside the band can't be told from one at rest" {
  expect go_to_manual(each(150, 250, 325), 50.0) == [:keep("x", 3.5), :diagnosed("x", :tuning)]
}

fn run_tank(seconds: Int, noise_band: F64, options: Options = Options {}) -> Status {
  var level = 1.0
  tank = Settings { gain: 2.0, floor: 0.25, noise_band }
  rig = run_solo(seconds - 1, now => {
    sample = now.sample(0.0 - level)
    level += sample.output
    sample
  }, tank, options)

  rig.status("x")
}

test "README's tank, which settles in one step at half the gain, keeps that gain" {
  status = run_tank(60, noise_band: 0.05)
  expect status.kept_gain == 1.0 and status.cause == :tuning
}

test "a cured tank with no noise band keeps its cause while its ringing fades to nothing" {
  status = run_tank(1200, noise_band: 0.0, options: Options { gain_ratio: 0.75 })
  expect status.kept_gain == 1.5 and status.cause == :tuning
}
