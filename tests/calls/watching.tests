// Watching and unwatching loops, refusing bad input, and reporting swings and groups.

import watchdog { Refusal, Sample, Settings, Watchdog }
import ../../src/signals { sine, stream, with_error }
import ../helpers/bench { Bench, Wave }
import ../helpers/rig { Rig }

const settings = Settings { gain: 1.0, floor: 1.0, noise_band: 0.1 }

test "a swing is reported once when it starts, and once when it stops" {
  var dog = Watchdog.new(), said = List<Text>()
  dog.watch("flow", settings)
  for sample in stream(900, t => if t < 400.0 { sine(t, 60.0) } else { 0.0 }) {
    for event in dog.observe("flow", sample) { said.push("{event}") }
  }

  expect said == [
    "flow: swinging every 60s",
    "flow: the cause is unclear",
    "flow: no longer swinging regularly",
  ]
  expect dog.status("flow") is some(status) and status.period is none
}

test "a name has to be watched, and only once" {
  var dog = Watchdog.new()
  expect dog.observe("flow", with_error(0, 0.0)) fails :unknown_loop
  dog.watch("flow", settings)
  expect dog.watch("flow", settings) fails :already_watched
  dog.unwatch("flow")
  expect dog.unwatch("flow") fails :unknown_loop
  expect dog.status("flow") is none
}

test "a noise band has to be a size" {
  var dog = Watchdog.new()
  noise_band = each(-0.1, F64.nan(), F64.infinity())
  expect dog.watch("flow", Settings { ..settings, noise_band }) fails :bad_noise_band
}

test "settings that are bad in several ways are refused for the band, the decimals, then the gain" {
  (noise_band, decimals, refusal) = each(
    (-1.0, 7, Refusal.bad_noise_band),
    (0.3, 7, Refusal.bad_decimals),
    (0.3, 2, Refusal.bad_gain),
  )
  bad = Settings { gain: 1.0, floor: 2.0, noise_band, decimals }
  var rig = Rig.solo(), refusals = List<Refusal>()
  rig.dog.watch("y", bad) catch e { refusals.push(e) }
  rig.dog.retune("x", bad) catch e { refusals.push(e) }
  expect refusals == [refusal, refusal]
  expect rig.dog.status("y") is none and rig.status("x").gain == 4.0
}

test "a bad sample is refused, and the stream can go on" {
  var dog = Watchdog.new()
  dog.watch("flow", settings)
  _ = dog.observe("flow", with_error(5, 0.0))
  expect dog.observe("flow", with_error(each(4, 5), 0.0)) fails :out_of_order

  good = with_error(6, 0.0)
  bad = each(F64.nan(), F64.infinity(), -1e101)
  expect dog.observe("flow", Sample { ..good, target: bad }) fails :bad_sample
  expect dog.observe("flow", Sample { ..good, measurement: bad }) fails :bad_sample
  expect dog.observe("flow", Sample { ..good, output: bad }) fails :bad_sample
  expect dog.observe("flow", good).is_empty()
}

test "loops are grouped by period, for as long as they swing" {
  var dog = Watchdog.new()
  loops = [("level", 90.0), ("flow", 30.0), ("heat", 93.0), ("valve", 30.0)]
  for (name, _) in loops { dog.watch(name, settings) }
  for second in 0..900 {
    for (name, period) in loops {
      error = if name == "valve" and second > 600 { 0.0 } else { sine(F64(second), period) }
      _ = dog.observe(name, with_error(second, error))
    }

    if second == 600 {
      expect dog.groups().map(group => group.members) == [["flow", "valve"], ["heat", "level"]]
    }
  }

  expect dog.groups().map(group => group.members) == [["flow"], ["heat", "level"]]
  dog.unwatch("flow")
  expect dog.groups() is [only] and 90s <= only.period <= 93s
}

test "groups are listed by period, and not by age" {
  var bench = Bench.of([("slow", Wave {}), ("fast", Wave { period: 20.0, size: 0.0 })])
  for _ in 0..400 { _ = bench.step() }
  bench.waves["fast"].size = 1.0
  for _ in 0..400 { _ = bench.step() }
  expect bench.dog.groups().map(group => group.members) == [["fast"], ["slow"]]
}

test "a group is gone once its last loop is retuned or unwatched" {
  var bench = Bench.of([("flow", Wave { gain: 0.75 })])
  for _ in 0..400 { _ = bench.step() }
  expect bench.status("flow").group == 1
  if each(true, false) {
    bench.dog.retune("flow", settings)
  } else {
    bench.dog.unwatch("flow")
    bench.dog.watch("flow", settings)
  }

  for _ in 0..400 { _ = bench.step() }
  expect bench.status("flow").group == 2
}
