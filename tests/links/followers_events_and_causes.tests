// What a follower's events and cause say. The loops are recognized at about 334 s.

import watchdog { Sample, Settings }
import ../../src/signals { at, sine }
import ../helpers/rig { Rig, swing_if, usual_settings }
import ../helpers/train { Train }

const at_floor = Settings { ..usual_settings, floor: 4.0 }

// Each event that names sources, with its second.
fn named(rig: Rig) -> List<Text> {
  rig.log.filter_map(((second, event)) => {
    if event is :follows(_, _) { some("{second} {event}") } else { none }
  })
}

test "each follower names its source once, and its cause is a disturbance" {
  var train = Train.of(["ab", "bc"])
  train.swing_until(394)
  expect train.rig.status("b").cause == :disturbance and train.rig.status("c").cause == :disturbance
  train.swing_until(24 * 3600)
  expect named(train.rig)
    == ["363 b: the swing seems to come from a", "363 c: the swing seems to come from a"]
  for name in ["a", "b", "c"] { expect train.rig.causes(name) == [:disturbance] }
}

test "followers that start and stop with their source name it alone, and keep their cause" {
  var rig = Rig.of(["a", "b", "c"])
  rig.dog.link("a", "b")
  rig.dog.link("b", "c")
  lag = each(-10, 0, 10)
  for second in 0..1000 {
    for i, name in ["a", "b", "c"] {
      age = second - 20 - i * lag
      rig.feed(name, second, swing_if(0 <= age < 450, age))
    }
  }

  expect named(rig).size == 2 and named(rig).all(text => text.ends_with("from a"))
  expect rig.status("b").cause == :disturbance and rig.status("c").cause == :disturbance
}

test "each change of sources is told within a period, if there are any" {
  var train = Train.of(["ac", "bc"])
  train.swing_until(1000)
  train.rig.dog.link("a", "b")
  train.swing_until(1100)
  train.rig.dog.link("a", "c")
  train.rig.dog.unlink("a", "b")
  train.swing_until(1200)
  expect named(train.rig) == [
    "363 c: the swing seems to come from a, b",
    "1030 b: the swing seems to come from a",
    "1030 c: the swing seems to come from a",
    "1130 c: the swing seems to come from a, b",
  ]
}

test "sources are named in time while the follower's error pauses inside its band" {
  var train = Train.of([], ["a", "c"])
  train.swing_until(365)
  train.rig.dog.link("a", "c")
  train.run_until(425, (_, name) => name == "c")
  expect named(train.rig) == ["395 c: the swing seems to come from a"]
}

test "sources are named within a period, however few samples that has" {
  var rig = Rig.of(["a", "c"])
  (period, linked) = (each(2.0, 2.9, 3.3, 4.0), each(100..104))
  for second in 0..120 {
    for name in ["a", "c"] {
      rig.feed(name, second, sine(F64(second) + 0.3, period) * 50.0)
    }

    if second == linked { rig.dog.link("a", "c") }
  }

  expect rig.times(event => event is :follows(_, _)) is [told] and F64(told - linked) <= period
}

test "a follower that stops and swings again names its source again" {
  var train = Train.of(["ac"], ["a", "c"])
  train.swing_until(1000)
  train.run_until(2000, (_, name) => name == "c")
  train.swing_until(3000)
  expect named(train.rig).size == 2 and train.rig.causes("c") == [:disturbance, :disturbance]
}

test "a borrowed cause goes within a period if the swing goes on" {
  var train = Train.of(["ac"], ["a", "c"])
  train.run_until(544, (rig, name) => rig.status(name).gain <= 3.0)
  expect train.rig.status("c").cause == :disturbance
  train.run_until(605, (rig, name) => rig.status(name).gain <= 3.0)
  expect train.rig.status("c").cause is none
}

test "a floor that leaves no room makes a source unclear, but not a follower" {
  var train = Train.of(["ac"], ["a", "c"])
  for name in ["a", "c"] { train.rig.dog.retune(name, at_floor) }
  train.run_until(100, (_, name) => name == "c")
  train.swing_until(3600)
  expect train.rig.causes("a") == [:unclear] and train.rig.causes("c") == [:disturbance]

  train.rig.dog.unlink("a", "c")
  train.swing_until(3660)
  expect train.rig.causes("c") == [:disturbance, :unclear]
}

test "a follower under trial borrows the cause, and keeps it if the trial is void" {
  var train = Train.of([], ["a", "c"])
  train.swing_until(500)
  train.rig.dog.link("a", "c")
  train.swing_until(560)
  expect train.rig.status("c").is_under_trial and train.rig.status("c").cause == :disturbance

  train.second += 50
  train.swing_until(620)
  expect train.rig.advice()[1].1 == :restore("c", 4.0, :missing_samples)
  expect train.rig.status("c").cause == :disturbance
}

test "a cause that a follower's own trial has shown stands" {
  var train = Train.of([], ["a", "c"])
  train.swing_until(454)
  train.rig.dog.link("a", "c")
  for second in 455..1500 {
    for name in ["a", "c"] { train.rig.feed(name, second, swing_if(true, second)) }
  }

  expect train.sources() == ["", "a"] and train.rig.causes("c") == [:disturbance, :tuning]
}

test "a cause that a follower's own signals show stands" {
  var rig = Rig.of(["a", "c"])
  rig.dog.link("a", "c")
  for second in 0..420 {
    error = swing_if(true, second)
    rig.feed("a", second, error)
    rig.send("c", Sample { time: at(second), target: error, measurement: 0.0, output: error })
  }

  expect named(rig).size == 1 and rig.causes("c") == [:moving_target]
}

test "an `unclear` from a follower's own trial stands" {
  var rig = Rig.of(["a", "b"])
  rig.dog.retune("a", at_floor)
  for second in 0..=3600 {
    size = if rig.status("b").gain < 4.0 { 10.0 } else { 1.0 }
    rig.feed("a", second, swing_if(true, second))
    rig.feed("b", second, size * swing_if(true, second))
    if second == 1000 { rig.dog.link("a", "b") }
  }

  expect rig.news() == [
    (334, :diagnosed("a", :unclear)),
    (454, :lower("b", 4.0, 2.0)),
    (468, :restore("b", 4.0, :worse)),
    (468, :diagnosed("b", :unclear)),
    (1030, :follows("b", ["a"])),
  ]
  expect rig.status("b").cause == :unclear
}
