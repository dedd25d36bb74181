// Errors that grow during a trial.

import math { pi }
import watchdog { Event, Sample }
import ../../src/signals { sine, tally_of, with_error }
import ../helpers/filters { untimed }
import ../helpers/rig { Now, Rig, run_solo, swing_if }

// The error is the sine, times `size` while the gain is lowered.
fn scaled_by(size: fn(Now) -> F64) -> List<(Int, Event)> {
  rig = run_solo(1000, now => {
    now.sample(now.sine() * (if now.gain == 4.0 { 1.0 } else { size(now) }))
  })

  rig.news()
}

test "an error that grows by a quarter in each period is stopped, and the cause is unclear" {
  news = scaled_by(now => 1.25.pow(F64(now.lowered_for) / 60.0))
  expect untimed(news)
    == [:lower("x", 4.0, 2.0), :restore("x", 4.0, :worse), :diagnosed("x", :unclear)]
  expect news[0].0 == 454 and 750 <= news[1].0 <= 870
}

test "an error that triples two periods into its trial is stopped within two more" {
  (second, ending) = scaled_by(now => if now.second >= 574 { 3.5 } else { 1.0 })[1]
  expect ending == :restore("x", 4.0, :worse) and second <= 694
}

test "an error that doesn't quite triple is judged as usual" {
  expect scaled_by(now => if now.second >= 574 { 2.9 } else { 1.0 })[1]
    == (934, :restore("x", 4.0, :no_better))
}

test "one wild reading only costs a cure a second trial" {
  rig = run_solo(3600, now => {
    now.sample(if now.second == 800 { 300.0 } else if now.gain == 4.0 { now.sine() } else { 0.0 })
  })

  expect rig.news().map(((second, event)) => "{second} {event}") == [
    "454 x: try lowering the gain from 4 to 2",
    "934 x: restore the gain to 4, since the swing came and went",
    "1534 x: try lowering the gain from 4 to 2",
    "2014 x: the swing eased, so keep the gain at 2",
    "2014 x: the cause looks like tuning",
  ]
}

type Shape = sine | square | offset | lopsided | pulses

// Each shape repeats every period, with a mean size of 1.
fn Shape.at(self, second: Int) -> F64 {
  match self {
    :sine => sine(F64(second), 60.0) * pi / 2.0
    :square => if second % 60 < 30 { 1.0 } else { -1.0 }
    :offset => -1.0
    :lopsided => 1.0 + sine(F64(second), 60.0)
    :pulses => if second % 60 < 6 { 10.0 } else { 0.0 }
  }
}

// How the trial of a sine ends, and after how many seconds. `during` gives the trial's error, in
// units of the sine's mean error. The output never stands still.
fn ending(during: fn(Now) -> F64, gap: Int = 1) -> (Int, Event) {
  rig = run_solo(1100, now => {
    error = if now.gain == 4.0 { Shape.sine.at(now.second + 8) } else { during(now) }
    now.sample(error, extra: 0.001 * F64(now.second / gap % 2))
  }, gap: gap)

  news = rig.news()
  (news[1].0 - news[0].0, news[1].1)
}

type Onset = Int where 1 <= it <= 360

test "an error of any shape is stopped within two periods of tripling" (
  shape: Shape,
  onset: Onset,
) {
  (calm, size) = (each(0.0, 1.0), each(3.07, 3.5, 20.0))
  (seconds, event) =
    ending(now => shape.at(now.second) * (if now.lowered_for < onset { calm } else { size }))
  expect event == :restore("x", 4.0, :worse) and seconds <= onset + 120
}

test "so is a swing whose period has changed" (onset: Onset) {
  (period, size) =
    each((20.0, 3.6), (45.0, 3.6), (70.0, 3.6), (85.0, 3.6), (120.0, 3.6), (180.0, 5.0))
  (seconds, event) = ending(now => {
    if now.lowered_for < onset { 0.0 } else { size * sine(F64(now.second), period) * pi / 2.0 }
  })

  expect event == :restore("x", 4.0, :worse) and seconds <= onset + 120
}

test "so is one with few samples to a period" {
  (gap, onset) = (each(5, 15, 20, 30), each(60, 120, 180, 300, 360))
  (seconds, event) = ending(
    now => Shape.sine.at(now.second + 8) * (if now.lowered_for < onset { 0.1 } else { 3.02 }),
    gap,
  )

  expect event == :restore("x", 4.0, :worse) and seconds <= onset + 120
}

test "a trial that's due within a period of the tripling is judged as usual" {
  onset = each(425, 450, 479)
  (seconds, event) = ending(now => if now.lowered_for < onset { 0.0 } else { 10.0 })
  expect (seconds, event) == (480, :restore("x", 4.0, :uneven))
}

// An upset comes on top of a swing that builds up to this size, and so has no tripled period. That
// may only stop the trial by tripling the mean error since it began.
fn expect_no_false_alarm(size: F64, from: Int, seconds: Int, area: F64, gap: Int = 1) {
  var samples = List<Sample>()
  (_, event) = ending(now => {
    usual = size * min(1.0, F64(now.lowered_for) / 150.0) * Shape.sine.at(now.second + 8)
    error = if from <= now.lowered_for < from + seconds { area / F64(seconds) } else { usual }
    if samples.is_empty() { samples.push(steady(now.second - gap)) }
    samples.push(now.sample(error))
    error
  }, gap)

  before = tally_of(List.filled_by(60 / gap + 1, i => steady(i * gap))).mean_error()
  expect (event == :restore("x", 4.0, :worse)) == (tally_of(samples).mean_error() > 3.0 * before)
}

fn steady(second: Int) -> Sample { with_error(second, Shape.sine.at(second + 8)) }

type Midway = Int where 150 <= it <= 450

test "one wild reading is no runaway, even on top of an error that has nearly tripled" (
  at: Midway,
) {
  (size, area, gap) = (each(0.0, 2.95), each(150.0, 700.0), each(1, 5, 15, 20, 30))
  expect_no_false_alarm(size, from: at, seconds: gap, area: area, gap: gap)
}

test "nor is a brief upset" (at: Midway) {
  expect_no_false_alarm(size: each(0.0, 1.0), from: at, seconds: each(2, 10, 25), area: 600.0)
}

test "nor is a wild reading next to a gap in the samples" {
  (gap, is_after) = (each(20, 35, 45), each(false, true))
  (from, to) = if is_after { (820 - gap, 820) } else { (820, 820 + gap) }
  var rig = Rig.solo()
  for second in 0..1000 {
    if from < second < to { continue }
    rig.feed(
      "x",
      second,
      if second == 820 { 1200.0 / F64(gap) } else { swing_if(second < 455, second) },
    )
  }

  expect rig.news()[1] == (934, :restore("x", 4.0, :uneven))
}
