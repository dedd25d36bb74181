import ./detector { Detector }
import ./signals { at, intervals, sine, stream, tally_of, with_error }
import ./tally { Sample }

const start = 600

// Ten cycles of `before`, and then a trial at half the gain. Returns the verdict, and how many
// seconds it took.
fn judge(before: fn(F64) -> F64, during: fn(Int) -> Sample?) -> (Verdict, Int) {
  var detector = Detector.new(0.01)
  history = stream(start, before)
  for interval in intervals(history) { _ = detector.follow(interval) }
  var trial = Trial.new(detector.swing else panic("it should be swinging"), 0.5, 0.01)

  var from = history[start]
  for second in start + 1..start + 1000 {
    interval = Interval { from, to: during(second) else continue }
    from = interval.to
    if trial.follow(interval, detector.follow(interval), Options {}) is some(verdict) {
      return (verdict, second - start)
    }
  }

  panic("the trial never ended")
}

fn steady(time: F64) -> F64 { sine(time, 60.0) }

fn scaled(second: Int, size: F64) -> Sample { with_error(second, size * steady(F64(second)), 0.5) }

test "a trial takes eight periods, and is kept if the swing shrinks by over a quarter" {
  expect judge(steady, t => scaled(t, 0.74)) == (:keep, 480)
}

test "a swing that winds down to perfect stillness has eased" {
  expect judge(steady, t => scaled(t, max(0.0, F64(750 - t) / 150.0))).0 == :keep
}

test "a swing that ends at once, or within a period, has eased" {
  expect judge(steady, t => scaled(t, 0.0)).0 == :keep
  expect judge(steady, t => if t < 610 { scaled(t, 1.0) } else { with_error(t, 0.005) }).0 == :keep
}

test "a swing that shrinks too little, or grows, is no better" {
  size = each(0.76, 1.0, 2.0)
  expect judge(steady, t => scaled(t, size)) == (:restore(:no_better), 480)
}

test "a swing that dips, and then grows past its old size, hasn't eased" {
  expect judge(steady, t => scaled(t, 1.8 * 2.0.pow(F64(t - start - 480) / 60.0)))
    == (:restore(:uneven), 480)
}

test "a swing that was dying out anyway earns no credit" {
  expect judge(t => (-t / 1000.0).exp() * steady(t), t => scaled(t, (-F64(t) / 1000.0).exp())).0
    == :restore(:no_better)
}

test "a fading swing has to shrink by a quarter more than its trend" {
  (size, verdict) = each((0.72, Verdict.keep), (0.79, Verdict.restore(:no_better)))
  expect judge(
    t => (-t / 1000.0).exp() * steady(t),
    t => scaled(t, size * (-F64(t) / 1000.0).exp()),
  ).0 == verdict
}

test "the mean error has to shrink by over a quarter" {
  // It was 2 / pi, or 0.637.
  offset = each(0.47, 0.48, 0.63, 0.64)
  expect judge(steady, t => with_error(t, offset + 0.1 * steady(F64(t)), 0.5)).0
    == if offset == 0.47 { Verdict.keep } else { :restore(:off_target) }
}

test "the mean error may not grow at all, even inside the band" {
  (offset, verdict) = each((0.63, Verdict.keep), (0.64, Verdict.restore(:off_target)))
  expect judge(
    t => 0.014 * steady(t),
    t => with_error(t, 0.014 * (offset + 0.1 * steady(F64(t))), 0.5),
  ).0 == verdict
}

test "one upset before the trial doesn't make the usual swing look eased" {
  expect judge(t => steady(t) * (if t > 500.0 { 9.0 } else { 1.0 }), t => scaled(t, 1.0)).0
    == :restore(:no_better)
}

test "trading the swing for a large offset is no better" {
  expect judge(steady, t => with_error(t, 0.9 + 0.1 * steady(F64(t)), 0.5)).0
    == :restore(:off_target)
}

test "losing an offset while the swing goes on is no better" {
  expect judge(t => 0.9 + steady(t), t => scaled(t, 1.0)).0 == :restore(:no_better)
}

test "a trial that makes things much worse ends within a period" {
  (verdict, seconds) = judge(steady, t => scaled(t, 10.0))
  expect verdict == :restore(:worse) and seconds < 60
}

test "a trial is cut short if the error triples, but not for one wild sample" {
  expect judge(steady, t => scaled(t, 3.1)).0 == :restore(:worse)
  expect judge(steady, t => scaled(t, 2.8)) == (:restore(:no_better), 480)
  expect judge(steady, t => if t == 602 { with_error(t, 20.0) } else { scaled(t, 0.5) }).0 == :keep
}

test "a failure says whether the period moved, or the output was at its limits" {
  expect judge(steady, t => with_error(t, sine(F64(t), 85.0), 0.5)).0 == :restore(:period_shifted)
  expect judge(steady, t => with_error(t, steady(F64(t)), 1.0)).0 == :restore(:saturated)
}

test "calm doesn't count if the controller was switched to manual" {
  expect judge(steady, t => Sample { ..scaled(t, 0.1), output: 40.0 }).0 == :restore(:output_idle)
}

// The swing has all but gone, and the output is held from `from` to `to` seconds into the trial.
// The usual offset puts the error just outside the band.
fn held(second: Int, from: Int, to: Int, offset: F64 = 0.02) -> Sample {
  sample = with_error(second, offset + 0.005 * steady(F64(second)), 0.5)
  if from <= second - start <= to { Sample { ..sample, output: 40.0 } } else { sample }
}

test "a trial is void a period after its output stops, even in its last second" {
  from = each(1, 30, 179, 181, 400, 479)
  expect judge(steady, t => held(t, from, 1000)) == (:restore(:output_idle), from + 60)
}

test "an output may stop for good inside the band, unless that's in the trial's first sample" {
  from = each(30, 179, 181, 400, 479)
  expect judge(steady, t => held(t, from, 1000, offset: 0.0)) == (:keep, 480)
  expect judge(steady, t => held(t, 1, 1000, offset: 0.0)) == (:restore(:output_idle), 61)
}

test "an output may pause for less than a period" {
  expect judge(steady, t => held(t, 30, 89)) == (:keep, 480)
  expect judge(steady, t => held(t, 30, 90)) == (:restore(:output_idle), 90)
  expect judge(steady, t => held(t, 470, 500)) == (:keep, 501)
}

test "a still output is idle if the error moved and then halted, but only outside the band" {
  (offset, outcome) = each((0.02, (Verdict.restore(:output_idle), 90)), (0.0, (Verdict.keep, 480)))
  expect judge(steady, t => Sample { ..held(min(t, 640), 30, 1000, offset), time: at(t) })
    == outcome
}

test "a still output is idle if only the change of gain ever moved it" {
  expect judge(steady, t => with_error(t, 0.005)).0 == :restore(:output_idle)
}

test "an output isn't idle because the error's last moves are lost to rounding" {
  expect judge(steady, t => {
    error = 0.9.powi(t - start)
    Sample { ..with_error(t, error), output: 40.0 + 0.5 * error }
  }) == (:keep, 480)
}

test "calm doesn't count if the feed froze" {
  expect judge(steady, t => Sample { ..scaled(min(t, 722), 1.0), time: at(t) }).0
    == :restore(:output_idle)
}

test "calm doesn't count if the target was moved" {
  expect judge(steady, t => {
    level = if t < 800 { 0.0 } else { 5.0 }
    Sample { ..scaled(t, 0.1), target: level, measurement: level }
  }).0 == :restore(:target_moved)
}

test "a target may move a little, or go on moving as it did before" {
  (usual, during, has_moved) =
    each((0.0, 0.4, false), (0.0, 0.6, true), (1.0, 2.4, false), (1.0, 2.6, true))
  var detector = Detector.new(0.01)
  for interval in intervals(stream(start, steady)) { _ = detector.follow(interval) }
  swing = detector.swing else panic("it should be swinging")
  var trial = Trial.new(Swing { ..swing, target_swing: usual * swing.size }, 0.5, 0.01)
  samples = List.filled_by(481, t => {
    target = during * steady(F64(t))
    Sample { time: at(t), target, measurement: target, output: target }
  })

  var verdict: Verdict? = none
  for interval in intervals(samples) { verdict = trial.follow(interval, none, Options {}) }
  expect verdict == if has_moved { Verdict.restore(:target_moved) } else { Verdict.keep }
}

test "calm doesn't count if the samples could have missed the swing" {
  expect judge(steady, t => if t % 60 == 0 { scaled(t, 1.0) } else { none })
    == (:restore(:missing_samples), 60)
}

test "a slowed feed doesn't hide a trial's early end, or another reason that it's void" {
  reason = each(Reason.worse, Reason.target_moved, Reason.output_idle)
  expect judge(steady, t => {
    if t % 30 != 15 { return none }
    match reason {
      :worse => scaled(t, 10.0)
      :target_moved => Sample { ..scaled(t, 0.1), target: F64(t), measurement: F64(t) }
      else => Sample { ..scaled(t, 0.1), output: 40.0 }
    }
  }).0 == :restore(reason)
}

test "only the measured periods count toward a feed's rate" {
  expect judge(steady, t => if t >= 780 or t % 30 == 0 { scaled(t, 0.5) } else { none }).0 == :keep
  expect judge(steady, t => if t <= 780 or t % 30 == 0 { scaled(t, 0.5) } else { none }).0
    == :restore(:missing_samples)
}
