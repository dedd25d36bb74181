// Trials that end with the error standing away from its target.

import math { pi }
import watchdog { Event, Options, Sample, Settings }
import ../../src/signals { at }
import ../helpers/rig { Now, run_solo }

test "a sticking valve, whose swing only slows at a lower gain, ends with the gain that it had" {
  var valve = 48.5, integral = 50.0, final_gain = 0.0
  rig = run_solo(
    24 * 3600,
    now => {
      action = now.gain * (50.0 - valve)
      integral += action / 5.0
      output = integral + action
      sample = Sample { time: at(now.second), target: 50.0, measurement: valve, output }
      if (output - valve).abs() >= 3.0 { valve = output }
      final_gain = now.gain
      sample
    },
    Settings { gain: 0.2, floor: 0.01, noise_band: 0.3 },
  )

  news = rig.news()
  expect news.filter(((_, event)) => event is :keep(_, _)) == []
  expect news.any(((_, event)) => event is :restore(_, _, :off_target)) and final_gain == 0.2
}

// The output never stands still.
fn restless(now: Now, error: F64) -> Sample {
  now.sample(error, extra: 0.001 * F64(now.second % 2))
}

fn standing_at(offset: F64) -> List<(Int, Event)> {
  run_solo(7200, now => restless(now, if now.gain == 4.0 { now.sine() } else { offset })).news()
}

test "a cure that leaves a small offset is kept" {
  expect standing_at(0.4)
    == [(454, :lower("x", 4.0, 2.0)), (934, :keep("x", 2.0)), (934, :diagnosed("x", :tuning))]
}

test "a cure that leaves a large offset is tried twice, and lost" {
  expect standing_at(0.55).first_items(5) == [
    (454, :lower("x", 4.0, 2.0)),
    (934, :restore("x", 4.0, :off_target)),
    (1774, :lower("x", 4.0, 2.0)),
    (2254, :restore("x", 4.0, :off_target)),
    (2254, :diagnosed("x", :tuning)),
  ]
}

test "a cure that leaves an offset inside the band is kept, though the mean error barely shrank" {
  rig = run_solo(3600, now => {
    now.sample(if now.lowered_for >= 20 { 0.28 } else { 0.5 * now.sine() })
  })

  expect rig.news()
    == [(457, :lower("x", 4.0, 2.0)), (937, :keep("x", 2.0)), (937, :diagnosed("x", :tuning))]
}

test "a swing that's as large as ever is never kept, however much it slows and whenever it turns" {
  (period, lead) = (each(120, 480, 700, 1500, 100_000), each(0, 50, 190, 300, 470))
  rig = run_solo(1000, now => {
    share = if now.gain == 4.0 {
      F64(now.second % 60) / 60.0
    } else {
      F64((now.lowered_for + lead) % period) / F64(period)
    }

    // It's a little smaller at the lower gain, so that no tie decides the verdict.
    restless(now, (if share < 0.5 { 1.0 } else { -1.0 }) * (1.3 + 0.05 * now.gain))
  })

  expect rig.news() is [(_, :lower(_, _, _)), (_, :restore(_, _, _)), ..]
}

test "an offset is kept just if it's under the old mean error by `easing`, or inside the band" {
  (size, easing) = (each(0.4, 0.55, 2.0), each(0.1, 0.25, 0.6))
  (share, side) = (each(0.39, 0.41, 0.74, 0.76, 0.89, 0.91, 0.99, 1.01), each(-1.0, 1.0))
  offset = share * size * 2.0 / pi
  rig = run_solo(
    1000,
    now => {
      restless(now, if now.gain == 4.0 { size * now.sine() } else { side * offset })
    },
    options: Options { easing },
  )

  is_cure = share < 1.0 - easing or (offset <= 0.3 and share <= 1.0)
  expect rig.news()[1].1
    == if is_cure { Event.keep("x", 2.0) } else { :restore("x", 4.0, :off_target) }
}
