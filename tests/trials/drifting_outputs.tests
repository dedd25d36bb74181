// Outputs that drift along a straight line, as they do under a load that rises or falls steadily.

import watchdog { Options, Sample }
import ../../src/signals { sine }
import ../helpers/rig { Now, run_solo }

fn drift(now: Now, slope: F64) -> F64 { slope * F64(now.second) }

test "an output that drifts, and whose swing halves with the gain, isn't saturated" {
  slope = each(0.02, 0.2, -0.2)
  expect run_solo(7200, now => now.sample(now.sine(), extra: drift(now, slope))).news() == [
    (454, :lower("x", 4.0, 2.0)),
    (934, :restore("x", 4.0, :no_better)),
    (934, :diagnosed("x", :disturbance)),
  ]
}

test "an output that drifts, and swings as hard as before, is saturated" {
  slope = each(0.02, 0.2)
  rig = run_solo(1000, now => {
    Sample { ..now.sample(now.sine()), output: 4.0 * now.sine() + drift(now, slope) }
  })

  expect rig.news()[1] == (934, :restore("x", 4.0, :saturated))
}

test "an output that only drifts shows a disturbance, with no trial" {
  rig = run_solo(3600, now => Sample { ..now.sample(now.sine()), output: 40.0 + drift(now, 0.02) })
  expect rig.log == [(334, :swinging("x", 60s)), (334, :diagnosed("x", :disturbance))]
}

// What the error does at a lower gain.
type Response = same | cured | slower | much_slower | growing | irregular

fn Response.error(self, now: Now) -> F64 {
  time = F64(now.second) + 8.0
  if now.gain == 4.0 { return sine(time, 60.0) }
  match self {
    :same => sine(time, 60.0)
    :cured => 0.2 * sine(time, 60.0)
    :slower => sine(time, 85.0)
    :much_slower => sine(time, 310.0)
    :growing => 1.1.pow(F64(now.lowered_for) / 60.0) * sine(time, 60.0)
    :irregular => sine(time, 60.0) + sine(time, 37.0)
  }
}

// How the output answers the error.
type Controller = proportional | lagging | clipped | deaf_to_gain | stuck

fn Controller.output(self, now: Now, error: F64) -> F64 {
  match self {
    :proportional => now.gain * error
    :lagging => now.gain * (error + sine(F64(now.second) - 7.0, 60.0))
    // It trembles at its limits, since a verdict would wait for a standstill that a drift hides.
    :clipped => (20.0 * now.gain * error).clamp(-4.0, 4.0) + 1e-5 * F64(now.second % 2)
    :deaf_to_gain => 4.0 * error
    :stuck => 40.0
  }
}

type Thousandths = Int where -100_000 <= it <= 100_000

test "a steady drift changes no event" (
  response: Response,
  controller: Controller,
  rate: Thousandths,
) {
  gap = each(1, 7, 15)
  runs = [0.0, F64(rate) / 1000.0].map(
    slope => run_solo(1100, now => {
      error = response.error(now)
      Sample { ..now.sample(error), output: controller.output(now, error) + drift(now, slope) }
    }, gap: gap)
  )

  expect runs[1].log == runs[0].log
}

// Whether the first trial is saturated. The error is a sine, whatever the gain.
fn is_saturated(options: Options, lead: Int, output: fn(Now, F64) -> F64) -> Bool {
  rig = run_solo(1000, now => {
    error = sine(F64(now.second + lead), 60.0)
    Sample { ..now.sample(error), output: output(now, error) }
  }, options: options)

  rig.news()[1].1 == :restore("x", 4.0, :saturated)
}

test "none of a swing is taken for drift, so even a slight cut shows whether it eased off" {
  options = Options { gain_ratio: each(0.5, 0.9, 0.99) }
  (lead, slope, lag) = (each(0, 11, 23), each(0.0, -0.2), each(0.0, 15.0))
  expect not is_saturated(
    options,
    lead,
    (now, _) => now.gain * sine(F64(now.second) - lag, 60.0) + drift(now, slope),
  )
  expect is_saturated(
    options,
    lead,
    (now, _) => 4.0 * sine(F64(now.second) - lag, 60.0) + drift(now, slope),
  )
}

test "a step in the output before a trial isn't taken for drift" {
  (second, jump) = (160 + 10 * each(0..29), each(-50.0, 50.0))
  expect is_saturated(
    Options {},
    0,
    (now, error) => 4.0 * error + (if now.second < second { 0.0 } else { jump }),
  )
}

test "a drift may change as the trial begins" {
  (before, during) = each((0.0, 0.2), (0.2, 0.0), (0.2, -0.1))
  expect not is_saturated(Options {}, 0, (now, error) => {
    now.gain * error + (if now.second < 454 { before } else { during }) * F64(now.second - 454)
  })
}
