import ./detector { Detector }
import ./signals { intervals, sine, stream }

const before = Swing {
  period: 60s,
  size: 0.7,
  mean_error: 0.6,
  worst_error: 0.6,
  growth: 1.0,
  is_sustained: true,
  effort: 4.0,
  target_swing: 0.0,
  periodic_target: 0.0,
  mean_gap: 1s,
}

fn gain_of(value: F64, floor: F64) -> Gain { Gain.of(value, floor) else panic("a valid gain") }

// Runs a trial in which the error has this amplitude.
fn run_trial(edit gain: Gain, amplitude: F64) -> List<Verdict> {
  gain.begin_trial(before, 0.01)
  var detector = Detector.new(0.01), verdicts = List<Verdict>()
  for interval in intervals(stream(600, t => amplitude * sine(t, 60.0))) {
    if gain.follow(interval, detector.follow(interval), Options {}) is some(verdict) {
      verdicts.push(verdict)
    }
  }

  verdicts
}

test "a gain has to be finite, and at or above its floor" {
  (value, floor) =
    each((1.0, 2.0), (-1.0, -2.0), (F64.nan(), 0.0), (1.0, F64.nan()), (F64.infinity(), 0.0))
  expect Gain.of(value, floor) is none
}

test "cuts that help are kept, and stop at the floor" {
  var gain = gain_of(4.0, 1.5)
  expect gain.propose(0.5) == 2.0 and gain.recommended() == 2.0 and gain.kept == 4.0
  expect run_trial(edit gain, 0.1) == [:keep] and gain.kept == 2.0
  expect gain.propose(0.5) == 1.5
  expect run_trial(edit gain, 0.1) == [:keep] and gain.kept == 1.5
  expect gain.propose(0.5) is none and not gain.is_under_trial()
}

test "a floor leaves room for none of a cut, some of it, half of it, or more than all of it" {
  (floor, rooms) = each((4.0, 0), (3.5, 1), (3.0, 2), (2.0, 2), (1.5, 3))
  gain = Gain.of(4.0, floor, each(none, some(1))) else panic("a valid gain")
  expect gain.has_room_to_cut(0.5) == (rooms >= 1)
  expect gain.has_room_for_half(0.5) == (rooms >= 2)
  expect gain.has_room_to_spare(0.5) == (rooms >= 3)
}

test "there's no room to spare if a cut is rounded down to the floor" {
  expect gain_of(1.1, 0.5).has_room_to_spare(0.5)
  expect Gain.of(1.1, 0.5, 1)?.has_room_to_spare(0.5) == false
}

test "nor is there if a cut ends a hair over the floor, and its ratio is the floor's" {
  gain = gain_of(1.3, 0.975)
  expect gain.after_cut(0.75) is some(lower) and lower > 0.975
  expect not gain.has_room_to_spare(0.75)
}

test "a cut that doesn't help is undone exactly, where dividing again would not be" {
  value = 3.0
  expect value * 0.7 / 0.7 != value
  var gain = gain_of(value, 0.0)
  _ = gain.propose(0.7)
  expect run_trial(edit gain, 1.0) == [:restore(:no_better)]
  expect gain.recommended().bits() == value.bits()
}

test "a trial lasts until the previous gain is confirmed" {
  var gain = gain_of(4.0, 1.0)
  _ = gain.propose(0.5)
  expect gain.abandon() and not gain.abandon()
  expect gain.is_under_trial() and gain.propose(0.5) is none
  gain.finish_restoring()
  expect not gain.is_under_trial() and gain.recommended() == 4.0
}
