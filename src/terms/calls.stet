// The terms of the claims about the public calls. They read the watchdog's private fields.

part of watchdog

// How a loop's gain stands, and its limits. Unlike `status`, it needs no search.
spec data Standing {
  gain: F64,
  kept_gain: F64,
  floor: F64,
  noise_band: F64,
  decimals: Decimals?,
  is_under_trial: Bool,
}

spec fn Watchdog.standing(self, name: Str) -> Standing? {
  monitor = try @monitors.get(name)
  Standing {
    gain: monitor.gain.recommended(),
    kept_gain: monitor.gain.kept,
    floor: monitor.gain.floor,
    noise_band: monitor.detector.noise_band,
    decimals: monitor.gain.decimals,
    is_under_trial: monitor.gain.is_under_trial(),
  }
}

spec fn Watchdog.is_led(self, name: Str) -> Bool {
  any other, upstream in @monitors {
    @tracer.links.is_upstream(other, name)
      and upstream.detector.swing is not none
      and upstream.group == @monitors.get(name)?.group
  }
}

spec fn Watchdog.comes_next(self, name: Str, time: Moment) -> Bool {
  monitor = @monitors.get(name) else return false
  if monitor.latest is some(latest) { time > latest.time } else { true }
}

spec fn others_are_untouched(before: Watchdog, after: Watchdog, name: Str) -> Bool {
  every other: Text {
    other == name or identical(after.monitors.get(other), before.monitors.get(other))
  }
}

spec fn is_measurable(sample: Sample) -> Bool {
  -1e100 <= sample.target <= 1e100
    and -1e100 <= sample.measurement <= 1e100
    and -1e100 <= sample.output <= 1e100
}

spec fn is_valid(settings: Settings) -> Bool {
  0.0 <= settings.floor <= settings.gain < F64.infinity()
    and 0.0 <= settings.noise_band < F64.infinity()
    and settings.decimals is none | some(0..=6)
}

spec fn starts_from(standing: Standing?, settings: Settings) -> Bool {
  standing is some(now)
    and identical(now.kept_gain, settings.gain)
    and identical((now.floor, now.noise_band), (settings.floor, settings.noise_band))
    and now.decimals == settings.decimals
    and not now.is_under_trial
}

// The loop has the same gain to go back to and the same limits, and hasn't begun a trial.
spec fn keeps_gain(before: Standing?, after: Standing?) -> Bool {
  was = before else return after is none
  after is some(now)
    and identical(now.kept_gain, was.kept_gain)
    and identical((now.floor, now.noise_band), (was.floor, was.noise_band))
    and now.decimals == was.decimals
    and (was.is_under_trial or not now.is_under_trial)
}

spec fn restores_exactly(event: Event, before: Watchdog) -> Bool {
  event is :restore(name, to, _) and identical(some(to), before.standing(name)?.kept_gain)
}

// What one sample may do to its loop's gain, and say about it.
spec fn is_fair_step(name: Str, before: Standing, after: Standing, news: [Event]) -> Bool {
  is_kept = any event in news { event is :keep(_, _) }
  identical((after.floor, after.noise_band), (before.floor, before.noise_band))
    and after.decimals == before.decimals
    and (is_kept or identical(after.kept_gain, before.kept_gain))
    and (is_kept or after.is_under_trial or not before.is_under_trial)
    and every event in news {
      match event {
        :lower(who, from, to) => who == name
          and after.is_under_trial
          and identical(from, after.kept_gain)
          and after.floor <= to < from
          and is_usable(to, after.decimals)
        :keep(who, gain) => who == name and identical(gain, after.kept_gain)
        :restore(who, to, _) => who == name and identical(to, before.kept_gain)
        :swinging(_, _) | :stopped(_) | :follows(_, _) | :diagnosed(_, _) => true
      }
    }
}
