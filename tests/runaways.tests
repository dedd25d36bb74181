// Errors that grow during a trial.

import watchdog { Event }
import ./solo { Now, Solo }

// The error is the sine, times `size` while the gain is lowered.
fn scaled_by(size: fn(Now) -> F64) -> List<(Int, Event)> {
  Solo {}.news(
    1000,
    now => now.sample(now.sine() * (if now.gain == 4.0 { 1.0 } else { size(now) })),
  )
}

test "an error that grows by a quarter in each period is stopped, and the cause is unclear" {
  news = scaled_by(now => 1.25.pow(F64(now.lowered_for) / 60.0))
  expect news.map(((_, event)) => event)
    == [:lower("x", 4.0, 2.0), :restore("x", 4.0, :worse), :diagnosed("x", :unclear)]
  expect news[0].0 == 454 and 750 <= news[1].0 <= 870
}

test "an error that triples two periods into its trial is stopped within two more" {
  (second, ending) = scaled_by(now => if now.second >= 574 { 3.5 } else { 1.0 })[1]
  expect ending == :restore("x", 4.0, :worse) and second <= 694
}

test "an error that doesn't quite triple is judged as usual" {
  expect scaled_by(now => if now.second >= 574 { 2.9 } else { 1.0 })[1]
    == (934, :restore("x", 4.0, :no_better))
}

test "one wild reading only costs a cure a second trial" {
  expect Solo {}
      .news(3600, now => {
        now.sample(
          if now.second == 800 { 300.0 } else if now.gain == 4.0 { now.sine() } else { 0.0 }
        )
      })
      .map(((second, event)) => "{second} {event}")
    == [
      "454 x: try lowering the gain from 4 to 2",
      "934 x: restore the gain to 4, since the swing came and went",
      "1534 x: try lowering the gain from 4 to 2",
      "2014 x: the swing eased, so keep the gain at 2",
      "2014 x: the cause looks like tuning",
    ]
}
