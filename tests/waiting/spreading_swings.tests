// Swings that spread from loop to loop, so that each is recognized at a different time.

import watchdog { Event }
import ../helpers/filters { untimed }
import ../helpers/rig { Rig, swing_if }

// The loops are named for their sizes, which are 1, 2, 3 and so on.
fn sizes(count: Size) -> List<Text> { List.filled_by(count, i => "{i + 1}") }

// Each loop starts `apart` seconds after the last, and then swings unless `is_calm` says otherwise.
fn spread(count: Size, apart: Int, hours: Int, is_calm: fn(Rig, Str, Int) -> Bool) -> Rig {
  names = sizes(count)
  var rig = Rig.of(names.map(name => name[..]))
  for second in 0..hours * 3600 {
    for i, name in names {
      age = second - i * apart
      rig.feed(
        name,
        second,
        F64(i + 1) * swing_if(age >= 0 and not is_calm(rig, name, second), age),
      )
    }
  }

  rig
}

fn disturbed(count: Size, apart: Int, hours: Int) -> Rig {
  spread(count, apart, hours, (_, _, _) => false)
}

fn advice_times(rig: Rig) -> List<Int> { rig.cuts().map(cut => cut.second) }
fn advised(rig: Rig) -> List<Text> { rig.cuts().map(cut => cut.name) }

// One trial of each, which ends before the next begins.
fn failed_trials(names: [Text]) -> List<Event> {
  var events = List<Event>()
  for name in names {
    events.push(:lower(name, 4.0, 2.0))
    events.push(:restore(name, 4.0, :no_better))
    events.push(:diagnosed(name, :disturbance))
  }

  events
}

test "three swings that begin 80 s apart are each tried, from the largest down" {
  rig = disturbed(3, apart: 80, hours: 24)
  expect untimed(rig.news()) == failed_trials(["3", "2", "1"])
  expect 614 <= advice_times(rig)[0] <= 934
}

test "a source that's the smallest swing is found, and cures the others" {
  rig = spread(3, 80, 24, (now, _, _) => now.status("1").gain <= 3.0)
  expect untimed(rig.news())
    == failed_trials(["3", "2"])
      + [:lower("1", 4.0, 2.0), :keep("1", 2.0), :diagnosed("1", :tuning)]
  expect rig.times(event => event is :keep(_, _))[0] <= 4800
  expect sizes(3).all(name => rig.status(name).period is none)
}

test "six swings that begin 40 s apart are each tried, from the largest down" {
  rig = disturbed(6, apart: 40, hours: 4)
  expect untimed(rig.news()) == failed_trials(sizes(6).reversed())
  expect 654 <= advice_times(rig)[0] <= 934
}

test "ever larger newcomers don't put off the first advice" {
  rig = disturbed(20, apart: 80, hours: 12)
  order = advised(rig)
  expect order.sorted() == sizes(20).sorted() and untimed(rig.news()) == failed_trials(order)
  recognized = rig.times(event => event is :swinging(name, _) and name == order[0])[0]
  expect recognized + 120 <= advice_times(rig)[0] <= 934
}

test "one larger newcomer is waited for, and no longer than it needs" {
  rig = disturbed(2, apart: 80, hours: 24)
  expect untimed(rig.news()) == failed_trials(["2", "1"])
  expect advice_times(rig) == [534, 1624]
}

test "swings that begin together are tried after the usual two periods" {
  rig = disturbed(3, apart: 0, hours: 24)
  expect untimed(rig.news()) == failed_trials(["3", "2", "1"])
  expect advice_times(rig) == [454, 1564, 2673]
}

test "a largest swing that ends before its turn is passed over" {
  rig = spread(3, 0, 24, (_, name, second) => name == "3" and second >= 390)
  expect untimed(rig.news()) == failed_trials(["2", "1"])
  expect advice_times(rig)[0] <= 934
}

test "a swing that spreads again long after a cure is advised within ten periods too" {
  names = sizes(8)
  var rig = Rig.of(names.map(name => name[..]))
  for second in 0..9000 {
    for i, name in names {
      age = second - 7200 - 80 * i
      error = if second < 7200 { swing_if(second < 480, second) } else { swing_if(age >= 0, age) }
      rig.feed(name, second, F64(i + 1) * error)
    }
  }

  // The calm began before any of them had rested, so each has three cycles of that left.
  recognized = rig.times(event => event is :swinging("1", _))[1]
  expect recognized + 5 * 60 <= advice_times(rig)[1] <= recognized + 10 * 60
}

test "a larger newcomer is waited for if it's recognized within six periods of the first" {
  (apart, first) = each((70, "6"), (80, "5"))
  expect advised(disturbed(6, apart, hours: 1))[0] == first
}

test "the order doesn't depend on the loops' clocks agreeing, or their samples being interleaved" {
  (names, skew, batch) = (sizes(4), each(0, 86_400, -86_400), each(1, 30))
  var rig = Rig.of(names.map(name => name[..]))
  for from in 0..900 by batch {
    for i, name in names {
      for second in from..from + batch {
        age = second - 80 * i
        rig.feed(name, second + i * skew, F64(i + 1) * swing_if(age >= 0, age))
      }
    }
  }

  expect advised(rig) == ["4"]
}

test "whenever the loop that would have won goes silent, the advice still comes in time" {
  (names, silent_from) = (sizes(8), 660 + 10 * each(0..16))
  var rig = Rig.of(names.map(name => name[..]))
  for second in 0..=934 {
    for i, name in names {
      if name == "5" and second >= silent_from { continue }
      age = second - 80 * i
      rig.feed(name, second, F64(i + 1) * swing_if(age >= 0, age))
    }
  }

  // If it's too late to notice the silence, the loop whose time is up goes itself.
  expect advised(rig) == [if silent_from <= 780 { "4" } else { "1" }]
}
