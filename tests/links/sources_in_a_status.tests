// The sources that a loop's status gives. The loops are recognized at about 334 s.

import ../../src/signals { at }
import ../helpers/rig { usual_settings }
import ../helpers/train { Train }

test "a source is a swinging loop upstream that follows none itself" {
  (links, sources) = each(
    ("ab bc", ["", "a", "a"]),
    ("ac bc", ["", "", "a b"]),
    ("ac bc ab", ["", "a", "a"]),
    ("cb ba", ["c", "c", ""]),
  )
  var train = Train.of(links.words().list())
  train.swing_until(300)
  expect train.sources() == ["", "", ""]
  train.swing_until(334)
  expect train.sources() == sources.map(names => Text(names))
}

test "the loops between may be calm, or in another group" {
  var train = Train.of(["ab", "bc"])
  is_b_calm = each(true, false)
  train.periods["b"] = 20.0
  train.run_until(400, (_, name) => name == "b" and is_b_calm)
  expect train.sources() == ["", "", "a"]
}

test "sources are true as soon as any call returns" {
  var train = Train.of(["ab", "bc"])
  train.swing_until(400)
  match each(0..3) {
    0 => train.rig.dog.unlink("a", "b")
    1 => train.rig.dog.retune("a", usual_settings)
    else => {
      train.rig.dog.unwatch("a")
      train.rig.dog.watch("a", usual_settings)
    }
  }

  expect train.sources() == ["", "", "b"]
}

test "a silent source counts until its swing is expired" {
  var train = Train.of(["ab", "bc"])
  train.swing_until(400)
  train.periods.retain((name, _) => name != "a")
  train.swing_until(1000)
  expect train.sources() == ["a", "a"]
  _ = train.rig.dog.expire(at(1000))
  expect train.sources() == ["", "b"]
}
