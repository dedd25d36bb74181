// A Rig for the tests of links. Loops a, b and c have swings of sizes 1, 2 and 3.

import ../../src/signals { sine }
import ./rig { Rig }

pub data Train { rig: Rig, periods: Map<Text, F64>, second: Int = 0 }

// "ab" is a link from a to b.
pub fn Train.of(links: [Str], names: [Str] = ["a", "b", "c"]) -> Train {
  var rig = Rig.of(names)
  for link in links { rig.dog.link(link[..1], link[1..]) }
  Train { rig, periods: Map.of(names, name => (Text(name), 60.0)) }
}

// Runs up to and including a second.
pub fn Train.run_until(edit self, last: Int, is_calm: fn(Rig, Str) -> Bool) {
  while @second <= last {
    for name, period in @periods {
      size = if is_calm(@rig, name) { 0.0 } else { F64(name[0] - 'a' + 1) }
      @rig.feed(name, @second, size * sine(F64(@second), period))
    }

    @second += 1
  }
}

pub fn Train.swing_until(edit self, last: Int) { @run_until(last, (_, _) => false) }

// Each loop's sources, in order of the loops' names.
pub fn Train.sources(self) -> List<Text> {
  @periods.map((name, _) => @rig.status(name).sources.join(" "))
}

// Who was advised to lower a gain, and when, as in "a 454".
pub fn Train.cuts(self) -> List<Text> { @rig.cuts().map(cut => "{cut.name} {cut.second}") }
