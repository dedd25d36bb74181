// Notices an output that stands still when a working controller would move it. A loop in manual, or
// a feed that repeats its last values, looks calm whatever the gain.

import ./band { is_outside }
import ./tally { Interval, Sample }
import ./terms/standstills { ends_in_suspect_standstill, has_moved }

pub type Stillness {
  has_begun: Bool = false,
  has_acted: Bool = false,  // The first move doesn't count, since the change of gain may cause it.
  length: Duration = 0s,  // Since the output last moved.
  pub readonly is_suspicious: Bool = false,  // Whether it has had a reason to move in that time.
  pub readonly history: ProofOnly<List<Interval>> = proof_only([]),
}
  claim @has_begun == (@history.size > 0) and @has_acted == has_moved(@history, @history.size)

pub fn Stillness.new() -> Stillness { Stillness {} }

pub fn Stillness.follow(edit self, interval: Interval, noise_band: F64) {
  proved require @is_suspicious == ends_in_suspect_standstill(@history, noise_band)
  claim @is_suspicious == ends_in_suspect_standstill(@history, noise_band)
  claim identical(@history, old @history + [interval])

  if interval.to.output == interval.from.output {
    @length += interval.length()
    if @calls_for_action(interval.to, noise_band) { @is_suspicious = true }
  } else {
    @has_acted = @has_begun
    @length = 0s
    @is_suspicious = false
  }

  @has_begun = true
  @history = proof_only(@history + [interval])
}

// A controller may ignore small errors, or move in steps. So once it has shown that it's working,
// it may rest anywhere in the noise band.
fn Stillness.calls_for_action(self, sample: Sample, noise_band: F64) -> Bool {
  sample.error() != 0.0 and (not @has_acted or is_outside(sample, noise_band))
}

// An output at its limits stands still too, but only for a part of each cycle.
pub fn Stillness.is_idle(self, period: Duration) -> Bool { @is_suspicious and @length >= period }
