// Remembers how lately something has happened, for pooling.
//
// Ten workers side by side reach a half-life in a tenth of it each, so a worker can't know how fast
// its results should fade. It counts them at each of several half-lives instead, and the pool reads
// between the two that are nearest.

// The half-lives are 4, 16, 64 and so on, to about a million. They can't depend on the options,
// which may differ between workers, and they can't be changed, since saves hold a figure for each.
pub const levels = 10

pub data Trail {
  total: F64 = 0.0,
  // How much more the count is at each half-life than at the one before. That way, most records
  // only touch the first.
  steps: [F64; levels] = [0.0; levels],
}

pub fn Trail.add(edit self) {
  @total += 1.0
  @steps[0] += 1.0
}

// How many of the half-lives fall due at this record.
pub fn levels_due(records: Int) -> Size {
  claim result <= levels

  min(records.trailing_zeros() / 2, levels)
}

// Halves the counts at the first few half-lives.
pub fn Trail.fade(edit self, due: Size) {
  require due <= levels

  var lost = 0.0
  for edit step in @steps[..due] {
    step /= 2.0
    lost += step
  }

  if due < levels { @steps[due] += lost }
}

// The count at a level's half-life. The level after the last has none.
fn Trail.count_at(self, level: Size) -> F64 {
  if level < levels { @steps[..=level].sum() } else { @total }
}
