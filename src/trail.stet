// Remembers how lately something has happened, for pooling.
//
// Ten workers side by side reach a half-life in a tenth of it each, so a worker can't know how fast
// its results should fade. It counts them at each of several half-lives instead, and the pool reads
// between the two that are nearest.

// The half-lives are 4, 16, 64 and so on, to about a million. They can't depend on the options,
// which may differ between workers, and they can't be changed, since saves hold a figure for each.
pub const levels = 10

pub type HalfLife = Int where it >= 1

// The level after the last is for the total, which never fades.
fn half_life_at(level: Size) -> HalfLife {
  if level < levels { 4 << (2 * level) } else { Int.max_value() }
}

pub data Trail {
  total: F64 = 0.0,
  // How much more the count is at each half-life than at the one before. That way, most records
  // only touch the first.
  steps: [F64; levels] = [0.0; levels],
}

pub fn Trail.add(edit self) {
  @total += 1.0
  @steps[0] += 1.0
}

// How many of the half-lives fall due at this record.
pub fn levels_due(records: Int) -> Size {
  claim result <= levels

  min(records.trailing_zeros() / 2, levels)
}

// Halves the counts at the first few half-lives.
pub fn Trail.fade(edit self, due: Size) {
  require due <= levels

  var lost = 0.0
  for edit step in @steps[..due] {
    step /= 2.0
    lost += step
  }

  if due < levels { @steps[due] += lost }
}

fn Trail.count_at(self, level: Size) -> F64 {
  if level < levels { @steps[..=level].sum() } else { @total }
}

// The records after the first `from`, up to and including number `to`.
pub data Span { from: Int, to: Int } where 0 <= from <= to

fn Span.size(self) -> F64 { F64(@to - @from) }

// How many half-lives fall due in these records.
pub fn Span.half_lives(self, half_life: HalfLife) -> F64 {
  F64(@to / half_life - @from / half_life)
}

// How much of its weight an earlier result keeps through them.
pub fn Span.kept(self, half_life: HalfLife) -> F64 { 0.5.pow(@half_lives(half_life)) }

// No half-life falls due between two of these records, so they all fade alike.
fn Span.is_even(self, half_life: HalfLife) -> Bool { @to - @from <= half_life - @from % half_life }

// What these records weigh together, once the last has been finished.
pub fn Span.weight(self, half_life: HalfLife) -> F64 {
  kept = @kept(half_life)
  if @is_even(half_life) { return @size() * kept }
  F64(half_life - @from % half_life) * kept
    + F64(half_life) * (1.0 - 2.0 * kept)
    + F64(@to % half_life)
}

// The pool's records, and each worker's, as that worker numbered them.
pub data Round { pooled: Span, workers: List<Span> }

// What the workers added to a trail, with the weight that it would have if one checker with this
// half-life had finished their records side by side.
pub fn Round.added(self, start: Trail, workers: [Trail], half_life: HalfLife) -> F64 {
  require workers.size == @workers.size

  is_even = @pooled.is_even(half_life)
  (kept, weight) = (@pooled.kept(half_life), @pooled.weight(half_life))
  sum_of(List.filled_by(workers.size, at => {
    (trail, own) = (workers[at], @workers[at])
    count = trail.total - start.total
    if is_even or count == 0.0 { return count * kept }
    share = own.size() / @pooled.size()
    weight * share * trail.frequency(start, own, F64(half_life) * share)
  }))
}

// The trail that such a checker would have left, so that a pool can be pooled in its turn.
pub fn Round.trail(self, start: Trail, workers: [Trail]) -> Trail {
  require workers.size == @workers.size

  var trail = Trail { total: start.total + @added(start, workers, half_life_at(levels)) }
  var before = 0.0
  for level in 0..levels {
    half_life = half_life_at(level)
    count = start.count_at(level) * @pooled.kept(half_life) + @added(start, workers, half_life)
    trail.steps[level] = count - before
    before = count
  }

  trail
}

// How often it happened in a worker's own records, weighed by any half-life. The logarithm of what
// a result keeps is proportional to 1 / half_life, so that's the scale to read between levels on.
fn Trail.frequency(self, start: Trail, own: Span, half_life: F64) -> F64 {
  var level = 0
  while level < levels - 1 and F64(half_life_at(level + 1)) < half_life { level += 1 }
  (fast, slow) = (1.0 / F64(half_life_at(level)), 1.0 / F64(half_life_at(level + 1)))
  nearness = min((1.0 / half_life - slow) / (fast - slow), 1.0)
  @frequency_at(start, own, level).pow(nearness)
    * @frequency_at(start, own, level + 1).pow(1.0 - nearness)
}

fn Trail.frequency_at(self, start: Trail, own: Span, level: Size) -> F64 {
  half_life = half_life_at(level)
  count = @count_at(level) - start.count_at(level) * own.kept(half_life)

  // Underflow or rounding can leave nothing of it, which would cancel the other level's count too.
  max(count, 1e-300) / own.weight(half_life)
}

// Rounding makes a sum depend on the order of its terms, so they're always taken in the same one.
pub fn sum_of(take terms: List<F64>) -> F64 {
  var sorted = terms
  sorted.sort_by(term => term)
  sorted.sum()
}
