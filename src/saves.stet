// What a save holds. It knows each name only by its text.

import bytes { Bytes }
import ./envelope
import ./history { History }
import ./rules { Cost, Rule }
import ./savings { Savings }
import ./tallies { Count }

// It's half of what can be counted, so no text leaves a checker without room for more records.
pub const most_records = 1 << 62

// Which saved text is meant: the one to restore or to start from, or a worker's, by its index.
pub type WhichSave = start | worker(Size)

WhichSave is Shown {
  fn text(self) -> Text {
    match self {
      :start => "the save to start from"
      :worker(at) => "the worker's save at index {at}"
    }
  }
}

// Why saving, restoring or pooling was refused.
pub type BadSave =
  // Two of the declared checks' names have this text.
  | same_name(Text)
  | not_a_save(WhichSave)
  // It's been cut short or changed.
  | damaged(WhichSave)
  | too_many_records(WhichSave)
  // A worker has a lower count than the start, of records or in this check's tally.
  | fewer_records(WhichSave)
  | lower_tally(WhichSave, Text)

BadSave is Shown {
  fn text(self) -> Text {
    match self {
      :same_name(name) => "two checks' names have the text {name}"
      :not_a_save(which) => "{which} isn't a save that this package can read"
      :damaged(which) => "{which} has been cut short or changed"
      :too_many_records(which) => "{which} takes the count of records past 2^62"
      :fewer_records(which) => "{which} has fewer records than the start"
      :lower_tally(which, name) => "{which} has a lower count than the start in the tally of {name}"
    }
  }
}

// A checker's declarations and options. They're only saved to tell whether they've changed.
pub data Release {
  checks: List<Text>,
  lookups: List<Text>,
  rules: List<Rule>,
  lookup_costs: List<Cost>,
  half_life: Int,
  reorder_every: Int,
  // The first version's saves don't have this.
  urgent: List<Size> = [],
}

// What carries over to any release.
pub type Learned {
  pub readonly records: Int,
  pub readonly savings: Savings,
  pub readonly histories: Map<Text, History>,
}
  claim @records >= 0
  claim every _, each in @histories { tallies.records_in(each.tally) == @records }

pub Learned is Bytes

// Nothing is known of the order that's read from a text, since anyone can work out a checksum.
pub data Save is Bytes {
  learned: Learned,
  release: Release,
  order: List<Size>,
  records_until_reorder: Int,
}

pub fn Learned.new(records: Int, savings: Savings, names: [Text], histories: [History]) -> Learned {
  require names.size == histories.size and records >= 0
  require every each in histories { tallies.has_records(each.tally, records) }

  claim result.records == records and identical(result.savings, savings)
  claim every name in names {
    any check in 0..names.size {
      names[check] == name and identical(result.histories.get(name), histories[check])
    }
  }

  var by_name = Map<Text, History>()
  for check, name in names { by_name[name] = histories[check] }
  Learned { records, savings, histories: by_name }
}

// A check that wasn't declared was never reached.
pub spec fn Learned.count_of(self, name: Text, count: Count) -> Int {
  if @histories.get(name) is some(each) {
    count.of(each.tally)
  } else if count is :unreached {
    @records
  } else {
    0
  }
}

pub fn Learned.history_of(self, name: Text) -> History {
  claim tallies.records_in(result.tally) == @records
  claim every count: Count { count.of(result.tally) == @count_of(name, count) }
  claim if @histories.get(name) is some(saved) { identical(result, saved) }

  @histories.get(name) else History.new().with_unreached(@records)
}

pub fn Learned.histories_of(self, names: [Text]) -> List<History> {
  names.map(name => @history_of(name))
}

pub fn texts_of<Name: Shown>(names: [Name]) -> List<Text> fails BadSave {
  claim succeeds == names.all_distinct(name => "{name}")
  claim if succeeds {
    result == names.map(name => "{name}") and result.all_distinct(text => text)
  }

  texts = names.map(name => "{name}")
  check_distinct(texts)
  texts
}

fn check_distinct(texts: [Text]) {
  claim succeeds == texts.all_distinct(text => text)

  var seen = Set<Text>()
  for at, text in texts {
    invariant every each: Text { seen.has(each) == texts[..at].has(each) }

    if seen.has(text) { fail BadSave.same_name(text) }
    seen.add(text)
  }
}

pub fn Save.text(self) -> Text {
  claim if @learned.records <= most_records { bytes.is_copy(Save.parse(result), self) }

  envelope.seal(bytes.encode(self))
}

pub fn Save.parse(text: Str, which: WhichSave = :start) -> Save fails BadSave {
  contents = envelope.open(text) catch flaw {
    fail if flaw is :foreign { BadSave.not_a_save(which) } else { BadSave.damaged(which) }
  }

  save = bytes.try_decode<Save>(contents) else fail BadSave.not_a_save(which)
  if save.learned.records > most_records { fail BadSave.too_many_records(which) }
  save
}

pub fn learned_at_start(start: Str?) -> Learned fails BadSave {
  if start is some(text) { return Save.parse(text).learned }
  Learned { records: 0, savings: savings.none_yet(), histories: Map() }
}

// What a pool needs of a worker's save.
pub data Worker { learned: Learned, half_life: Int }

pub fn parse_workers(texts: [Text]) -> List<Worker> fails BadSave {
  claim if succeeds {
    result.size == texts.size and every at, text in texts {
      save = Save.parse(text, :worker(at))
      identical(result[at].learned, save.learned) and result[at].half_life == save.release.half_life
    }
  }

  var workers = List<Worker>()
  for at, text in texts {
    save = Save.parse(text, :worker(at))
    workers.push(Worker { half_life: save.release.half_life, learned: take save.learned })
  }

  workers
}
