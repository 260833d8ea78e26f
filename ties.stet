// If echoes can overtake each other, a report that matches several writes may be the echo of any of
// them. The oldest is counted as answered, but its own echo may be the one that's still to come. So
// those writes are tied: from then on, a report that matches one of them can answer any other.

import ./outbox { SentWrite }

// Each tie has its writes by number. A write is in at most one, and stays there until it times out,
// even once it's answered.
pub type Ties<Form: Equal + Copy + Owned> { ties: List<Map<Int, SentWrite<Form>>> = [] }

pub fn Ties.new() -> Ties<Form> { Ties {} }

// Ties these writes to each other, and to all that they were tied to before.
pub fn Ties.join(edit self, writes: [SentWrite<Form>], now: MonotonicTime) {
  // A tie only ever holds writes that it was given.
  claim every write: SentWrite<Form> {
    if @has(write) {
      (old self).has(write) or any each in writes { identical(each, write) }
    }
  }

  var joined = Map<Int, SentWrite<Form>>()
  for edit tie in @ties {
    invariant every _, write in joined { (old self).has(write) }
    invariant every each in @ties {
      every _, write in each { (old self).has(write) }
    }

    tie.retain((_, write) => now < write.deadline)
    if not writes.any(write => tie.has(write.number)) { continue }

    // A long drag makes one large tie, which would be slow to copy for each echo.
    if tie.size > joined.size { swap(edit tie, edit joined) }
    for number, write in tie { joined[number] = write }
    tie.clear()
  }

  for write in writes {
    invariant every _, member in joined {
      (old self).has(member) or any each in writes { identical(each, member) }
    }

    joined[write.number] = write
  }

  @ties.push(joined)
  @ties.retain(tie => tie.size > 1)
}

// Returns the numbers of those among `writes` that are tied to one that the report matches.
pub fn Ties.answerable(
  self,
  writes: Deque<SentWrite<Form>>,
  report: Form,
  now: MonotonicTime,
  is_echo: fn(Form, Form) -> Bool,
) -> Set<Int> {
  claim every number in result { @can_answer(number, report, now, is_echo) }

  var numbers = Set<Int>()
  for tie in @ties {
    if not tie.any((_, write) => now < write.deadline and is_echo(write.form, report)) { continue }
    for write in writes {
      if tie.has(write.number) { numbers.add(write.number) }
    }
  }

  numbers
}

pub spec fn Ties.is_empty(self) -> Bool { @ties.is_empty() }

pub spec fn Ties.has(self, write: SentWrite<Form>) -> Bool {
  any tie in @ties {
    any _, each in tie { identical(each, write) }
  }
}

pub spec fn Ties.has_match(
  self,
  report: Form,
  now: MonotonicTime,
  is_echo: fn(Form, Form) -> Bool,
) -> Bool {
  any tie in @ties {
    any _, write in tie { now < write.deadline and is_echo(write.form, report) }
  }
}

pub spec fn Ties.can_answer(
  self,
  number: Int,
  report: Form,
  now: MonotonicTime,
  is_echo: fn(Form, Form) -> Bool,
) -> Bool {
  any tie in @ties {
    tie.has(number) and any _, write in tie { now < write.deadline and is_echo(write.form, report) }
  }
}
