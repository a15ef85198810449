// Runs of minutes, and sets of minutes that are kept as runs.

// The minutes from `from` up to `to`, which isn't included.
pub data Span { from: Int, to: Int }

pub fn Span.has(self, minute: Int) -> Bool { @from <= minute < @to }

pub fn Span.size(self) -> Int { @to - @from }

pub fn Span.includes(self, other: Span) -> Bool { @from <= other.from and other.to <= @to }

pub fn Span.overlaps(self, other: Span) -> Bool { max(@from, other.from) < min(@to, other.to) }

// The minutes that are in both, if there are any.
pub fn Span.overlap(self, other: Span) -> Span? {
  if not @overlaps(other) { return none }
  Span { from: max(@from, other.from), to: min(@to, other.to) }
}

pub fn covers(spans: [Span], minute: Int) -> Bool { spans.any(span => span.has(minute)) }

// Whether the spans are in order, with a gap between each two.
pub spec fn are_apart(spans: [Span]) -> Bool {
  every later in 0..spans.size, earlier in 0..later { spans[earlier].to < spans[later].from }
}

// Whether each span is a whole run of the minutes that they cover, in order.
pub spec fn are_joined(spans: [Span]) -> Bool {
  are_apart(spans) and every span in spans { span.from < span.to }
}

// Returns `spans` with the minutes of `added` too.
pub fn with_span(spans: [Span], added: Span) -> List<Span> {
  claim every minute: Int {
    covers(result, minute) == (covers(spans, minute) or added.has(minute))
  }

  claim every span in spans { result.any(wider => wider.includes(span)) }
  claim if are_joined(spans) and added.from < added.to { are_joined(result) }

  var earlier = List<Span>(), later = List<Span>(), joined = added
  for done, span in spans {
    invariant if are_joined(spans) and added.from < added.to {
      are_joined(earlier)
        and are_joined(later)
        and joined.from < joined.to
        and every kept in earlier { kept.to < joined.from }
        and every kept in later { joined.to < kept.from }
        and every next in done..spans.size {
          every kept in earlier { kept.to < spans[next].from }
            and every kept in later { kept.to < spans[next].from }
        }
    }

    if span.to < joined.from {
      earlier.push(span)
    } else if span.from > joined.to {
      later.push(span)
    } else {
      joined = Span { from: min(joined.from, span.from), to: max(joined.to, span.to) }
    }
  }

  earlier + [joined] + later
}

// Joined spans can't cover `wanted` between them, unless one does so alone.
pub proof fn one_covers_all(spans: [Span], wanted: Span) {
  require are_joined(spans) and wanted.from < wanted.to
  require every minute in wanted.from..wanted.to { covers(spans, minute) }
  claim spans.any(span => span.includes(wanted))

  prove every span in spans {
    if span.has(wanted.from) { span.includes(wanted) }
  } by {
    prove not covers(spans, span.to)
  }
}

// Says for each minute of `window` whether one of `spans` has it.
pub fn flags_of(spans: [Span], window: Span) -> List<Bool> {
  require window.from <= window.to
  claim result.size == window.to - window.from
  claim every at in 0..result.size { result[at] == covers(spans, window.from + at) }

  var flags = List.filled(window.size(), false)
  for span in spans {
    for minute in max(span.from, window.from)..min(span.to, window.to) {
      flags[minute - window.from] = true
    }
  }

  flags
}

// Says for each minute of `window` whether it's one of `minutes`.
pub fn flags_at(minutes: [Int], window: Span) -> List<Bool> {
  require window.from <= window.to
  claim result.size == window.to - window.from
  claim every at in 0..result.size { result[at] == minutes.has(window.from + at) }

  flags_of(minutes.map(minute => Span { from: minute, to: minute + 1 }), window)
}

// Whether all of `run` is flagged, and the minute on either side of it isn't.
pub spec fn is_whole_run(run: Span, flags: [Bool], first: Int) -> Bool {
  first <= run.from < run.to <= first + flags.size
    and every at in run.from - first..run.to - first { flags[at] }
    and (run.from == first or not flags[run.from - first - 1])
    and (run.to == first + flags.size or not flags[run.to - first])
}

// Returns each unbroken run of true flags, in order. `flags[0]` is about the minute `first`.
pub fn runs_of(flags: [Bool], first: Int) -> List<Span> {
  claim every run in result { is_whole_run(run, flags, first) }
  claim are_apart(result)
  claim every at in 0..flags.size {
    if flags[at] { covers(result, first + at) }
  }

  var runs = List<Span>(), start = 0
  for at, flag in flags {
    invariant 0 <= start <= at and (start == 0 or not flags[start - 1])

    invariant every inside in start..at { flags[inside] }
    invariant every earlier in 0..at {
      if flags[earlier] and (earlier < start or at == flags.size or not flags[at]) {
        covers(runs, first + earlier)
      }
    }

    if not flag {
      start = at + 1
    } else if at + 1 == flags.size or not flags[at + 1] {
      runs.push(Span { from: first + start, to: first + at + 1 })
    }
  }

  runs
}
