// Reads a report as it was sent, and refuses one that's wrong whatever the diary holds.
import error
import json { Json }
import ./minutes { Stamp }
import ./spans { Span }
import ./state { Count, Counts }
import ./strokes { Stroke }

type SentCounts = Map<Text, Count> where it.size <= 1_000, "can have at most 1,000 names"
data SentMinute { at: Stamp, counts: SentCounts }
type SentMinutes = List<SentMinute> where it.size <= 10_080, "can have at most 10,080 minutes"
pub data SentReport is Json { from: Stamp, to: Stamp, minutes: SentMinutes }

// `active` has the minutes of `span` in which something was pressed.
pub data Report { span: Span, active: Map<Int, Counts> }
  where every minute, _ in active { span.has(minute) }

// Whether `report` has the span that was sent, and the counts of each minute that has any.
pub spec fn Report.is_all_of(self, sent: SentReport) -> Bool {
  @span.from == sent.from.minute
    and @span.to == sent.to.minute
    and every entry in sent.minutes {
      read_counts(entry.counts) is some(counts)
        and @active.get(entry.at.minute) == if counts.is_empty() { none } else { some(counts) }
    }
    and every minute, _ in @active { sent.minutes.any(entry => entry.at.minute == minute) }
}

pub fn Report.strokes(self) -> Set<Stroke> {
  var found = Set<Stroke>()
  for _, counts in @active {
    for (stroke, _) in counts { found.add(stroke) }
  }

  found
}

pub fn read_report(sent: SentReport) -> Report {
  claim if succeeds { result.is_all_of(sent) }
  claim succeeds
    == (sent.from.minute < sent.to.minute and every index, entry in sent.minutes {
      sent.from.minute <= entry.at.minute < sent.to.minute
        and read_counts(entry.counts) is not none
        and every earlier in 0..index { sent.minutes[earlier].at.minute != entry.at.minute }
    })

  span = Span { from: sent.from.minute, to: sent.to.minute }
  if span.from >= span.to {
    fail error.bad_request("from must be before to", code: "empty_span")
  }

  // This has the idle minutes too, so that a repeat of one is found.
  var listed = Map<Int, Counts>()
  for index, entry in sent.minutes {
    invariant every done in 0..index {
      span.has(sent.minutes[done].at.minute)
        and listed.has(sent.minutes[done].at.minute)
        and identical(
          listed.get(sent.minutes[done].at.minute),
          read_counts(sent.minutes[done].counts),
        )
        and every earlier in 0..done {
          sent.minutes[earlier].at.minute != sent.minutes[done].at.minute
        }
    }

    invariant every minute: Int {
      if listed.has(minute) {
        any done in 0..index { sent.minutes[done].at.minute == minute }
      }
    }

    if not span.has(entry.at.minute) {
      fail error.bad_request("minutes[{index}] isn't between from and to", code: "outside_span")
    }

    if listed.has(entry.at.minute) {
      fail error.bad_request("minutes[{index}] is listed twice", code: "repeated_minute")
    }

    // The name isn't repeated in the message, which is logged, since it may be typed text.
    listed[entry.at.minute] = read_counts(entry.counts) else fail error.bad_request(
      "minutes[{index}] has a name that isn't a key",
      code: "unknown_key",
    )
  }

  Report { span, active: active_in_time_order(listed) }
}

// Leaves out the idle minutes. The rest are sorted, so the order of their listing isn't stored.
fn active_in_time_order(take listed: Map<Int, Counts>) -> Map<Int, Counts> {
  claim every minute: Int {
    is_active = (old listed).get(minute) is some(counts) and not counts.is_empty()
    identical(result.get(minute), if is_active { (old listed).get(minute) } else { none })
  }

  listed.retain((_, counts) => not counts.is_empty())
  Map.of(listed.keys().sorted(), minute => (minute, listed[minute]))
}

// The result is sorted, so the order in which keys were first pressed isn't kept.
fn read_counts(sent: Map<Text, Count>) -> Counts? {
  claim (result is not none) == every name, _ in sent { Stroke.parse(name) is not none }
  claim if result is some(counts) {
    counts.is_sorted() and every (_, count) in counts { count > 0 }
  }

  // Each stroke is counted as often as was sent, under all of its spellings.
  claim if result is some(counts) {
    every stroke: Stroke {
      counts.sum(it => if it.0 == stroke { it.1 } else { 0 })
        == sent.entry_list()
          .sum(it => if Stroke.parse(it.key) == stroke { Int(it.value) } else { 0 })
    }
  }

  var totals = Map<Stroke, Int>()
  for name, count in sent {
    invariant every _, total in totals { total > 0 }
    invariant every wanted: Stroke {
      totals.entry_list().sum(it => if it.key == wanted { it.value } else { 0 })
          + _rest.entry_list()
            .sum(it => if Stroke.parse(it.key) == wanted { Int(it.value) } else { 0 })
        == sent.entry_list()
          .sum(it => if Stroke.parse(it.key) == wanted { Int(it.value) } else { 0 })
    }

    stroke = try Stroke.parse(name)
    if count > 0 { totals.get_or_insert(stroke, 0) += count }
  }

  totals.map((stroke, count) => (stroke, count)).sorted()
}
