// Merges all devices into one timeline, which has a single mark for each minute.
import json { Json }
import ./spans { Span }

// What's known of one device. `active` lists the minutes in which it counted something.
pub data Source { in_service: Span, reported: List<Span>, active: List<Int> }

pub data Mark {
  is_tracked: Bool = false,      // Some device was in service.
  is_active: Bool = false,       // Some device counted something.
  is_unconfirmed: Bool = false,  // Some device in service hasn't reported.
}

pub type Status = active | rest | unconfirmed | untracked
pub Status is Json

// An active minute is active whatever the missing devices turn out to say.
pub fn Mark.status(self) -> Status {
  claim (result is :active) == @is_active
  claim (result is :rest) == (@is_tracked and not @is_active and not @is_unconfirmed)
  claim (result is :unconfirmed) == (@is_unconfirmed and not @is_active)

  if @is_active { return :active }
  if @is_unconfirmed { return :unconfirmed }
  if @is_tracked { :rest } else { :untracked }
}

pub spec fn is_true_of(mark: Mark, sources: [Source], minute: Int) -> Bool {
  mark.is_tracked == sources.any(source => source.in_service.has(minute))
    and mark.is_active == sources.any(source => source.active.has(minute))
    and mark.is_unconfirmed == sources.any(source => {
      source.in_service.has(minute) and not spans.covers(source.reported, minute)
    })
}

// Returns a mark for each minute of `window`.
pub fn marks_of(sources: [Source], window: Span) -> List<Mark> {
  require window.from <= window.to
  claim result.size == window.to - window.from
  claim every at in 0..result.size { is_true_of(result[at], sources, window.from + at) }

  // The owner is never told that they rested when they may have been typing.
  claim every at in 0..result.size {
    if result[at].status() is :rest {
      every source in sources {
        not source.active.has(window.from + at)
          and if source.in_service.has(window.from + at) {
            spans.covers(source.reported, window.from + at)
          }
      }
    }
  }

  var marks = List.filled(window.size(), Mark {})
  for done, source in sources {
    invariant every at in 0..marks.size { is_true_of(marks[at], sources[..done], window.from + at) }

    reported = spans.flags_of(source.reported, window)
    active = spans.flags_at(source.active, window)
    for at, edit mark in marks {
      in_service = source.in_service.has(window.from + at)
      if in_service { mark.is_tracked = true }
      if active[at] { mark.is_active = true }
      if in_service and not reported[at] { mark.is_unconfirmed = true }
    }
  }

  marks
}

// The parts of `window` that a device has yet to report.
pub fn Source.unreported(self, window: Span) -> List<Span> {
  claim every minute: Int {
    spans.covers(result, minute)
      == (window.has(minute) and @in_service.has(minute) and not spans.covers(@reported, minute))
  }

  owed = @in_service.overlap(window) else return []
  spans.runs_of(spans.flags_of(@reported, owed).map(is_reported => not is_reported), owed.from)
}

// The first four add up to the number of minutes.
pub data MinuteTotals is Json {
  active: Int,
  rest: Int,
  unconfirmed: Int,
  untracked: Int,
  active_unconfirmed: Int,  // The active minutes that another device may still add effort to.
}

pub fn minute_totals(marks: [Mark]) -> MinuteTotals {
  claim result.active + result.rest + result.unconfirmed + result.untracked == marks.size
  claim result.active == marks.count(mark => mark.is_active)
  claim result.rest
    == marks.count(mark => mark.is_tracked and not mark.is_active and not mark.is_unconfirmed)
  claim result.unconfirmed == marks.count(mark => mark.is_unconfirmed and not mark.is_active)
  claim result.unconfirmed + result.active_unconfirmed == marks.count(mark => mark.is_unconfirmed)
  claim result.are_all_reported() == every mark in marks { not mark.is_unconfirmed }
  claim (result.untracked == 0) == every mark in marks { mark.status() is not :untracked }

  MinuteTotals {
    active: marks.count(mark => mark.status() is :active),
    rest: marks.count(mark => mark.status() is :rest),
    unconfirmed: marks.count(mark => mark.status() is :unconfirmed),
    untracked: marks.count(mark => mark.status() is :untracked),
    active_unconfirmed: marks.count(mark => mark.is_active and mark.is_unconfirmed),
  }
}

pub fn MinuteTotals.are_all_reported(self) -> Bool {
  @unconfirmed == 0 and @active_unconfirmed == 0
}
