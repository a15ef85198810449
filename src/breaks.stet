// Finds the real breaks and the unbroken stretches in a timeline. In each function, `marks[0]` is
// about the minute `first`. src/break_survey.stet gives them a timeline that goes past midnight.
import ./spans { Span }
import ./timeline { Mark }

spec fn is_all_rest(marks: [Mark], from: Int, to: Int) -> Bool {
  0 <= from and to <= marks.size and every at in from..to { marks[at].status() is :rest }
}

// Whether `stretch` begins and ends with an active minute, and has no pause as long as a break.
spec fn is_unbroken(stretch: Span, marks: [Mark], first: Int, min_break: Int) -> Bool {
  first <= stretch.from < stretch.to <= first + marks.size
    and marks[stretch.from - first].is_active
    and marks[stretch.to - first - 1].is_active
    and every at in stretch.from - first..stretch.to - first {
      any next in at..stretch.to - first { next < at + min_break and marks[next].is_active }
    }
}

// A real break is a run of at least `min_break` minutes of rest.
pub fn breaks_of(marks: [Mark], first: Int, min_break: Int) -> List<Span> {
  claim every found in result {
    found.to - found.from >= min_break and is_all_rest(marks, found.from - first, found.to - first)
  }

  // One rest is one break: it's never cut short, split in two or listed twice.
  claim every found in result {
    not is_all_rest(marks, found.from - first - 1, found.from - first)
      and not is_all_rest(marks, found.to - first, found.to - first + 1)
  }

  claim spans.are_apart(result)

  // No real break is missed.
  claim every start in 0..marks.size, at in start..start + min_break {
    if is_all_rest(marks, start, start + min_break) { spans.covers(result, first + at) }
  }

  rests = spans.runs_of(marks.map(mark => mark.status() is :rest), first)
  rests.filter(rest => rest.size() >= min_break)
}

// A stretch runs from one active minute to another, and goes on through any pause that's shorter
// than a break.
pub fn stretches_of(marks: [Mark], first: Int, min_break: Int) -> List<Span> {
  require min_break >= 1
  claim every stretch in result { is_unbroken(stretch, marks, first, min_break) }
  claim every at in 0..marks.size {
    if marks[at].is_active { spans.covers(result, first + at) }
  }

  claim every index in 1..result.size { result[index].from - result[index - 1].to >= min_break }

  var stretches = List<Span>()
  for at, mark in marks {
    if not mark.is_active { continue }
    minute = first + at
    if stretches.last() is some(last) and minute - last.to < min_break {
      stretches[stretches.size - 1].to = minute + 1
    } else {
      stretches.push(Span { from: minute, to: minute + 1 })
    }
  }

  stretches
}

// Whether `stretch` and a break's length on either side of it are in `marks`, and all reported.
pub fn is_reported_around(stretch: Span, marks: [Mark], first: Int, min_break: Int) -> Bool {
  require stretch.from <= stretch.to and min_break >= 1
  claim result == every at in stretch.from - min_break - first..stretch.to + min_break - first {
    0 <= at < marks.size and not marks[at].is_unconfirmed
  }

  around =
    marks.slice(stretch.from - min_break - first, stretch.to + min_break - first) else return false
  not around.any(mark => mark.is_unconfirmed)
}
