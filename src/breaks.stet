// Finds the real breaks and the unbroken stretches in a timeline. In each function, `marks[0]` is
// about the minute `first`.
import ./spans { Span }
import ./timeline { Mark }

// A real break is a run of at least `min_break` minutes of rest.
pub fn breaks_of(marks: [Mark], first: Int, min_break: Int) -> List<Span> {
  rests = spans.runs_of(marks.map(mark => mark.status() is :rest), first)
  rests.filter(rest => rest.size() >= min_break)
}

// A stretch runs from one active minute to another, and goes on through any pause that's shorter
// than a break.
pub fn stretches_of(marks: [Mark], first: Int, min_break: Int) -> List<Span> {
  var stretches = List<Span>()
  for at, mark in marks {
    if not mark.is_active { continue }
    minute = first + at
    if stretches.last() is some(last) and minute - last.to < min_break {
      stretches[stretches.size - 1].to = minute + 1
    } else {
      stretches.push(Span { from: minute, to: minute + 1 })
    }
  }

  stretches
}

// A stretch can still change until it has been reported along with a break's length on either side.
pub fn is_confirmed(stretch: Span, marks: [Mark], first: Int, min_break: Int) -> Bool {
  around =
    marks.slice(stretch.from - min_break - first, stretch.to + min_break - first) else return false
  not around.any(mark => mark.is_unconfirmed)
}
