# Notes

## Open questions about the spec

- **Does a silence that isn't confirmed end a stretch?** It's never called rest or a break. But a
  laptop that stays shut for a week shouldn't turn that week into one stretch, so a stretch ends
  there, and is marked unconfirmed. Later reports can only make it longer.
- **Is there more than one owner?** Taken as no: one server keeps one person's diary.

## Rules that must always hold

1. A minute counts as rest only if every computer that I was using has reported it, and none of
   them was active.
2. Nothing is counted twice: not a minute in which I used two computers, and not a report that was
   sent again.
3. A minute that one of my computers hasn't reported yet is marked unconfirmed.
4. Trying another layout never changes my history, and what was recorded stays as it was.
5. Each keystroke is charged to the finger that pressed it, by the layout that its computer had at
   the time, and no effort goes missing from a total.
6. My coach sees daily totals and rest patterns, and nothing else. A computer's token only reports
   for that computer.
7. What I typed is never stored: only how often each key was pressed in a minute.
