// A slow, plain diary that's written from SPEC.md and README.md, and calls none of the server's
// code. src/scenes/plain_diary.tests compares the two. Its whole world is the 24 minutes around one
// midnight.

pub const world_size = 24
pub const midnight = 12

pub type Minute = Int where 0 <= it < world_size
pub type Computer = desk | laptop
pub type Keyboard = qwerty | colemak

// What's really done in a minute, whether or not it's ever reported.
pub type Doing = nothing | typing | capitalizing | cutting

pub data Model {
  since: [Minute; 2],
  until: [Int; 2] = [1_000_000; 2],
  min_break: Int,
  reported: Map<(Computer, Int), Doing> = Map(),
  switches: Map<(Computer, Int), Keyboard> = Map(),
}

pub fn Model.owes(self, computer: Computer, minute: Int) -> Bool {
  @since[Int(computer)] <= minute < @until[Int(computer)]
}

pub fn Model.is_active(self, minute: Int) -> Bool {
  Computer.all.any(it => @reported.get((it, minute)) is some(doing) and doing is not :nothing)
}

pub fn Model.is_awaited(self, minute: Int) -> Bool {
  Computer.all.any(it => @owes(it, minute) and not @reported.has((it, minute)))
}

// Only the first of the two days is over.
pub fn Model.is_confirmed(self, from: Int, to: Int) -> Bool {
  to <= midnight and not minutes_in(from, to).any(it => @is_awaited(it))
}

pub fn Model.is_rest(self, minute: Int) -> Bool {
  Computer.all.any(it => @owes(it, minute)) and not @is_active(minute) and not @is_awaited(minute)
}

pub fn Model.is_in_break(self, minute: Int) -> Bool {
  minutes_in(minute - @min_break + 1, minute + 1).any(start => {
    minutes_in(start, start + @min_break).all(it => @is_rest(it))
  })
}

// Whether the minute is active, or lies between two that are less than a break apart.
pub fn Model.is_in_stretch(self, minute: Int) -> Bool {
  minutes_in(0, minute + 1).any(
    before => @is_active(before) and {
      minutes_in(minute, before + @min_break + 1).any(after => @is_active(after))
    }
  )
}

// Whether a minute of the stretch, or one within a break's length of it, is awaited.
pub fn Model.may_change(self, from: Int, to: Int) -> Bool {
  minutes_in(from - @min_break, to + @min_break).any(it => @is_awaited(it))
}

pub fn Model.is_ranking_confirmed(self, from: Int, to: Int) -> Bool {
  @is_confirmed(from, to)
    and not runs_where(0, world_size, it => @is_in_stretch(it))
      .any(run => run.0 < to and from < run.1 and @may_change(run.0, run.1))
}

// With the default weights. `proposed` takes the place of every recorded layout.
pub fn Model.effort(self, minute: Int, proposed: Keyboard? = none) -> Int {
  Computer.all.sum(computer => {
    var keyboard: Keyboard? = none
    for earlier in 0..=minute { keyboard = @switches.get((computer, earlier)) else keyboard }
    match (@reported.get((computer, minute)), proposed else keyboard) {
      (some(:typing), some(:qwerty)) => 3 * 16   // s is under the left ring finger
      (some(:typing), some(:colemak)) => 3 * 11  // and here the middle one
      (some(:typing), none) => 3 * 15
      (some(:capitalizing), some(_)) => 2 * ((20 + 4 + 5 + 10) + 20)
      (some(:capitalizing), none) => 2 * ((15 + 5) + 15)
      (some(:cutting), some(_)) => (20 + 10 + 5 + 10) + (16 + 4)
      (some(:cutting), none) => (15 + 5) + 15
      else => 0
    }
  })
}

pub fn Model.keys(self, minute: Int) -> Int {
  Computer.all.sum(computer => match @reported.get((computer, minute)) {
    some(:typing) => 3
    some(:capitalizing) => 2
    else => 0
  })
}

pub fn Model.shortcuts(self, minute: Int) -> Int {
  Computer.all.count(computer => @reported.get((computer, minute)) is some(:cutting))
}

pub fn minutes_in(from: Int, to: Int) -> List<Int> {
  List.filled_by(max(to - from, 0), index => from + index)
}

// Each longest run of minutes from `from` up to `to` that pass `test`, as its start and its end.
pub fn runs_where(from: Int, to: Int, passes: fn(Int) -> Bool) -> List<(Int, Int)> {
  inside = minutes_in(from, to).filter(minute => passes(minute))
  starts = inside.filter(minute => not inside.has(minute - 1))
  ends = inside.filter(minute => not inside.has(minute + 1))
  List.filled_by(starts.size, index => (starts[index], ends[index] + 1))
}
