// At most one timer for each task, in a heap of fixed size. The heap knows where each task's timer
// is, so one that's cancelled is taken out at once and leaves nothing behind.

import ./chains { Slot }
import ./tables { resident_list }

// The ticket breaks a tie between deadlines, and the lower one goes first.
pub data Timer { deadline: Int, ticket: Int, task: Slot }

fn Timer.is_before(self, other: Timer) -> Bool {
  (@deadline, @ticket) < (other.deadline, other.ticket)
}

// Four children to a node halve a binary heap's depth, and with it the misses in the cache.
const arity = 4

// The position of a task that has no timer.
const unset: u32 = 0xffff_ffff

// Only the first `size` timers in the heap are set.
pub type Timers { heap: List<Timer>, size: Size, positions: List<u32> }

pub spec fn Timers.of(self, task: Slot) -> Timer? {
  opaque
  position = try @positions.get(task)
  if position == unset { none } else { @heap.get(position) }
}

pub spec fn Timers.is_valid(self) -> Bool {
  opaque
  @is_valid_around(none)
}

pub spec fn goes_before(one: Timer, other: Timer) -> Bool {
  one.deadline < other.deadline or (one.deadline == other.deadline and one.ticket < other.ticket)
}

// A position in the heap that's yet to be filled, and the task whose timer is waiting for a place.
spec data Gap { at: Int, task: Slot }

spec fn parent_of(position: Int) -> Int { (position - 1) / arity }

// The heap and the positions agree, and no timer goes before its parent.
spec fn Timers.is_valid_around(self, gap: Gap?) -> Bool {
  at = gap?.at else -1
  @heap.size == @positions.size
    and @size <= @heap.size <= unset
    and (gap is none or 0 <= at < @size)
    and (every i in 0..@size {
      i == at
        or (@positions.get(@heap[i].task) is some(position)
          and position == i
          and @heap[i].task != gap?.task)
    })
    and (every task, position in @positions {
      position == unset
        or (gap is some(g) and g.task == task)
        or (position < @size and position != at and @heap[position].task == task)
    })
    and every i in 1..@size {
      above = if parent_of(i) == at { parent_of(at) } else { parent_of(i) }
      i == at or (at == 0 and parent_of(i) == 0) or not goes_before(@heap[i], @heap[above])
    }
}

spec fn Timers.fits_under_parent(self, at: Int, timer: Timer) -> Bool {
  at == 0 or (@heap.get(parent_of(at)) is some(parent) and not goes_before(timer, parent))
}

spec fn Timers.fits_over_children(self, at: Int, timer: Timer) -> Bool {
  every i in 1..min(@size, @heap.size) { parent_of(i) != at or not goes_before(@heap[i], timer) }
}

spec fn Timers.has_same_timers(self, before: Timers, but: Slot) -> Bool {
  @size == before.size and every task: Slot { task == but or @of(task) == before.of(task) }
}

proof fn root_is_earliest(timers: Timers, at: Int) {
  require timers.is_valid_around(none), 0 <= at < timers.size
  decreases at
  claim not goes_before(timers.heap[at], timers.heap[0])

  if at > 0 { root_is_earliest(timers, parent_of(at)) }
}

proof fn has_room_for(timers: Timers, task: Slot) {
  require timers.is_valid_around(none), timers.positions.get(task) == unset
  claim timers.size < timers.heap.size

  set = timers.heap[..timers.size]
  pigeonhole_in_range(set, timer => timer.task, 0, timers.heap.size)
  prove if timers.size == timers.heap.size {
    any timer in set { timer.task == task }
  }
}

pub fn Timers.new(tasks: u32) -> Timers {
  claim result.is_valid() and every task: Slot { result.of(task) is none }

  Timers {
    heap: resident_list(tasks, () => Timer { deadline: 0, ticket: 0, task: 0 }),
    size: 0,
    positions: resident_list(tasks, () => unset),
  }
}

pub fn Timers.earliest(self) -> Timer? {
  claim if @is_valid() and result is some(first) { @of(first.task) == first }
  claim every task: Slot {
    if @is_valid() and @of(task) is some(timer) {
      result is some(first) and not goes_before(timer, first)
    }
  }

  prove every at in 0..@size {
    if @is_valid_around(none) { not goes_before(@heap[at], @heap[0]) }
  } by {
    // Each timer goes no earlier than its parent, and so no earlier than the root.
    root_is_earliest(self, at)
  }

  if @size == 0 { none } else { @heap[0] }
}

// Sets a timer for a task that has none.
pub fn Timers.set(edit self, timer: Timer) {
  claim if (old self).is_valid() and (old self).of(timer.task) is none {
    @is_valid() and every task: Slot {
      @of(task) == if task == timer.task { some(timer) } else { (old self).of(task) }
    }
  }

  proof if @is_valid() and @positions.get(timer.task) == unset { has_room_for(self, timer.task) }
  @size += 1
  @place(timer, @raise_gap(@size - 1, timer))
}

// Does nothing if the task has no timer.
pub fn Timers.cancel(edit self, task: Slot) {
  claim if (old self).is_valid() {
    @is_valid() and every each: Slot {
      @of(each) == if each == task { none } else { (old self).of(each) }
    }
  }

  gap = @positions[task]
  if gap == unset { return }

  @positions[task] = unset
  @size -= 1
  if gap == @size { return }

  last = @heap[@size]
  raised = @raise_gap(gap, last)
  @place(last, if raised == gap { @lower_gap(gap, last) } else { raised })
}

// Moves a gap toward the root until the timer could fill it, and returns where it stopped.
fn Timers.raise_gap(edit self, start: Int, timer: Timer) -> Int {
  spec was_valid = (old self).is_valid_around(Gap { at: start, task: timer.task })

  claim if was_valid {
    @is_valid_around(Gap { at: result, task: timer.task })
      and @has_same_timers(old self, timer.task)
      and @fits_under_parent(result, timer)
      and if result == start {
        identical(self, old self)
      } else {
        @fits_over_children(result, timer)
      }
  }

  var gap = start
  while gap > 0 {
    invariant gap <= start
    invariant if was_valid {
      @is_valid_around(Gap { at: gap, task: timer.task })
        and @has_same_timers(old self, timer.task)
        and if gap == start { identical(self, old self) } else { @fits_over_children(gap, timer) }
    }

    parent = (gap - 1) / arity
    if not timer.is_before(@heap[parent]) { break }
    @place(@heap[parent], gap)
    gap = parent
  }

  gap
}

// The same, toward the leaves.
fn Timers.lower_gap(edit self, start: Int, timer: Timer) -> Int {
  spec was_valid = (old self).is_valid_around(Gap { at: start, task: timer.task })
    and (old self).fits_under_parent(start, timer)

  claim if was_valid {
    @is_valid_around(Gap { at: result, task: timer.task })
      and @has_same_timers(old self, timer.task)
      and @fits_under_parent(result, timer)
      and @fits_over_children(result, timer)
  }

  var gap = start
  while @earliest_child(gap) is some(child) and @heap[child].is_before(timer) {
    @place(@heap[child], gap)
    gap = child
  }

  gap
}

fn Timers.earliest_child(self, parent: Int) -> Int? {
  claim if parent >= 0 and @size <= @heap.size {
    if result is some(child) {
      0 < child < @size and parent_of(child) == parent and @fits_over_children(parent, @heap[child])
    } else {
      every i in 1..@size { parent_of(i) != parent }
    }
  }

  first = parent * arity + 1
  if first >= @size { return none }

  var earliest = first
  for child in first + 1..min(first + arity, @size) {
    if @heap[child].is_before(@heap[earliest]) { earliest = child }
  }

  earliest
}

fn Timers.place(edit self, timer: Timer, position: Int) {
  @heap[position] = timer
  @positions[timer.task] = u32(position)
}
