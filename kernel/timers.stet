// At most one timer for each task, in a heap of fixed size. The heap knows where each task's timer
// is, so one that's canceled is taken out at once and leaves nothing behind.

import ./chains { Slot }

// The ticket breaks a tie between deadlines, and the lower one goes first.
pub data Timer { deadline: Int, ticket: Int, task: Slot }

fn Timer.is_before(self, other: Timer) -> Bool {
  (@deadline, @ticket) < (other.deadline, other.ticket)
}

// Four children to a node halve a binary heap's depth, and with it the misses in the cache.
const arity = 4

// The position of a task that has no timer.
const unset: u32 = 0xffff_ffff

// Only the first `size` timers in the heap are set.
pub type Timers { heap: List<Timer>, size: Size, positions: List<u32> }

pub fn Timers.new(tasks: u32) -> Timers {
  Timers {
    heap: List.filled(tasks, Timer { deadline: 0, ticket: 0, task: 0 }),
    size: 0,
    positions: List.filled(tasks, unset),
  }
}

pub fn Timers.earliest(self) -> Timer? {
  if @size == 0 { none } else { @heap[0] }
}

// Sets a timer for a task that has none.
pub fn Timers.set(edit self, timer: Timer) {
  @size += 1
  @place(timer, @raise_gap(@size - 1, timer))
}

// Does nothing if the task has no timer.
pub fn Timers.cancel(edit self, task: Slot) {
  gap = @positions[task]
  if gap == unset { return }

  @positions[task] = unset
  @size -= 1
  if gap == @size { return }

  last = @heap[@size]
  raised = @raise_gap(gap, last)
  @place(last, if raised == gap { @lower_gap(gap, last) } else { raised })
}

// Moves a gap toward the root until the timer could fill it, and returns where it stopped.
fn Timers.raise_gap(edit self, start: Int, timer: Timer) -> Int {
  var gap = start
  while gap > 0 {
    parent = (gap - 1) / arity
    if not timer.is_before(@heap[parent]) { break }
    @place(@heap[parent], gap)
    gap = parent
  }

  gap
}

// The same, toward the leaves.
fn Timers.lower_gap(edit self, start: Int, timer: Timer) -> Int {
  var gap = start
  while @earliest_child(gap) is some(child) and @heap[child].is_before(timer) {
    @place(@heap[child], gap)
    gap = child
  }

  gap
}

fn Timers.earliest_child(self, parent: Int) -> Int? {
  first = parent * arity + 1
  if first >= @size { return none }

  var earliest = first
  for child in first + 1..min(first + arity, @size) {
    if @heap[child].is_before(@heap[earliest]) { earliest = child }
  }

  earliest
}

fn Timers.place(edit self, timer: Timer, position: Int) {
  @heap[position] = timer
  @positions[timer.task] = u32(position)
}
