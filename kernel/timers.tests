import random

// Sixty tasks fill four levels of the heap, and eight deadlines make plenty of ties.
test "the earliest timer is the one that a search of a list finds" (seed: u32) {
  var rng = random.new(seed), timers = Timers(60), list = List<Timer>()
  for ticket in 0..200 {
    task = u32(rng.below(60))
    timers.cancel(task)
    list.retain(timer => timer.task != task)
    if rng.chance(0.7) {
      timer = Timer { deadline: rng.below(8), ticket, task }
      timers.set(timer)
      list.push(timer)
    }

    expect timers.earliest() == list.min_by(timer => (timer.deadline, timer.ticket))
  }

  for timer in list.sorted_by(each => each.deadline) {
    expect timers.earliest() == timer
    timers.cancel(timer.task)
  }

  expect timers.earliest() is none
}

test "every task can have a timer at once" {
  var timers = Timers(30)
  for task in 0..30 {
    timers.set(Timer { deadline: -task, ticket: task, task: u32(task) })
  }

  expect timers.earliest()?.task == 29
}
