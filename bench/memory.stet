// Makes a kernel and uses all of it, and fails if that adds to the process's resident memory. Each
// load needs a process of its own, or it could be given pages that an earlier one has used. This
// only runs on Linux.
import io
import rendezvous { Kernel }

type Load = deadlines | small_calls | large_calls

// Every task has an entry, and selects it with a deadline.
fn deadlines(edit kernel: Kernel<Int>, size: u32) {
  for number in 0..size {
    server = kernel.spawn()
    kernel.select(server, [kernel.add_entry(server).open()], :until(1 + number))
  }
}

// A server's children each add an entry, and call it with a value and a deadline. Half of them are
// accepted and forwarded, and then the family is cancelled and the server retires an entry.
fn calls<Value: Owned + Copy>(edit kernel: Kernel<Value>, size: u32, value: Value) {
  server = kernel.spawn()
  door = kernel.add_entry(server)
  for number in 1..size {
    caller = kernel.spawn(server)
    entry = kernel.add_entry(caller)
    kernel.call(caller, door, value, until: number)
    if number % 2 == 0 {
      kernel.select(server, [door.open()])
      _ = kernel.next()
      kernel.forward(server, entry)
    }
  }

  kernel.cancel(server)
  kernel.retire_entry(server, door)
}

fn resident_kib() -> Int {
  text = io.read("/proc/self/smaps_rollup").utf8_lossy()
  line = text.lines().first_where(each => each.starts_with("Rss:")) else panic("no Rss line")
  line.words().get(1)?.to_int() else panic("Rss isn't a number")
}

fn growth_kib<Value: Owned, E>(size: u32, load: fn(edit Kernel<Value>, u32) fails E) -> Int {
  var kernel = Kernel<Value>(size, size)
  made = resident_kib()
  load(edit kernel, size)
  growth = resident_kib() - made

  // Using the kernel here also keeps it from being freed before it's measured.
  _ = kernel.spawn() catch :too_many_tasks { return growth }
  panic("the load left a record unused")
}

fn main() -> u8 {
  [arg] = Env.args() else panic("usage: memory LOAD")
  load = Load.from_name(arg.utf8_lossy()) else panic("no such load")
  growth = match load {
    :deadlines => growth_kib<Int>(5_000_000, (edit kernel, size) => deadlines(edit kernel, size))
    :small_calls => growth_kib<Int>(5_000_000, (edit kernel, size) => calls(edit kernel, size, 1))
    :large_calls =>
      growth_kib<[u8; 32_768]>(50, (edit kernel, size) => calls(edit kernel, size, [1; 32_768]))
  }

  Console.print("{load}: {growth} KiB more in use")
  if growth < 1024 { 0 } else { 1 }
}
