// Makes a kernel and uses all of it, and fails if that adds to the process's resident memory. It
// only runs on Linux.
import io
import rendezvous { Kernel }

// Every task has an entry, and selects it with a deadline.
fn deadlines(edit kernel: Kernel<Int>, size: u32) {
  for number in 0..size {
    server = kernel.spawn()
    kernel.select(server, [kernel.add_entry(server).open()], :until(1 + number))
  }
}

fn resident_kib() -> Int {
  text = io.read("/proc/self/smaps_rollup").utf8_lossy()
  line = text.lines().first_where(each => each.starts_with("Rss:")) else panic("no Rss line")
  line.words().get(1)?.to_int() else panic("Rss isn't a number")
}

fn main() -> u8 {
  size: u32 = 5_000_000
  var kernel = Kernel<Int>(size, size)
  made = resident_kib()
  deadlines(edit kernel, size)
  growth = resident_kib() - made
  Console.print("{made} KiB once made, and {growth} KiB more in use")

  // Asking now keeps the kernel from being freed before it's measured.
  if kernel.next_deadline() == 1 and growth < 1024 { 0 } else { 1 }
}
