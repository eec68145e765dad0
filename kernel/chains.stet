// Doubly linked queues that are threaded through a fixed table of records. Any number of chains can
// share one Links, as long as no slot is in two of them at once.

// The position of a record in its table.
pub type Slot = u32

// Stands for "no slot". A table has at most this many records, so none of them is at this position.
const nil: Slot = 0xffff_ffff

pub type Chain { head: Slot, tail: Slot, pub readonly size: u32 }

pub fn Chain.new() -> Chain { Chain { head: nil, tail: nil, size: 0 } }

pub fn Chain.first(self) -> Slot? {
  if @head == nil { none } else { @head }
}

type Link { previous: Slot, next: Slot }

pub type Links { links: List<Link> }

pub fn Links.new(slots: u32) -> Links {
  Links { links: List.filled(slots, Link { previous: nil, next: nil }) }
}

// Puts every slot in one chain, such as a free list.
pub fn Links.chain_all(edit self) -> Chain {
  var chain = Chain()
  for slot in 0..@links.size { @push(edit chain, u32(slot)) }
  chain
}

// Adds a slot, which mustn't be in any chain, at the back.
pub fn Links.push(edit self, edit chain: Chain, slot: Slot) {
  @links[slot] = Link { previous: chain.tail, next: nil }
  if chain.tail == nil { chain.head = slot } else { @links[chain.tail].next = slot }
  chain.tail = slot
  chain.size += 1
}

// Takes out a slot, which has to be in this chain.
pub fn Links.remove(edit self, edit chain: Chain, slot: Slot) {
  Link { previous, next } = @links[slot]
  if previous == nil { chain.head = next } else { @links[previous].next = next }
  if next == nil { chain.tail = previous } else { @links[next].previous = previous }
  chain.size -= 1
}

pub fn Links.pop(edit self, edit chain: Chain) -> Slot? {
  slot = try chain.first()
  @remove(edit chain, slot)
  slot
}
