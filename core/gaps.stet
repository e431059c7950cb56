// Keeps track of which of a writer's gaps are still open, in memory that follows how many are. Each
// call takes at most logarithmic time, amortized, whatever the sequence in which the gaps are
// filled or dropped.

import ./limits { width_limit }

// Some bits that a writer has reserved. Use it only with that writer, since nothing else tells it
// from another writer's gap with the same place and history.
pub type Gap {
  // Gaps are numbered as they're reserved, and a cut winds the count back. The number has two uses.
  // It's part of the gap's identity, which tells it from a gap of a writer with another history.
  // It's also a guess at the gap's slot, which `find_open` tries before it searches.
  serial: Size,
  // How many cuts came before it. After a cut, a new gap can have the serial number, place and
  // width of one that was dropped, and only this tells them apart.
  era: Int,
  pub readonly position: Size,
  pub readonly width: Size,
} where width <= width_limit

// Returns the position just after the gap, which is where a length that it holds usually counts
// from.
pub fn Gap.end(self) -> Int { @position + @width }

// A list that hasn't held more slots than this isn't shrunk, so that a steady stream keeps its
// allocation.
const max_idle_slots = 4096

// How many of the last slots are tried before a binary search.
const recent_slots = 4

type Slot { gap: Gap, is_open: Bool } where gap.width > 0

fn Slot.holds_open(self, gap: Gap) -> Bool { @is_open and @gap == gap }

// The slots are in the sequence of the stream. A filled gap keeps its slot until the list is
// cleared or shrunk.
pub type Gaps {
  slots: List<Slot>,
  first_open: Size,
  open_count: Size,
  // The most slots that the list has held since it was last shrunk, which its memory follows.
  most_slots: Size,
  next_serial: Size,
  pub readonly era: Int,
}
  claim @first_open <= @slots.size <= @most_slots
  claim every i in 0..@first_open { not @slots[i].is_open }
  claim @first_open == @slots.size or @slots[@first_open].is_open
  claim @open_count == @slots.count(slot => slot.is_open)
  // There can't have been more gaps than bits, which keeps the serial numbers from overflowing.
  claim every slot in @slots { slot.gap.serial <= slot.gap.position }
  claim every slot in @slots { slot.gap.era <= @era }
  // No two gaps overlap.
  claim every i in 0..@slots.size {
    every j in 0..i { @slots[j].gap.end() <= @slots[i].gap.position }
  }

pub fn Gaps.new() -> Gaps {
  claim every gap: Gap { not result.is_open(gap) }

  Gaps { slots: [], first_open: 0, open_count: 0, most_slots: 0, next_serial: 0, era: 0 }
}

pub fn Gaps.is_open(self, gap: Gap) -> Bool {
  claim result == any slot in @slots { slot.holds_open(gap) }

  @find_open(gap) is not none
}

// Returns the index of the gap's slot, or none if it isn't open.
inline fn Gaps.find_open(self, gap: Gap) -> Int? {
  claim if result is some(index) { 0 <= index < @slots.size and @slots[index].holds_open(gap) }
  claim every i in 0..@slots.size {
    if @slots[i].holds_open(gap) { result == i }
  }

  // Neighboring slots have consecutive serial numbers, unless a shrink removed some between them.
  last = try @slots.last()
  guess = @slots.size - 1 - (last.gap.serial - gap.serial)
  if @slots.get(guess) is some(slot) and slot.holds_open(gap) { return guess }

  index = @count_before(gap.position)
  if @slots.get(index) is some(slot) and slot.holds_open(gap) { index } else { none }
}

// Counts the slots that end at or before this position.
fn Gaps.count_before(self, position: Int) -> Int {
  claim 0 <= result <= @slots.size
  claim every i in 0..@slots.size { (i < result) == (@slots[i].gap.end() <= position) }

  // Most cuts drop just the last record, and so needn't search all the gaps that are kept.
  for index in reverse max(@slots.size - recent_slots, 0)..@slots.size {
    if @slots[index].gap.end() <= position { return index + 1 }
  }

  @slots.partition_point(slot => slot.gap.end() <= position)
}

// Returns the earliest open gap.
pub fn Gaps.first(self) -> Gap? {
  claim if result is some(first) { @is_open(first) }
  claim every gap: Gap {
    if @is_open(gap) { result is some(first) and first.position <= gap.position }
  }

  @slots.get(@first_open)?.gap
}

// A gap of no bits overlaps no byte and has nothing to wait for, so it's never open.
pub fn Gaps.open(edit self, position: Size, width: Size) -> Gap {
  require @slots.size == 0 or @slots[@slots.size - 1].gap.end() <= position
  require @next_serial <= position, width <= width_limit
  claim result.position == position and result.width == width
  claim not (old self).has_passed(result, position)
  claim every gap: Gap {
    @is_open(gap) == ((old self).is_open(gap) or gap == result and width > 0)
  }

  claim if (old self).are_before(position) { @are_before(position + width) }
  claim if (old self).is_compact() { @is_compact() }

  gap = Gap { serial: @next_serial, era: @era, position, width }
  if width > 0 {
    @slots.push(Slot { gap, is_open: true })
    @open_count += 1
    @most_slots = max(@most_slots, @slots.size)
    @next_serial += 1
  }

  gap
}

// Returns false if the gap isn't open.
pub fn Gaps.close(edit self, closed: Gap) -> Bool {
  claim result == (old self).is_open(closed)
  claim if result { @is_compact() } else { identical(self, old self) }
  claim every gap: Gap { @is_open(gap) == ((old self).is_open(gap) and gap != closed) }
  claim every gap: Gap {
    if result and @is_open(gap) { gap.end() <= closed.position or closed.end() <= gap.position }
  }

  claim every position: Int {
    if (old self).are_before(position) { @are_before(position) }
  }

  index = @find_open(closed) else return false
  @slots[index].is_open = false
  @open_count -= 1
  while @slots.get(@first_open) is some(slot) and not slot.is_open { @first_open += 1 }

  @clear_if_none_open()
  @shrink_if_sparse()
  true
}

// Returns the open gap that has bits both before this position and from it on.
pub fn Gaps.open_across(self, position: Int) -> Gap? {
  claim if result is some(gap) { @is_open(gap) and gap.position < position < gap.end() }
  claim every gap: Gap {
    if @is_open(gap) and gap.position < position < gap.end() { result is not none }
  }

  slot = try @slots.get(@count_before(position))
  if slot.is_open and slot.gap.position < position { slot.gap } else { none }
}

// Forgets every gap that has a bit at or after this position.
pub fn Gaps.cut_to(edit self, position: Size) {
  claim every gap: Gap {
    @is_open(gap) == ((old self).is_open(gap) and gap.end() <= position)
  }

  claim @are_before(position) and @era == old @era + 1 and @is_compact()

  while @slots.last() is some(slot) and slot.gap.end() > position {
    invariant @slots.size <= (old @slots).size and @slots == (old @slots)[..@slots.size]
    invariant @open_count == @slots.count(each => each.is_open)
    invariant every i in @slots.size..(old @slots).size { (old @slots)[i].gap.end() > position }

    if slot.is_open { @open_count -= 1 }
    @slots.pop()
  }

  @first_open = min(@first_open, @slots.size)
  @clear_if_none_open()

  // The numbering goes on from the last slot, so it starts again if the list was just cleared. That
  // keeps it within the bits, and keeps the guess in `find_open` right.
  @next_serial = if @slots.last() is some(slot) { slot.gap.serial + 1 } else { 0 }
  @era += 1
  @shrink_if_sparse()
}

// Empties the list whenever no gap is open. It keeps its room for the next gaps.
inline fn Gaps.clear_if_none_open(edit self) {
  claim every gap: Gap { @is_open(gap) == (old self).is_open(gap) }
  claim every position: Int {
    if (old self).are_before(position) { @are_before(position) }
  }

  if @open_count > 0 { return }
  @slots.clear()
  @first_open = 0
}

// Removes the filled gaps' slots and gives back the idle room, once under a quarter of the room is
// needed. The gaps that were filled or dropped since the last time pay for that work.
inline fn Gaps.shrink_if_sparse(edit self) {
  claim @is_compact()
  claim every gap: Gap { @is_open(gap) == (old self).is_open(gap) }
  claim every position: Int {
    if (old self).are_before(position) { @are_before(position) }
  }

  if @most_slots <= 4 * @open_count + max_idle_slots { return }
  @slots.retain(slot => slot.is_open)
  @slots.shrink_to_fit()
  @first_open = 0
  @most_slots = @slots.size
}

// Whether filled and dropped gaps haven't piled up.
pub spec fn Gaps.is_compact(self) -> Bool { @most_slots <= 4 * @open_count + max_idle_slots }

// Whether every gap that has a slot ends at or before this position, and the next serial
// number is no larger than it.
pub spec fn Gaps.are_before(self, position: Int) -> Bool {
  @next_serial <= position and every i in 0..@slots.size { @slots[i].gap.end() <= position }
}

// Whether a writer at this position is too far on to reserve this gap.
pub spec fn Gaps.has_passed(self, gap: Gap, position: Int) -> Bool {
  gap.era < @era or gap.era == @era and gap.position < position
}
