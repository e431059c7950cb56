// Keeps track of which of a writer's gaps are still open. Each call takes constant time, amortized,
// whatever the sequence in which the gaps are filled, except that a cut also visits the gaps after
// its position.

// Some bits that a writer has reserved. Use it only with that writer, since nothing else tells it
// from another writer's gap with the same place and history.
pub type Gap { serial: Size, era: Int, pub readonly position: Size, pub readonly width: Size }

// Returns the position just after the gap, which is where a length that it holds usually counts
// from.
pub fn Gap.end(self) -> Int { @position + @width }

const spare_slots = 4096

type Slot { era: Int, position: Size, width: Size, is_open: Bool } where width > 0

fn Slot.end(self) -> Int { @position + @width }

// There's a slot for each gap from the earliest open one on, so a gap's serial number finds its
// slot. After a cut, a new gap can have the serial number, place and width of one that was dropped.
// So each cut begins a new era, and a gap only matches a slot of its own era.
pub type Gaps { slots: Deque<Slot>, first_serial: Size, pub readonly era: Int }
  claim @slots.size == 0 or @slots[0].is_open
  // There can't have been more gaps than bits, which keeps the serial numbers from overflowing.
  claim every i in 0..@slots.size { @first_serial + i <= @slots[i].position }
  claim every i in 0..@slots.size { @slots[i].era <= @era }
  // Filled gaps don't pile up.
  claim @slots.size <= 4 * @slots.items().count(slot => slot.is_open) + spare_slots
  // No two gaps overlap.
  claim every i in 0..@slots.size {
    every j in 0..i { @slots[j].end() <= @slots[i].position }
  }

pub fn Gaps.new() -> Gaps {
  claim every gap: Gap { not result.is_open(gap) }

  Gaps { slots: Deque(), first_serial: 0, era: 0 }
}

pub fn Gaps.is_open(self, gap: Gap) -> Bool {
  @slots.get(gap.serial - @first_serial) is some(slot)
    and slot.is_open
    and slot.era == gap.era
    and slot.position == gap.position
    and slot.width == gap.width
}

// Returns the earliest open gap.
pub fn Gaps.first(self) -> Gap? {
  claim if result is some(first) { @is_open(first) }
  claim every gap: Gap {
    if @is_open(gap) { result is some(first) and first.position <= gap.position }
  }

  if @slots.is_empty() { none } else { @gap_at(0) }
}

// A gap of no bits overlaps no byte and has nothing to wait for, so it's never open.
pub fn Gaps.open(edit self, position: Size, width: Size) -> Gap {
  require @slots.size == 0 or @slots[@slots.size - 1].end() <= position
  require @first_serial + @slots.size <= position
  claim result.position == position and result.width == width
  claim not (old self).has_passed(result, position)
  claim every gap: Gap {
    @is_open(gap) == ((old self).is_open(gap) or gap == result and width > 0)
  }

  claim if (old self).are_before(position) { @are_before(position + width) }

  gap = Gap { serial: @first_serial + @slots.size, era: @era, position, width }
  if width > 0 {
    @slots.push_back(Slot { era: @era, position, width, is_open: true })
  }

  gap
}

pub fn Gaps.close(edit self, closed: Gap) {
  require @is_open(closed)
  claim every gap: Gap { @is_open(gap) == ((old self).is_open(gap) and gap != closed) }
  claim every gap: Gap {
    if @is_open(gap) { gap.end() <= closed.position or closed.end() <= gap.position }
  }

  claim every position: Int {
    if (old self).are_before(position) { @are_before(position) }
  }

  @slots[closed.serial - @first_serial].is_open = false
  spec marked = @slots.items()
  while @slots.first() is some(slot) and not slot.is_open {
    spec dropped = @first_serial - old @first_serial

    invariant 0 <= dropped <= marked.size and @slots.items() == marked[dropped..]

    // Only closed slots are dropped, so no open gap is forgotten.
    invariant every i in 0..dropped { not marked[i].is_open }

    @slots.pop_front()
    @first_serial += 1
  }

  spec count = @first_serial - old @first_serial
  prove every i in 0..@slots.size { @slots[i] == marked[i + count] }
}

// Returns the open gap that has bits both before this position and from it on.
pub fn Gaps.open_across(self, position: Int) -> Gap? {
  claim if result is some(gap) { @is_open(gap) and gap.position < position < gap.end() }
  claim every gap: Gap {
    if @is_open(gap) and gap.position < position < gap.end() { result is not none }
  }

  for index in reverse 0..@slots.size {
    slot = @slots[index]
    if slot.end() <= position { break }
    if slot.is_open and slot.position < position { return @gap_at(index) }
  }

  none
}

// Forgets every gap that has a bit at or after this position.
pub fn Gaps.cut_to(edit self, position: Size) {
  claim every gap: Gap {
    @is_open(gap) == ((old self).is_open(gap) and gap.end() <= position)
  }

  claim @are_before(position) and @era == old @era + 1

  spec before = @slots.items()
  while @slots.last() is some(slot) and slot.end() > position {
    invariant @slots.size <= before.size and @slots.items() == before[..@slots.size]

    @slots.pop_back()
  }

  // The gaps that were counted may be gone too, and the count has to stay within the bits.
  if @slots.is_empty() { @first_serial = 0 }
  @era += 1
}

inline fn Gaps.gap_at(self, index: Int) -> Gap {
  require 0 <= index < @slots.size

  slot = @slots[index]
  Gap { serial: @first_serial + index, era: slot.era, position: slot.position, width: slot.width }
}

// Whether every gap that has a slot ends at or before this position, and the next serial
// number is no larger than it.
pub spec fn Gaps.are_before(self, position: Int) -> Bool {
  @first_serial + @slots.size <= position
    and every i in 0..@slots.size { @slots[i].end() <= position }
}

// Whether a writer at this position is too far on to reserve this gap.
pub spec fn Gaps.has_passed(self, gap: Gap, position: Int) -> Bool {
  gap.era < @era or gap.era == @era and gap.position < position
}
