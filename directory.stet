// Gives each flow that's in use a low id, and takes it back when nothing about the flow matters any
// more. There are as many ids as flow numbers, so they never run out. But a household only needs
// the first few, and the system supplies no memory for the untouched part of a long list of zeros.

must not panic

// The ids below this take one byte to look up.
const near_ids = 255

// Until this many have been given out, none is taken back, since its flow may well send again.
const spare_ids = 192

// Two tables share these rows, because the runtime clears a list of 256 KB or less by writing to
// it.
type Row {
  // By flow number, its id plus 1 if that isn't a near one, and otherwise 0.
  far: u32 = 0,
  // By id, the last flow that had it, and if it's been taken back, the next id that's free.
  owner: u16 = 0,
  next_free: u16 = 0,
}

pub type Directory {
  // By flow number, its id plus 1 if that's a near one, and otherwise 0.
  near: List<u8>,
  rows: List<Row>,
  // The ids from here on have never been given out.
  high_water: Size = 0,
  // The ids that were taken back are in a linked list, whose last link means nothing.
  first_free: u16 = 0,
  free_count: Size = 0,
  // The id that was last looked at, to see if it could be taken back.
  swept: Size = 0,
  // By flow number, the id that the tables give it.
  pub readonly ids: ProofOnly<List<u16?>>,
  // The linked list's ids, in order.
  free: ProofOnly<List<u16>> = proof_only([]),
}
  claim @high_water <= @ids.size <= 1 << 16 and @near.size == @ids.size and @rows.size == @ids.size
  claim every number in 0..@ids.size {
    if @ids[number] is some(id) {
      id < @high_water
        and @rows[id].owner == number
        and @near[number] == (if id < near_ids { id + 1 } else { 0 })
        and @rows[number].far == (if id < near_ids { 0 } else { id + 1 })
    } else {
      @near[number] == 0 and @rows[number].far == 0
    }
  }
  // Each id that has been given out is either in use or free, which is why they never run out.
  claim @ids.count(id => id is not none) + @free_count == @high_water
  claim every id in @free {
    id < @high_water and every used in @ids { used != id }
  }
  claim every j in 0..@free.size {
    every i in 0..j { @free[i] != @free[j] }
  }
  claim @free.size == @free_count and (@free_count == 0 or @free[0] == @first_free)
  claim every i in 1..@free.size { @rows[@free[i - 1]].next_free == @free[i] }
  claim every id in 0..@high_water { @rows[id].owner < @ids.size }

pub fn Directory.new(numbers: Size) -> Directory {
  require numbers <= 1 << 16

  claim result.ids.size == numbers and every id in result.ids { id is none }

  Directory {
    near: List.filled(numbers, u8(0)),
    rows: List.filled(numbers, Row {}),
    ids: proof_only(List<u16?>.filled(numbers, none)),
  }
}

// The number of the flow that has an id, if any does.
pub spec fn Directory.owner(self, id: Int) -> u16? {
  row = try @rows.get(id)
  if row.owner < @ids.size and @ids[row.owner] is some(found) and found == id {
    row.owner
  } else {
    none
  }
}

pub fn Directory.is_in_range(self, number: u16) -> Bool { number < @near.size }

// Returns a flow's id, if it has one.
pub inline fn Directory.find(self, number: u16) -> u16? {
  proved require number < @ids.size

  claim result == @ids[number]

  near = @near[number]
  if near > 0 { return u16(near) - 1 }
  if @high_water <= near_ids { return none }

  far = @rows[number].far
  if far > 0 { u16(far - 1) } else { none }
}

// Gives an id to a flow that has none. On the way it takes back up to two that are stale, which is
// enough to keep the ids in use to about twice those that are needed. `states` goes by id.
pub fn Directory.add<State>(
  edit self,
  number: u16,
  states: [State],
  is_stale: fn(State) -> Bool,
) -> u16 {
  proved require states.size == @ids.size and number < @ids.size and @ids[number] is none

  claim @ids.size == old @ids.size and @ids[number] == result

  // Any other flow keeps its id, unless that's stale.
  claim every other in 0..@ids.size {
    other == number
      or @ids[other] == (old @ids)[other]
      or (@ids[other] is none and (old @ids)[other] is some(id) and is_stale(states[id]))
  }

  if @high_water >= spare_ids {
    @sweep(states, is_stale)
    @sweep(states, is_stale)
  }

  id = if @free_count > 0 {
    @free_count -= 1
    @free = proof_only(@free[1..])
    replace(edit @first_free, @rows[@first_free].next_free)
  } else {
    @high_water += 1
    u16(@high_water - 1)
  }

  @rows[id].owner = number
  if id < near_ids { @near[number] = u8(id + 1) } else { @rows[number].far = u32(id) + 1 }
  @ids = proof_only(@ids.with_item_at(number, some(id)))
  id
}

fn Directory.sweep<State>(edit self, states: [State], is_stale: fn(State) -> Bool) {
  proved require states.size == @ids.size and @high_water > 0

  claim @ids.size == old @ids.size
  claim every number in 0..@ids.size {
    @ids[number] == (old @ids)[number]
      or (@ids[number] is none and (old @ids)[number] is some(id) and is_stale(states[id]))
  }

  @swept = if @swept + 1 < @high_water { @swept + 1 } else { 0 }
  id = u16(@swept)
  owner = @rows[id].owner
  if @find(owner) == id and is_stale(states[id]) {
    if id < near_ids { @near[owner] = 0 } else { @rows[owner].far = 0 }
    @rows[id].next_free = @first_free
    @first_free = id
    @free_count += 1
    @free = proof_only([id] + @free)
    @ids = proof_only(@ids.with_item_at(owner, none))
  }
}
