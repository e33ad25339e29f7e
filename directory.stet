// Gives each flow that's in use a low id, and takes it back when nothing about the flow matters any
// more. There are as many ids as flow numbers, so they never run out. But a household only needs
// the first few, and the system supplies no memory for the untouched part of a long list of zeros.

// The ids below this take one byte to look up.
const near_ids = 255

// Until this many have been given out, none is taken back, since its flow may well send again.
const spare_ids = 192

// Two tables share these rows, because the runtime clears a list of 256 KB or less by writing to
// it.
type Row {
  // By flow number, its id plus 1 if that isn't a near one, and otherwise 0.
  far: u32 = 0,
  // By id, the last flow that had it, and if it's been taken back, the next id that's free.
  owner: u16 = 0,
  next_free: u16 = 0,
}

pub type Directory {
  // By flow number, its id plus 1 if that's a near one, and otherwise 0.
  near: List<u8>,
  rows: List<Row>,
  // The ids from here on have never been given out.
  high_water: Size = 0,
  // The ids that were taken back are in a linked list, whose last link means nothing.
  first_free: u16 = 0,
  free_count: Size = 0,
  // The id that was last looked at, to see if it could be taken back.
  swept: Size = 0,
}

pub fn Directory.new(numbers: Size) -> Directory {
  Directory { near: List.filled(numbers, u8(0)), rows: List.filled(numbers, Row {}) }
}

pub fn Directory.is_in_range(self, number: u16) -> Bool { number < @near.size }

// Returns a flow's id, if it has one.
pub inline fn Directory.find(self, number: u16) -> u16? {
  near = @near[number]
  if near > 0 { return u16(near) - 1 }
  if @high_water <= near_ids { return none }

  far = @rows[number].far
  if far > 0 { u16(far - 1) } else { none }
}

// Gives an id to a flow that has none. On the way it takes back up to two that are stale, which is
// enough to keep the ids in use to about twice those that are needed.
pub fn Directory.add(edit self, number: u16, is_stale: fn(u16) -> Bool) -> u16 {
  if @high_water >= spare_ids {
    @sweep(is_stale)
    @sweep(is_stale)
  }

  id = if @free_count > 0 {
    @free_count -= 1
    replace(edit @first_free, @rows[@first_free].next_free)
  } else {
    @high_water += 1
    u16(@high_water - 1)
  }

  @rows[id].owner = number
  if id < near_ids { @near[number] = u8(id + 1) } else { @rows[number].far = u32(id) + 1 }
  id
}

fn Directory.sweep(edit self, is_stale: fn(u16) -> Bool) {
  @swept = if @swept + 1 < @high_water { @swept + 1 } else { 0 }
  id = u16(@swept)
  owner = @rows[id].owner
  if @find(owner) == id and is_stale(id) {
    if id < near_ids { @near[owner] = 0 } else { @rows[owner].far = 0 }
    @rows[id].next_free = @first_free
    @first_free = id
    @free_count += 1
  }
}
