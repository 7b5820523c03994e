// Where a queue looks for a ticket's order.

// A whole order's location is its record and then its batch, so that `cancel` can fetch the two
// from memory together. A split order's is its id in splits.stet.
pub type Location = whole(u32, u32) | split(u32)

// A Location as a ticket stores it. The variant's tag would make a ticket 40 bytes and not 32, so
// this marks a split order by a batch of 0, which no batch has as its id.
pub type PackedLocation { record_or_split: u32, batch: u32 }

pub PackedLocation is Equal

pub inline fn Location.pack(self) -> PackedLocation {
  match self {
    :whole(record, batch) => PackedLocation { record_or_split: record, batch }
    :split(id) => PackedLocation { record_or_split: id, batch: 0 }
  }
}

pub inline fn PackedLocation.unpack(self) -> Location {
  if @batch == 0 { :split(@record_or_split) } else { :whole(@record_or_split, @batch) }
}

// The same, in the words that proofs use. Each number is 0 for the other kind of order.
pub spec fn PackedLocation.is_split(self) -> Bool { @batch == 0 }

pub spec fn PackedLocation.split(self) -> Int {
  if @is_split() { @record_or_split } else { 0 }
}

pub spec fn PackedLocation.record(self) -> Int {
  if @is_split() { 0 } else { @record_or_split }
}

pub spec fn PackedLocation.batch(self) -> Int { @batch }
