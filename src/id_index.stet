// Finds workers by their ids. It's a hash table with linear probing, which is too large for a
// core's cache, so it's always used for a whole batch, whose slots are all fetched before any is
// read.
//
// A slot is 0 if it's free. Otherwise its low bits are a place plus one, and its other bits come
// from the id's hash, so that most other ids can be passed over without looking at them.
import parallel
import ./ids { Ids }
import ./input { Flawed }
import ./places { Place, batch_of, batch_size, place_of, row_of }

// Each shard has the ids whose hashes start with its number, and is filled by one core.
const shard_bits = 2

pub const not_found: Place = 0xffff_ffff

pub type IdIndex { shards: List<List<u32>>, place_mask: u32 }

inline fn hash_of(key: u64) -> u64 {
  spread = key *% 0x9e37_79b9_7f4a_7c15
  (spread ^ (spread >> 32)) *% 0xd6e8_feb8_6659_fd93
}

inline fn shard_of(hash: u64) -> Size { Int(hash >> (64 - shard_bits)) }

inline fn first_slot(hash: u64, slots: Size) -> Size {
  Int((hash <<% shard_bits).mul_high(u64(slots)))
}

inline fn next_slot(slot: Size, slots: Size) -> Size {
  if slot + 1 == slots { 0 } else { slot + 1 }
}

inline fn tag_of(hash: u64, place_mask: u32) -> u32 { u32.wrap(hash) & ~place_mask }

// Fails if an id is there twice.
pub fn IdIndex.of(batches: [Ids]) -> IdIndex {
  place_mask = u32((1 << place_of(batches.size, 0).bit_width()) - 1)
  shards = if batches.size > 16 {
    parallel.filled_by(1 << shard_bits, shard => fill_shard(batches, shard, place_mask))
  } else {
    List.filled_by(1 << shard_bits, shard => fill_shard(batches, shard, place_mask))
  }

  IdIndex { shards, place_mask }
}

simd fn fill_shard(batches: [Ids], shard: Int, place_mask: u32) -> List<u32> {
  var count = 0
  for batch in batches {
    for key in batch.keys { count += Int(shard_of(hash_of(key)) == shard) }
  }

  var slots = List.filled(2 * count + 1, u32(0)), rows = [u16(0); batch_size + 1]
  for number, batch in batches {
    var found = 0
    for row, key in batch.keys {
      rows[found] = u16(row)
      found += Int(shard_of(hash_of(key)) == shard)
    }

    for row in rows[..found] {
      slots.prefetch(first_slot(hash_of(batch.keys[row]), slots.size))
    }

    for row in rows[..found] {
      hash = hash_of(batch.keys[row])
      slot = probe(slots, place_mask, hash, place => has_at(batches, place, batch, row))
      if slots[slot] != 0 { fail Flawed {} }
      slots[slot] = tag_of(hash, place_mask) | (place_of(number, row) + 1)
    }
  }

  slots
}

inline fn has_at(batches: [Ids], place: Place, wanted: Ids, row: Size) -> Bool {
  batches[batch_of(place)].is_same(row_of(place), wanted, row)
}

// Returns the first slot that has this hash's tag and a place that's accepted, or else a free one.
inline fn probe(slots: [u32], place_mask: u32, hash: u64, accept: fn(Place) -> Bool) -> Size {
  tag = tag_of(hash, place_mask)
  var slot = first_slot(hash, slots.size)
  while slots[slot] != 0 {
    if slots[slot] & ~place_mask == tag and accept((slots[slot] & place_mask) - 1) { break }
    slot = next_slot(slot, slots.size)
  }

  slot
}

inline fn IdIndex.find_where(self, hash: u64, accept: fn(Place) -> Bool) -> Place {
  slots = @shards[shard_of(hash)]
  entry = slots[probe(slots, @place_mask, hash, accept)]
  if entry == 0 { not_found } else { (entry & @place_mask) - 1 }
}

// Returns each wanted id's place in `batches`, which the index was made of, or else `not_found`.
pub simd fn IdIndex.find(self, batches: [Ids], wanted: Ids) -> List<Place> {
  hashes = wanted.keys.map(hash_of)
  for hash in hashes {
    slots = @shards[shard_of(hash)]
    slots.prefetch(first_slot(hash, slots.size))
  }

  // A matching tag nearly always means a matching id, so fetch those ids together too.
  var found = hashes.map(hash => @find_where(hash, place => {
    batches[batch_of(place)].keys.prefetch(row_of(place))
    true
  }))

  for row, edit guess in found {
    if guess != not_found and not has_at(batches, guess, wanted, row) {
      guess = @find_where(hashes[row], place => has_at(batches, place, wanted, row))
    }
  }

  found
}
