// Finds workers by their ids. It's a hash table with linear probing, which is too large for a
// core's cache, so it's always used for many ids, whose slots are fetched ahead of their turn.
//
// A slot is 0 if it's free. Otherwise its low bits are a place plus one, and its other bits come
// from the id's hash, so that most other ids can be passed over without looking at them.
import masks
import parallel
import ./ids { Ids }
import ./input { Flawed }
import ./places { Place, batch_of, batch_size, look_ahead, place_of, row_of }

// Each shard has the ids that `shard_of` gives it, and is filled by one core.
const shard_bits = 2

pub const not_found: Place = 0xffff_ffff

pub type IdIndex { shards: List<List<u32>>, place_mask: u32 }

inline fn spread(key: u64) -> u64 { key *% 0x9e37_79b9_7f4a_7c15 }

// Every core works this out for every id, so it's cheaper than the hash.
inline fn shard_of(key: u64) -> Size { Int(spread(key) >> (64 - shard_bits)) }

inline fn hash_of(key: u64) -> u64 { (spread(key) ^ (spread(key) >> 32)) *% 0xd6e8_feb8_6659_fd93 }

inline fn first_slot(hash: u64, slots: Size) -> Size { Int(hash.mul_high(u64(slots))) }

inline fn next_slot(slot: Size, slots: Size) -> Size {
  if slot + 1 == slots { 0 } else { slot + 1 }
}

inline fn tag_of(hash: u64, place_mask: u32) -> u32 { u32.wrap(hash) & ~place_mask }

// Fails if an id is there twice.
pub fn IdIndex.of(batches: [Ids]) -> IdIndex {
  place_mask = u32((1 << place_of(batches.size, 0).bit_width()) - 1)
  shards = if batches.size > 16 {
    parallel.filled_by(1 << shard_bits, shard => fill_shard(batches, shard, place_mask))
  } else {
    List.filled_by(1 << shard_bits, shard => fill_shard(batches, shard, place_mask))
  }

  IdIndex { shards, place_mask }
}

// Has a bit for each of up to 64 keys.
inline fn where_in_shard(keys: [u64], shard: Int) -> u64 {
  if keys.size >= 64 { return masks.bitmask_x64(at => shard_of(keys[at]) == shard) }
  var found: u64 = 0
  for at, key in keys { found |= u64(Int(shard_of(key) == shard)) << at }
  found
}

simd fn fill_shard(batches: [Ids], shard: Int, place_mask: u32) -> List<u32> {
  var members = List<u64>(), count = 0
  for batch in batches {
    for first in 0..batch_size by 64 {
      found = where_in_shard(batch.keys[min(first, batch.count())..], shard)
      members.push(found)
      count += found.count_ones()
    }
  }

  var slots = List.filled(2 * count + 1, u32(0))
  var rows = [u16(0); batch_size], hashes = [u64(0); batch_size]
  for number, batch in batches {
    var found = 0
    for group, mask in members.chunk(number, batch_size / 64) {
      var rest = mask
      while rest != 0 {
        row = 64 * group + masks.first_set_bit(rest)
        rest = masks.clear_first_set_bit(rest)
        (rows[found], hashes[found]) = (u16(row), hash_of(batch.keys[row]))
        slots.prefetch(first_slot(hashes[found], slots.size))
        found += 1
      }
    }

    for at, row in rows[..found] {
      slot = probe(slots, place_mask, hashes[at], place => has_at(batches, place, batch, row))
      if slots[slot] != 0 { fail Flawed {} }
      slots[slot] = tag_of(hashes[at], place_mask) | (place_of(number, row) + 1)
    }
  }

  slots
}

inline fn has_at(batches: [Ids], place: Place, wanted: Ids, row: Size) -> Bool {
  batches[batch_of(place)].is_same(row_of(place), wanted, row)
}

// Returns the first slot that has this hash's tag and a place that's accepted, or else a free one.
inline fn probe(slots: [u32], place_mask: u32, hash: u64, accept: fn(Place) -> Bool) -> Size {
  tag = tag_of(hash, place_mask)
  var slot = first_slot(hash, slots.size)
  while slots[slot] != 0 {
    if slots[slot] & ~place_mask == tag and accept((slots[slot] & place_mask) - 1) { break }
    slot = next_slot(slot, slots.size)
  }

  slot
}

inline fn IdIndex.find_where(self, key: u64, accept: fn(Place) -> Bool) -> Place {
  slots = @shards[shard_of(key)]
  entry = slots[probe(slots, @place_mask, hash_of(key), accept)]
  if entry == 0 { not_found } else { (entry & @place_mask) - 1 }
}

inline fn IdIndex.prefetch(self, key: u64) {
  slots = @shards[shard_of(key)]
  slots.prefetch(first_slot(hash_of(key), slots.size))
}

// Returns each wanted id's place in `batches`, which the index was made of, or else `not_found`.
pub simd fn IdIndex.find(self, batches: [Ids], wanted: Ids) -> List<Place> {
  // A matching tag nearly always means a matching id, so take it for one while that id is fetched.
  var found = List.filled(wanted.count(), not_found)
  for key in wanted.keys.first_items(look_ahead) { @prefetch(key) }
  for row, key in wanted.keys {
    if wanted.keys.get(row + look_ahead) is some(later) { @prefetch(later) }
    found[row] = @find_where(key, place => {
      batches[batch_of(place)].keys.prefetch(row_of(place))
      true
    })
  }

  for row, edit guess in found {
    if guess != not_found and not has_at(batches, guess, wanted, row) {
      guess = @find_where(wanted.keys[row], place => has_at(batches, place, wanted, row))
    }
  }

  found
}
