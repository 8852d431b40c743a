// Finds workers by their ids. It's a hash table with linear probing, which is too large for a
// core's cache, so it's always used for many ids, whose slots are fetched ahead of their turn.
//
// A slot is 0 if it's free. Otherwise its low bits are a place plus one, and its other bits come
// from the id's hash, so that most other ids can be passed over without looking at them.
part proofs/id_index

import masks
import parallel
import ./ids { Ids }
import ./input { Flawed }
import ./places { Place, Row, batch_of, batch_size, look_ahead, place_of, row_of }

// Each shard has the ids that `shard_of` gives it, and is filled by one core.
const shard_bits = 2

pub const not_found: Place = 0xffff_ffff

pub type IdIndex { shards: List<List<u32>>, place_mask: u32 }

pub spec fn is_place(batches: [Ids], place: Int) -> Bool {
  0 <= place
    and place / batch_size < batches.size
    and place % batch_size < batches[place / batch_size].keys.size
}

pub spec fn id_at(batches: [Ids], place: Int) -> [u8] {
  require is_place(batches, place)

  batches[place / batch_size].cell(place % batch_size)
}

// The id is at that place, or else it's `not_found` and isn't anywhere.
pub spec fn is_place_of(id: [u8], place: Int, batches: [Ids]) -> Bool {
  opaque
  if place != not_found {
    return is_place(batches, place) and id_at(batches, place) == id
  }

  every other: Place {
    if is_place(batches, other) { id_at(batches, other) != id }
  }
}

pub spec fn are_distinct(batches: [Ids]) -> Bool {
  opaque
  batches.size * batch_size <= not_found and every later: Place {
    every earlier in 0..later {
      if is_place(batches, earlier) and is_place(batches, later) {
        id_at(batches, earlier) != id_at(batches, later)
      }
    }
  }
}

pub spec fn IdIndex.is_of(self, batches: [Ids]) -> Bool {
  opaque
  is_mask_for(@place_mask, batches)
    and @shards.size == 1 << shard_bits
    and every shard, slots in @shards { is_shard(slots, batches, shard, @place_mask) }
}

inline fn spread(key: u64) -> u64 { key *% 0x9e37_79b9_7f4a_7c15 }

// Every core works this out for every id, so it's cheaper than the hash.
inline fn shard_of(key: u64) -> Size { Int(spread(key) >> (64 - shard_bits)) }

inline fn hash_of(key: u64) -> u64 { (spread(key) ^ (spread(key) >> 32)) *% 0xd6e8_feb8_6659_fd93 }

inline fn first_slot(hash: u64, slots: Size) -> Size { Int(hash.mul_high(u64(slots))) }

inline fn next_slot(slot: Size, slots: Size) -> Size {
  if slot + 1 == slots { 0 } else { slot + 1 }
}

inline fn tag_of(hash: u64, place_mask: u32) -> u32 { u32.wrap(hash) & ~place_mask }

// Fails if an id is there twice.
pub fn IdIndex.of(batches: [Ids]) -> IdIndex {
  claim if succeeds { result.is_of(batches) and are_distinct(batches) }

  place_mask = mask_for(place_of(batches.size, 0))
  made = IdIndex { shards: fill_shards(batches, place_mask), place_mask }
  proof has_no_repeats(made, batches)
  made
}

fn fill_shards(batches: [Ids], place_mask: u32) -> List<List<u32>> {
  claim if succeeds {
    result.size == 1 << shard_bits
      and every shard, slots in result { is_shard(slots, batches, shard, place_mask) }
  }

  if batches.size > 16 {
    parallel.filled_by(1 << shard_bits, shard => fill_shard(batches, shard, place_mask))
  } else {
    List.filled_by(1 << shard_bits, shard => fill_shard(batches, shard, place_mask))
  }
}

fn mask_for(end: Place) -> u32 {
  claim result >= end and result & (result +% 1) == 0 by bits

  u32((1 << end.bit_width()) - 1)
}

// Has a bit for each of up to 64 keys.
inline fn where_in_shard(keys: [u64], shard: Int) -> u64 {
  claim every at in 0..64 {
    has_bit(result, at) == (at < keys.size and shard_of(keys[at]) == shard)
  }

  if keys.size >= 64 { return masks.bitmask_x64(at => shard_of(keys[at]) == shard) }
  var found: u64 = 0
  for at, key in keys {
    found |= if shard_of(key) == shard { u64(1) <<% at } else { 0 }
  }

  found
}

// A bit for each row of a batch.
type Members = [u64; batch_size / 64]

simd fn fill_shard(batches: [Ids], shard: Int, place_mask: u32) -> List<u32> {
  claim if succeeds { is_shard(result, batches, shard, place_mask) }

  var members = List<Members>(), count = 0
  for number, batch in batches {
    invariant members.size == number
      and every done in 0..number { are_members(members[done], batches[done], shard) }

    var found: Members = [0; batch_size / 64]
    for group in 0..found.size {
      invariant every row in 0..64 * group {
        has_bit(found[row / 64], row % 64) == is_member(batch, row, shard)
      }

      found[group] = where_in_shard(batch.keys[min(64 * group, batch.count())..], shard)
      count += found[group].count_ones()
    }

    members.push(found)
  }

  var slots = List.filled(2 * count + 1, u32(0))
  var rows = [u16(0); batch_size], hashes = [u64(0); batch_size]
  spec is_sound = is_mask_for(place_mask, batches)
  for number, batch in batches {
    invariant if is_sound {
      has_all_before(number * batch_size, slots, batches, shard, place_mask)
    }

    found = gather(batch, members[number], slots, edit rows, edit hashes)
    for at, row in rows[..found] {
      spec done = number * batch_size + after_first(rows, at)

      invariant if is_sound { has_all_before(done, slots, batches, shard, place_mask) }

      proof if is_sound {
        passes_over(slots, batches, shard, place_mask, number, after_first(rows, at), row)
      }

      insert(edit slots, place_mask, hashes[at], batches, number, row)
    }

    proof if is_sound {
      passes_over(slots, batches, shard, place_mask, number, after_first(rows, found), batch_size)
    }
  }

  proof unfold is_shard(slots, batches, shard, place_mask)
  slots
}

// Lists the members' rows and hashes, and fetches their slots. Returns how many there are.
inline fn gather(
  batch: Ids,
  members: Members,
  slots: [u32],
  edit rows: [u16; batch_size],
  edit hashes: [u64; batch_size],
) -> Size {
  claim are_gathered(batch, members, rows, hashes, result, batch_size)

  var found: Size = 0
  for group, mask in members {
    var rest = mask
    spec var from = 0
    while rest != 0 {
      invariant 0 <= from <= 64
        and every bit in 0..64 { has_bit(rest, bit) == (bit >= from and has_bit(mask, bit)) }
      invariant are_gathered(batch, members, rows, hashes, found, 64 * group + from)

      row = 64 * group + masks.first_set_bit(rest)

      spec from = masks.first_set_bit(rest) + 1
      rest = masks.clear_first_set_bit(rest)
      (rows[found], hashes[found]) = (u16(row), hash_of(batch.keys[row]))
      slots.prefetch(first_slot(hashes[found], slots.size))
      found += 1
    }
  }

  found
}

// Fails if the id is there already.
inline fn insert(
  edit slots: [u32],
  place_mask: u32,
  hash: u64,
  batches: [Ids],
  batch: Size,
  row: Row,
) {
  spec place = batch * batch_size + row
  proved require row < batch_size
    and is_place(batches, place)
    and hash == hash_of(key_at(batches, place))
  spec shard = shard_of(key_at(batches, place))
  claim if succeeds
      and is_mask_for(place_mask, batches)
      and has_all_before(place, old slots, batches, shard, place_mask) {
    has_all_before(place + 1, slots, batches, shard, place_mask)
  }

  wanted = batches[batch]
  slot = probe(slots, place_mask, hash, other => has_at(batches, other, wanted, row))
  if slots[slot] != 0 { fail Flawed {} }
  spec is_sound = is_mask_for(place_mask, batches)
    and has_all_before(place, old slots, batches, shard, place_mask)

  proof if is_sound {
    is_not_before(place, slots, place_mask, slot, batches, wanted, row)
  }

  slots[slot] = tag_of(hash, place_mask) | (place_of(batch, row) + 1)
  proof if is_sound {
    has_inserted(old slots, slots, place_mask, slot, batches, place)
  }
}

inline fn has_at(batches: [Ids], place: Place, wanted: Ids, row: Size) -> Bool {
  claim is_place(batches, place)
    and row < wanted.keys.size
    and result == (id_at(batches, place) == wanted.cell(row))

  batches[batch_of(place)].is_same(row_of(place), wanted, row)
}

// Returns the first slot that has this hash's tag and a place that's accepted, or else a free one.
inline fn probe(slots: [u32], place_mask: u32, hash: u64, accept: fn(Place) -> Bool) -> Size {
  tag = tag_of(hash, place_mask)
  var slot = first_slot(hash, slots.size)
  while slots[slot] != 0 {
    invariant every passed in 0..slots.size {
      if is_between(first_slot(hash, slots.size), passed, slot) {
        slots[passed] != 0
          and if slots[passed] & ~place_mask == tag {
            slots[passed] & place_mask > 0 and not accept((slots[passed] & place_mask) - 1)
          }
      }
    }

    if slots[slot] & ~place_mask == tag and accept((slots[slot] & place_mask) - 1) { break }
    slot = next_slot(slot, slots.size)
  }

  slot
}

inline fn IdIndex.prefetch(self, key: u64) {
  slots = @shards[shard_of(key)]
  slots.prefetch(first_slot(hash_of(key), slots.size))
}

// The place of the first id that has the same tag as this one.
inline fn IdIndex.guess(self, batches: [Ids], wanted: Ids, row: Size) -> Place {
  require row < wanted.count()
  claim if @is_of(batches) and result == not_found {
    is_place_of(wanted.cell(row), result, batches)
  }

  key = wanted.keys[row]
  slots = @shards[shard_of(key)]
  slot = probe(slots, @place_mask, hash_of(key), _ => true)
  if slots[slot] != 0 { return (slots[slot] & @place_mask) - 1 }
  proof if @is_of(batches) { is_nowhere(self, slot, batches, wanted, row) }
  not_found
}

fn IdIndex.search(self, batches: [Ids], wanted: Ids, row: Size) -> Place {
  require row < wanted.count()
  claim if @is_of(batches) { is_place_of(wanted.cell(row), result, batches) }

  key = wanted.keys[row]
  slots = @shards[shard_of(key)]
  slot = probe(slots, @place_mask, hash_of(key), place => has_at(batches, place, wanted, row))
  if slots[slot] != 0 { return (slots[slot] & @place_mask) - 1 }
  proof if @is_of(batches) { is_nowhere(self, slot, batches, wanted, row) }
  not_found
}

// Returns each wanted id's place in `batches`, which the index was made of, or else `not_found`.
pub simd fn IdIndex.find(self, batches: [Ids], wanted: Ids) -> List<Place> {
  claim result.size == wanted.keys.size
  claim if @is_of(batches) {
    every row, place in result { is_place_of(wanted.cell(row), place, batches) }
  }

  // A matching tag nearly always means a matching id, so take it for one while that id is fetched.
  var found = List.filled(wanted.count(), not_found)
  for key in wanted.keys.first_items(look_ahead) { @prefetch(key) }
  for row in 0..found.size {
    if wanted.keys.get(row + look_ahead) is some(later) { @prefetch(later) }
    place = @guess(batches, wanted, row)
    if place != not_found { batches[batch_of(place)].keys.prefetch(row_of(place)) }
    found[row] = place
  }

  for row in 0..found.size {
    invariant found.size == wanted.keys.size
      and if @is_of(batches) {
        every at, place in found {
          if at < row or place == not_found { is_place_of(wanted.cell(at), place, batches) }
        }
      }

    if found[row] != not_found and not has_at(batches, found[row], wanted, row) {
      found[row] = @search(batches, wanted, row)
    }
  }

  found
}
