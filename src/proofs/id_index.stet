// Why a probe that comes to a free slot shows that an id isn't there.
part of id_index

spec fn key_at(batches: [Ids], place: Int) -> u64 {
  require is_place(batches, place)

  batches[place / batch_size].keys[place % batch_size]
}

// It's a run of low bits, with room for any place plus one.
spec fn is_mask_for(mask: u32, batches: [Ids]) -> Bool {
  batches.size * batch_size <= mask and mask & (mask +% 1) == 0
}

// A probe goes through this slot on its way, which may wrap around.
spec fn is_between(start: Int, slot: Int, end: Int) -> Bool {
  if start <= end { start <= slot < end } else { start <= slot or slot < end }
}

spec fn has_no_gap(slots: [u32], hash: u64, end: Int) -> Bool {
  every slot in 0..slots.size {
    if is_between(first_slot(hash, slots.size), slot, end) { slots[slot] != 0 }
  }
}

spec fn is_entry(entry: u32, mask: u32, hash: u64, place: Int) -> Bool {
  entry != 0 and entry & ~mask == tag_of(hash, mask) and entry & mask == place + 1
}

spec fn can_find(slots: [u32], mask: u32, hash: u64, place: Int) -> Bool {
  any slot in 0..slots.size {
    is_entry(slots[slot], mask, hash, place) and has_no_gap(slots, hash, slot)
  }
}

spec fn is_first(batches: [Ids], place: Int) -> Bool {
  require is_place(batches, place)

  every earlier in 0..place {
    if is_place(batches, earlier) { id_at(batches, earlier) != id_at(batches, place) }
  }
}

// Each of the shard's ids before the place `end` can be found, and isn't a repeat.
spec fn has_all_before(end: Int, slots: [u32], batches: [Ids], shard: Int, mask: u32) -> Bool {
  every place in 0..end {
    if is_place(batches, place) and shard_of(key_at(batches, place)) == shard {
      can_find(slots, mask, hash_of(key_at(batches, place)), place) and is_first(batches, place)
    }
  }
}

spec fn is_shard(slots: [u32], batches: [Ids], shard: Int, mask: u32) -> Bool {
  opaque
  if is_mask_for(mask, batches) {
    has_all_before(batches.size * batch_size, slots, batches, shard, mask)
  }
}

// A probe for the id went as far as a free slot without meeting it.
spec fn is_missing(
  slots: [u32],
  mask: u32,
  hash: u64,
  free: Int,
  batches: [Ids],
  id: [u8],
) -> Bool {
  slots.get(free) == 0 and has_no_gap(slots, hash, free) and every slot in 0..slots.size {
    place = (slots[slot] & mask) - 1
    if is_between(first_slot(hash, slots.size), slot, free)
        and slots[slot] & ~mask == tag_of(hash, mask)
        and is_place(batches, place) {
      id_at(batches, place) != id
    }
  }
}

proof fn is_not_before(
  end: Int,
  slots: [u32],
  mask: u32,
  free: Int,
  batches: [Ids],
  wanted: Ids,
  row: Int,
) {
  require 0 <= row < wanted.keys.size
  require has_all_before(end, slots, batches, shard_of(wanted.keys[row]), mask)
  require is_missing(slots, mask, hash_of(wanted.keys[row]), free, batches, wanted.cell(row))
  claim every place in 0..end {
    if is_place(batches, place) { id_at(batches, place) != wanted.cell(row) }
  } by {
    ids.same_id_has_same_key(batches[place / batch_size], place % batch_size, wanted, row)
  }
}

proof fn is_nowhere(index: IdIndex, free: Int, batches: [Ids], wanted: Ids, row: Int) {
  require 0 <= row < wanted.keys.size,
    index.is_of(batches),
    shard_of(wanted.keys[row]) < index.shards.size

  spec slots = index.shards[shard_of(wanted.keys[row])]

  require is_missing(
    slots,
    index.place_mask,
    hash_of(wanted.keys[row]),
    free,
    batches,
    wanted.cell(row),
  )

  claim is_place_of(wanted.cell(row), not_found, batches)

  is_not_before(batches.size * batch_size, slots, index.place_mask, free, batches, wanted, row)
}

proof fn makes_an_entry(mask: u32, hash: u64, place: Place) {
  require mask & (mask +% 1) == 0, place < mask
  claim is_entry(tag_of(hash, mask) | u32(place + 1), mask, hash, place) by bits
}

proof fn stays_found(was: [u32], now: [u32], mask: u32, hash: u64, place: Int) {
  require now.size == was.size,
    every slot in 0..was.size { was[slot] == 0 or now[slot] == was[slot] }
  require can_find(was, mask, hash, place)
  claim can_find(now, mask, hash, place)
}

proof fn has_inserted(was: [u32], now: [u32], mask: u32, free: Int, batches: [Ids], place: Int) {
  require is_place(batches, place), is_mask_for(mask, batches), is_first(batches, place)

  spec hash = hash_of(key_at(batches, place))
  spec shard = shard_of(key_at(batches, place))

  require has_all_before(place, was, batches, shard, mask)
  require was.get(free) == 0, has_no_gap(was, hash, free)
  require now == was.with_item_at(free, tag_of(hash, mask) | u32(place + 1))

  claim has_all_before(place + 1, now, batches, shard, mask)

  makes_an_entry(mask, hash, u32(place))
  prove every earlier in 0..place {
    if is_place(batches, earlier) and shard_of(key_at(batches, earlier)) == shard {
      can_find(now, mask, hash_of(key_at(batches, earlier)), earlier)
    }
  } by {
    stays_found(was, now, mask, hash_of(key_at(batches, earlier)), earlier)
  }
}

proof fn has_no_repeats(index: IdIndex, batches: [Ids]) {
  require index.is_of(batches)
  claim are_distinct(batches)

  prove every place: Place {
    if is_place(batches, place) { is_first(batches, place) }
  } by {
    shard = shard_of(key_at(batches, place))
    unfold is_shard(index.shards[shard], batches, shard, index.place_mask)
  }
}

spec fn is_member(batch: Ids, row: Int, shard: Int) -> Bool {
  0 <= row < batch.keys.size and shard_of(batch.keys[row]) == shard
}

spec fn is_marked(members: Members, row: Int) -> Bool {
  0 <= row < batch_size and has_bit(members[row / 64], row % 64)
}

spec fn are_members(members: Members, batch: Ids, shard: Int) -> Bool {
  every row in 0..batch_size { is_marked(members, row) == is_member(batch, row, shard) }
}

// The row after the first `count` that were gathered.
spec fn after_first(rows: [u16], count: Int) -> Int {
  if 0 < count <= rows.size { rows[count - 1] + 1 } else { 0 }
}

// The first `count` rows are members, and no member before the row `end` was passed over.
spec fn are_gathered(
  batch: Ids,
  members: Members,
  rows: [u16],
  hashes: [u64],
  count: Int,
  end: Int,
) -> Bool {
  0 <= count <= rows.size == hashes.size
    and (every at in 0..count {
      rows[at] < batch.keys.size
        and is_marked(members, rows[at])
        and hashes[at] == hash_of(batch.keys[rows[at]])
        and every row in after_first(rows, at)..rows[at] { not is_marked(members, row) }
    })
    and every row in after_first(rows, count)..end { not is_marked(members, row) }
}

proof fn passes_over(
  slots: [u32],
  batches: [Ids],
  shard: Int,
  mask: u32,
  batch: Int,
  from: Int,
  to: Int,
) {
  require 0 <= batch < batches.size, 0 <= from, to <= batch_size
  require every row in from..to { not is_member(batches[batch], row, shard) }
  require has_all_before(batch * batch_size + from, slots, batches, shard, mask)
  claim has_all_before(batch * batch_size + to, slots, batches, shard, mask)

  prove every place in batch * batch_size + from..batch * batch_size + to {
    not is_member(batches[batch], place - batch * batch_size, shard) and place / batch_size == batch
  }
}
