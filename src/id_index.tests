fn in_batches(texts: [Text], size: Int) -> List<Ids> {
  texts.chunks(size).map(batch => Ids.of(batch))
}

fn names(numbers: [u8]) -> List<Text> { numbers.map(number => "{"w".repeat(number % 12)}{number}") }

test "ids are found where a search finds them, and a repeat is refused" (
  listed: List<u8>,
  wanted: List<u8>,
  size: u8,
) {
  batch = 1 + size % 5
  distinct = Set.of(listed).keys()
  if distinct.size < listed.size {
    expect IdIndex.of(in_batches(names(listed), batch)) fails Flawed {}
  }

  batches = in_batches(names(distinct), batch)
  expected = wanted.map(number => {
    at = distinct.find(number) else return not_found
    place_of(at / batch, at % batch)
  })

  index = IdIndex.of(batches)
  expect index.find(batches, Ids.of(names(wanted))) == expected

  // With so many places that there's no room for a tag, every guess has to be checked.
  all = u32.max_value()
  untagged = IdIndex {
    shards: List.filled_by(1 << shard_bits, shard => fill_shard(batches, shard, all)),
    place_mask: all,
  }

  expect untagged.find(batches, Ids.of(names(wanted))) == expected
}

test "every id of many full batches is found" {
  batches = in_batches(List.filled_by(20 * batch_size, number => "W{number}"), batch_size)
  index = IdIndex.of(batches)
  for number, batch in batches {
    expect index.find(batches, batch) == List.filled_by(batch_size, row => place_of(number, row))
  }
}
