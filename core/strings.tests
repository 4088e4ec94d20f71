test "no repeat is missed" (pool: List<u64>, picks: List<u8>) {
  if pool.is_empty() { return }
  hashes = pool + picks.map(pick => pool[Int(pick) % pool.size])
  may_repeat = possible_repeats(hashes)
  for at, hash in hashes {
    if hashes.count(other => other == hash) > 1 { expect may_repeat[at] }
  }
}

test "few distinct strings are taken for repeats" {
  hashes = List.filled_by(10_000, number => hash_of("string {number}"))
  expect possible_repeats(hashes).count(may_repeat => may_repeat) < 800
  expect possible_repeats([]) == []
}
