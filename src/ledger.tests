const first = ShotId(0)
const second = ShotId(1)
const sky = FileId(0)
const hero = FileId(1)
const rival = FileId(2)

fn disk_of(capacity: Size) -> Ledger { Ledger(capacity, SideTable { items: [6, 2, 3] }) }

test "a shared file is reserved once, and a shot may fill the disk exactly" {
  var ledger = disk_of(11)
  expect ledger.try_begin(first, [sky, hero])
  expect ledger.try_begin(second, [sky, rival])
  expect ledger.reserved == 11
}

test "a shot that's one byte short reserves nothing" {
  var ledger = disk_of(10)
  expect ledger.try_begin(first, [sky])
  expect not ledger.try_begin(second, [hero, rival])
  expect ledger.shortfall([hero, rival]) == 1 and ledger.reserved == 6
}

test "a shared file is needed until its last shot ends" {
  var ledger = disk_of(11)
  expect ledger.try_begin(first, [sky, hero])
  expect ledger.try_begin(second, [sky, rival])

  ledger.end(first)
  expect ledger.is_needed(sky) and not ledger.is_needed(hero)
  ledger.release(hero)
  expect ledger.reserved == 9

  ledger.end(second)
  expect not ledger.is_needed(sky) and not ledger.has_begun_shots()
}

test "sizes that add up to more than an Int holds don't fit" {
  var ledger = Ledger(1 << 56, SideTable.with_size(200, 1 << 56))
  expect not ledger.try_begin(first, List.filled_by(200, n => FileId(n)))
}
