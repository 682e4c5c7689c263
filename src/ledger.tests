fn file(inode: Int, links: Int, bytes: Size, changed: Int = 0) -> Sighting {
  Sighting { inode, links, bytes, changed: FileTime.from_seconds(changed) }
}

test "files with the same holders make one group, named for the largest" {
  var ledger = Ledger.new()
  ledger.add_link(0, "a/tides", file(1, links: 2, bytes: 10))
  ledger.add_link(0, "a/winds", file(2, links: 3, bytes: 30))
  ledger.add_link(0, "a/winds-again", file(2, links: 3, bytes: 30))
  ledger.add_link(1, "b/tides", file(1, links: 2, bytes: 10))
  ledger.add_link(1, "b/winds", file(2, links: 3, bytes: 30))
  expect ledger.into_groups()
    == [Group { holders: [0, 1], bytes: 40, files: 2, example: "a/winds" }]
}

test "a run's own files and folders add up" {
  var ledger = Ledger.new()
  ledger.add_own(3, 4)
  ledger.add_link(3, "d/log", file(1, links: 1, bytes: 5))
  expect ledger.into_groups() == [Group { holders: [3], bytes: 9 }]
}

test "a file with a link that wasn't found is kept apart" {
  var ledger = Ledger.new()
  ledger.add_link(0, "a/coast", file(1, links: 2, bytes: 10))
  ledger.add_link(0, "a/log", file(2, links: 1, bytes: 5))
  expect ledger.into_groups() == [
    Group { holders: [0], is_linked_elsewhere: true, bytes: 10, example: "a/coast" },
    Group { holders: [0], bytes: 5 },
  ]
}

test "a file that changes between two of its links isn't trusted" {
  var ledger = Ledger.new()
  ledger.add_link(0, "a/winds", file(1, links: 2, bytes: 10))
  ledger.add_link(1, "b/winds", file(1, links: each(1, 2, 3), bytes: 10, changed: 1))
  expect ledger.into_groups()
    == [Group { holders: [0, 1], is_linked_elsewhere: true, bytes: 10, example: "a/winds" }]
}
