fn peers_holding(lists: [List<FileNumber>], mine: [FileNumber]) -> List<Peer> {
  lists.map(held => Peer {
    name: "",
    differing: Set.of((mine + held).filter(file => mine.has(file) != held.has(file))),
  })
}

fn pairs(moves: [Transfer]) -> List<(Int, Int)> { moves.map(move => (move.file, move.peer)) }

test "a file is fetched from the first that holds it, and sent to all that lack it" {
  mine: List<FileNumber> = [1, 2, 10]
  made = plan(mine, peers_holding([[100, 1, 2], [100, 9, 2], [9, 2, 10]], mine), [])
  expect pairs(made.fetches) == [(9, 1), (100, 0)]
  expect pairs(made.sends) == [(1, 1), (1, 2), (10, 0), (10, 1)]
}

test "following a plan leaves nothing more to fetch, and every peer with my files" (
  listed: List<u8>,
  others: List<List<u8>>,
) {
  mine = file_list.without_repeats(listed.map(file => FileNumber(file)))
  var lists = others.map(held => held.map(file => FileNumber(file)))
  made = plan(mine, peers_holding(lists, mine), [])
  expect made.is_empty() == lists.all(held => Set.of(held) == Set.of(mine))

  var gathered = Set.of(mine)
  for fetch in made.fetches {
    expect lists[fetch.peer].has(fetch.file) and not gathered.has(fetch.file)
    gathered.add(fetch.file)
  }

  for send in made.sends {
    expect mine.has(send.file) and not lists[send.peer].has(send.file)
    lists[send.peer].push(send.file)
  }

  for held in lists {
    expect held.all(file => gathered.has(file)) and mine.all(file => held.has(file))
  }
}

test "dropping files takes away their fetches, and changes nothing else" {
  mine: List<FileNumber> = [1, 2]
  peers = peers_holding([[2, 7, 8], [1, 6, 7, 8, 9]], mine)
  made = plan(mine, peers, [1, 7, 9, 50])
  expect pairs(made.fetches) == [(6, 1), (8, 0)]
  expect pairs(made.sends) == [(1, 0), (2, 1)]
}
