// Decides what to fetch and what to send, among mirrors whose files are known.
import ./file_list
import ./summary { FileNumber }

pub data Peer {
  name: Text,
  differing: Set<FileNumber>,  // The files that just one of it and my list has.
}

pub data Transfer { file: FileNumber, peer: Size }  // The peer is given by its position.

pub data Plan { fetches: List<Transfer>, sends: List<Transfer> }

pub spec fn Peer.holds(self, mine: [FileNumber], file: FileNumber) -> Bool {
  mine.has(file) != @differing.has(file)
}

// I lack the file and didn't drop it, and this is the first peer that holds it.
pub spec fn Transfer.is_due_fetch(
  self,
  mine: [FileNumber],
  peers: [Peer],
  dropped: [FileNumber],
) -> Bool {
  not mine.has(@file)
    and not dropped.has(@file)
    and @peer < peers.size
    and peers[@peer].holds(mine, @file)
    and every earlier in 0..@peer { not peers[earlier].holds(mine, @file) }
}

pub spec fn Transfer.is_due_send(self, mine: [FileNumber], peers: [Peer]) -> Bool {
  mine.has(@file) and @peer < peers.size and not peers[@peer].holds(mine, @file)
}

// By file and then by peer, with no repeats.
pub spec fn are_in_order(moves: [Transfer]) -> Bool {
  every i in 1..moves.size {
    moves[i - 1].file < moves[i].file
      or (moves[i - 1].file == moves[i].file and moves[i - 1].peer < moves[i].peer)
  }
}

// The peers are in my order of preference. The files that I dropped aren't fetched, but they don't
// count as mine, since I couldn't send them.
pub fn plan(mine: [FileNumber], peers: [Peer], dropped: [FileNumber]) -> Plan {
  proved require mine.is_sorted(), dropped.is_sorted()
  claim every fetch: Transfer {
    result.fetches.has(fetch) == fetch.is_due_fetch(mine, peers, dropped)
  }

  claim every send: Transfer { result.sends.has(send) == send.is_due_send(mine, peers) }
  claim are_in_order(result.fetches) and are_in_order(result.sends)

  // I'm never told to fetch a file that I have or dropped, or to send one that I lack.
  claim every fetch in result.fetches { not mine.has(fetch.file) and not dropped.has(fetch.file) }
  claim every send in result.sends { mine.has(send.file) }

  files = file_list.without_repeats(peers.flat_map(peer => peer.differing.keys()))
  var fetches = List<Transfer>(), sends = List<Transfer>()
  for done, file in files {
    invariant every fetch: Transfer {
      fetches.has(fetch)
        == (fetch.is_due_fetch(mine, peers, dropped) and files[..done].has(fetch.file))
    }

    invariant every send: Transfer {
      sends.has(send) == (send.is_due_send(mine, peers) and files[..done].has(send.file))
    }

    invariant are_in_order(fetches) and are_in_order(sends)

    if file_list.has(mine, file) {
      for at, peer in peers {
        invariant every send: Transfer {
          sends.has(send)
            == (send.is_due_send(mine, peers)
              and (files[..done].has(send.file) or (send.file == file and send.peer < at)))
        }

        invariant are_in_order(sends)

        if peer.differing.has(file) { sends.push(Transfer { file, peer: at }) }
      }
    } else if not file_list.has(dropped, file)
        and peers.find_where(peer => peer.differing.has(file)) is some(first) {
      fetches.push(Transfer { file, peer: first })
    }
  }

  Plan { fetches, sends }
}

pub fn Plan.is_empty(self) -> Bool { @fetches.is_empty() and @sends.is_empty() }
