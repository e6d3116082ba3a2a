// Decides what to fetch and what to send, among mirrors whose files are known.
import ./file_list
import ./summary { FileNumber }

pub data Peer {
  name: Text,
  differing: Set<FileNumber>,  // The files that just one of it and my list has.
}

pub data Transfer { file: FileNumber, peer: Size }  // The peer is given by its position.

// Each list is in rising order of file, and then of peer.
pub data Plan { fetches: List<Transfer>, sends: List<Transfer> }

// My list has to be in rising order, and the peers in my order of preference.
pub fn plan(mine: [FileNumber], peers: [Peer]) -> Plan {
  var fetches = List<Transfer>(), sends = List<Transfer>()
  for file in file_list.without_repeats(peers.flat_map(peer => peer.differing.keys())) {
    if file_list.has(mine, file) {
      for at, peer in peers {
        if peer.differing.has(file) { sends.push(Transfer { file, peer: at }) }
      }
    } else if peers.find_where(peer => peer.differing.has(file)) is some(first) {
      fetches.push(Transfer { file, peer: first })
    }
  }

  Plan { fetches, sends }
}

pub fn Plan.is_empty(self) -> Bool { @fetches.is_empty() and @sends.is_empty() }
