// How many offers in a row each of a node's peers may miss before it counts as silent.
import ./message { NodeId }

pub type Patience { by_peer: Map<NodeId, Int> = Map() }

pub fn Patience.new() -> Patience { Patience {} }

pub fn Patience.at(self, peer: NodeId) -> Int { @by_peer.get(peer) else 1 }

pub fn Patience.double(edit self, peer: NodeId) { @by_peer[peer] = 2 * @at(peer) }
