// Shrinks a network by fusing chains of pass-through nodes and trimming short spurs, and keeps a
// map between the simplified network and the original.

pub module

import ./src/network

pub type Network<Data: Owned> = network.Network<Data>
pub type Edge<Data: Owned> = network.Edge<Data>
pub type Direction = network.Direction
pub type NetworkError = network.NetworkError
