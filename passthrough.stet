// Shrinks a network by fusing chains of pass-through nodes and trimming short spurs, and keeps a
// map between the simplified network and the original.

pub module
