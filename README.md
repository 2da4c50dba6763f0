# passthrough
A Stet package that shrinks a network by fusing chains of pass-through nodes and trimming short spurs. It keeps a map between the simplified network and the original.
