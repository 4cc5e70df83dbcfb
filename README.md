# xormap

A map keyed by bit vectors that answers for any exclusive-or of its keys.
