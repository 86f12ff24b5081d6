// Packs several dependent calls into one message block, wiring fields of earlier results into the
// arguments of later ones.

pub module

import bitset { BitSet }

part values, service, block, chain, sharing, plan, receiver, reply
