// Packs several dependent calls into one message block, wiring fields of earlier results into the
// arguments of later ones.

pub module

import splitmix
import xxh
import ./byte_set { ByteSet }

// What both sides agree on.
part values, service, checksum, block, reply_format

// The caller records and packs, the receiver checks and runs, and the caller reads the reply.
part chain, mistakes, sharing, packing
part plan, receiver
part reading, reply, failed_calls

// Every spec function that a public claim rests on, and the public laws about them. To know what a
// claim says, read these.
part terms/bytes, terms/services, terms/blocks, terms/runs, terms/given, terms/chains
part terms/packing, terms/replies, terms/visits

// Lemmas, and the terms of private claims. These only say why the public claims hold.
part proofs/checking, proofs/running, proofs/recording, proofs/sharing, proofs/placing
part proofs/packing, proofs/reading, proofs/keeping, proofs/visiting
