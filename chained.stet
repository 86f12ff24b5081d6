// Packs several dependent calls into one message block, wiring fields of earlier results into the
// arguments of later ones.

pub module

import splitmix
import xxh
import ./byte_set { ByteSet }

part values, service, checksum, block, chain, mistakes, sharing, packing, plan, receiver
part reply_format, reading, reply, failed_calls
part terms/services, terms/blocks, terms/runs, terms/given, terms/chains, terms/replies
part terms/visits
part proofs/checking, proofs/running, proofs/recording, proofs/sharing, proofs/placing
part proofs/packing, proofs/reading, proofs/keeping, proofs/visiting
