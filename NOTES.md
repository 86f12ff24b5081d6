# Notes

## Open questions
- SPEC.md says that only the requested results come back. Does that also hide whether an unrequested call worked? We assume not: a reply says how every call ended, since a caller has to learn that a charge failed even if it wanted no receipt.
- Is a "matching type" the same width, or the same meaning? We assume both, so an OrderId can't be wired into a CustomerId, though each is a u64.
- Can a call depend on another without reading one of its fields? We assume not. To ship only after a charge, wire the charge's receipt into the shipment.

## Rules that must always hold
1. A call runs only after all its inputs exist, and never more than once.
2. A failure skips exactly the calls that depend on it, directly or through others. Every other call still runs.
3. A wire only ever joins two fields of the same type.
4. Sharing bytes never gives a different answer from making the calls separately, whoever laid out the block.
5. Only the results that I asked for come back.
6. A bad block is refused before any of its calls runs, and no bytes can crash the side that reads them.
