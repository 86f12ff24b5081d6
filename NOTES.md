# Notes

## Rules that must always hold
1. An intact block's calls end by README.md's four rules, and none runs more than once. So:
   - A call runs only after all its inputs exist and the calls that it waits for have succeeded.
   - A failure skips exactly the calls that depend on it, directly or through others. Every other call still runs, unless it's not needed.
   - A recovery call runs exactly when a call that it watches failed or was skipped, and every call that it depends on succeeded.
2. A wire only ever joins two fields of the same type.
3. Sharing bytes never gives a different answer from making the calls separately, whoever laid out the block.
4. Only the results that I asked for come back, even as a failed call's argument.
5. A block that's bad, or was damaged on its way, is refused before any of its calls runs.
6. No bytes can crash the side that reads them.
7. What a reply tells me, even that nothing ran, is about the block that my chain packs. Nothing is read from another block's reply, or from a damaged one.
8. The true reply to my unchanged chain is always accepted.
9. A Call never stands for a call that was recorded differently, or after different calls.
10. Any argument that I read from a reply is exactly what the failed call's handler was given.
11. A block that has run leaves nothing in its list to run or to read.

## Other rules
### Recording
- If a call has several mistakes, it fails for the first of its inputs, its waits, its watches and its size, in that order. `:can_never_run` is the last of the mistakes in its watches.
- A Call that the chain doesn't have is `:unknown_source`, `:unknown_wait` or `:unknown_watch`, with its position in that list. An empty `watches` is `:nothing_to_watch`.
- A call shares bytes with at most one earlier result. That's the one that saves the most, and the earlier argument wins a tie.

### Telling chains apart
- Waits and watches that are repeated, or listed in another order, make a different block and different Calls. A request makes a different block, but the same Calls.
- Values are the same if their bytes are, so 0.0 and -0.0 make different calls.
- A copy of a chain has the Calls from before it was copied. Two chains that recorded the same only have each other's Calls if they were cleared equally often, but can read each other's replies in any case.

### Running
- A damaged block is refused as the first of `:not_a_block`, `:wrong_size` and `:other_service` that applies, and otherwise as `:damaged`, with no call at fault. The other reasons are only for intact blocks.
- A block in an earlier format (CHB1 or CHB2) is refused as `:not_a_block`.
- A block in which a wait or a watch doesn't name an earlier call is refused as `:not_earlier`.
- A block's checksum counts toward its size and its limit, and a record that lies on it is `:out_of_bounds`.
- A call fails with a 32-bit code and nothing else. Whatever its handler had set is dropped.

### Reading a reply
- The refusal of a damaged block names the bytes that arrived, so the chain that sent it fails with `:other_block`.
- Bytes with a reply's header that names another block are `:other_block`, whatever follows it, even a wrong checksum. A refusal also has to have the right size and a known reason, or it's `:malformed`.
- A reply in an earlier format (CHR1, CHX1, CHR2 or CHX2) is `:malformed`, and so is one whose outcomes break the four rules.
- An argument that's wired from an unrequested result can't be read even if it has no bytes.
