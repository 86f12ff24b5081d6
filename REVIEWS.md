# Reviews

## 2027-01-09, at 2214d3b
**No bug found.** All of this went through optimized programs that import the package.

- A million random chains over 250,000 services, with every kind of field, wires, waits, watches, failures and a reused Chain and Receiver. What each handler was given, and each outcome, result, argument and reason, matched a newly written model that makes the calls separately. Each Reply was asked only after its chain was cleared.
- Four million damaged blocks and six million damaged replies. Nothing panicked, no refused block ran a call or was changed, and no chain took the reply to a changed block.
- A block 2,000 bytes short of the limit, in which 65,491 failed calls each share a 65,535-byte field (6 s). Records of 1, 1,000 and 65,535 fields, in chains with two million wires and a million watches (under 0.4 s each, after 4 s to look up 65,535 fields by name). A constant service of 400 methods, which builds in 7 s.
- Empty and non-ASCII names, a NaN, and four visits at once whose handlers wait.
- A constant field looked up as the wrong kind, a ranged Int or a caller's own type as a `Value`, and reusing a reply's bytes while its Reply is in use. None of those builds.

### Known gaps, for the owner to decide
README.md or NOTES.md names each of these, and each could hurt a user. `open` and `charge` are as in TICKET.md.

1. **Should a reply have a checksum?** A damaged one can be read with no warning. Take `open(1)`, requested, and a `charge` of that order to card 2. With one bit of the reply flipped, the declined order reads as 103 and not 101. With the charge's mark set to 0 and its code cut off, the declined charge reads as `:done`.
2. **Should a failed call's wired argument be readable if its source wasn't requested?** In the same chain with no request, the card reads as 2, but the order fails with `:unrequested_source`. So the ticket's support line can't be written unless the caller requested the source beforehand. This is NOTES.md's open question.
3. **Should two sendings of one block be told apart?** One block was refused by a receiver of another service, and then run by the right one. The chain read the second reply, and then still read the first as `:refused`, which README.md says makes it safe to send again. A caller that retries, and gets that refusal late, would charge twice.
4. **Is it enough that recovery needs a live receiver?** When the second of three handlers panicked, the first call stayed done, the call that watched the second never ran, and there was no reply.
5. **Are handlers to be trusted with their Frames?** One that ran a block of its own and swapped the two Frames made `open(1)` return 107, which was the inner block's order for customer 7.
6. **Is a hash that can be forged enough?** Given one free u64 argument, a few lines of arithmetic found a block for customer 2 with the same hash as customer 1's. Its chain took customer 1's reply, and reported a failed call for customer 2, which was never sent. It only matters if replies can also be mixed up.

## 2027-01-09, again, at 49a611c
**No bug found.** This looked where the review above didn't.

- **Another implementation, and older versions.** A peer in Python, with its own layouts, hashes and model, exchanged 40,000 random chains with programs built from today's package, from the one before arguments (d8e0936), and from the one before waits (b89b314). They had every kind of number, 15 sizes of Raw from 0 to 65, and values that look like headers. The peer's blocks had shuffled records, with junk in their gaps, results and wired arguments. Every handler's input, reply and answer matched. The versions packed the same bytes, and the oldest refused every block with a wait or a watch, and ran none of it.
- **Crossed messages,** for 300 chains: a reply sent as a block, a block read as a reply, either of them doubled, an empty block, one a byte short, and a reply cut at every byte. All were refused, and the same Receiver then ran the true block.
- **Other builds.** The tests pass as JavaScript, and as Wasm, which leaves out four. An importer's `stet release` passes and answers as its plain build does. There a `Raw<65535>` came back whole, as a result and as a failed call's argument, whether it was a value, shared or copied.
- **Misuse.** A handler that uses the block or the reply directly, one that changes its Frame's method, a u64 set into a u32, and a Call with a changed index. None of those builds.
- **The demo,** at the edges of its stock and its credit. The benchmark's times varied twofold from run to run, so they neither confirm nor contradict README.md's.

### More gaps, for the owner to decide
Each was reproduced. README.md or NOTES.md names all but 8. The chain is TICKET.md's `open(1)`, a `charge` of that order to card 1, a `ship` of the receipt, and a `refund` of it that watches the `ship`, which is a block of 124 bytes.

7. **Should a block have a checksum?** A damaged one that's still valid runs. With bit 1 of byte 116 flipped, card 3 was charged in place of card 1. With bit 0 of byte 104 flipped, the watch became a wait, and the order was both shipped and refunded. Each time the caller only learned `:other_block`.
8. **Should recovery outlive the receiver's deadline?** Each handler waited 100 ms, and failed if it was canceled, and `run` was inside `tasks.within(250ms, …)`. The charge was done, the `ship` was canceled, and the `refund` failed too, since it ran in the same canceled task. The reply says so truly, but the timeout that called for the refund also stopped it. README.md only warns of a receiver that dies and a handler that panics.
9. **Should a recovery call that can never run be refused?** For customer 4, the `refund` was made to wait for the `ship` as well as watch it. It was recorded with no complaint. The `ship` failed with 503, the `refund` was skipped, and the customer stayed charged.
10. **Should a block that has run be left fit to run again?** Nothing was requested, yet after `run` the list held order 101 and receipt 1101. Passing that list to `run` again charged the card again.
11. **Should the demo's shop check that a receipt was issued?** A sender can put a value in place of a wire. After order 1's charge was declined, a chain of just `ship` with the made-up receipt 9001 was done. The demo never sends that, but it's the example of how a handler checks its arguments.
