# Reviews

## 2027-01-09, at 2214d3b
**No bug found.** All of this went through optimized programs that import the package.

- A million random chains over 250,000 services, with every kind of field, wires, waits, watches, failures and a reused Chain and Receiver. What each handler was given, and each outcome, result, argument and reason, matched a newly written model that makes the calls separately. Each Reply was asked only after its chain was cleared.
- Four million damaged blocks and six million damaged replies. Nothing panicked, no refused block ran a call or was changed, and no chain took the reply to a changed block.
- A block 2,000 bytes short of the limit, in which 65,491 failed calls each share a 65,535-byte field (6 s). Records of 1, 1,000 and 65,535 fields, in chains with two million wires and a million watches (under 0.4 s each, after 4 s to look up 65,535 fields by name). A constant service of 400 methods, which builds in 7 s.
- Empty and non-ASCII names, a NaN, and four visits at once whose handlers wait.
- A constant field looked up as the wrong kind, a ranged Int or a caller's own type as a `Value`, and reusing a reply's bytes while its Reply is in use. None of those builds.

### Known gaps, for the owner to decide
README.md or NOTES.md names each of these, and each could hurt a user. `open` and `charge` are as in TICKET.md.

1. **Should a reply have a checksum?** A damaged one can be read with no warning. Take `open(1)`, requested, and a `charge` of that order to card 2. With one bit of the reply flipped, the declined order reads as 103 and not 101. With the charge's mark set to 0 and its code cut off, the declined charge reads as `:done`.
2. **Should a failed call's wired argument be readable if its source wasn't requested?** In the same chain with no request, the card reads as 2, but the order fails with `:unrequested_source`. So the ticket's support line can't be written unless the caller requested the source beforehand. This is NOTES.md's open question.
3. **Should two sendings of one block be told apart?** One block was refused by a receiver of another service, and then run by the right one. The chain read the second reply, and then still read the first as `:refused`, which README.md says makes it safe to send again. A caller that retries, and gets that refusal late, would charge twice.
4. **Is it enough that recovery needs a live receiver?** When the second of three handlers panicked, the first call stayed done, the call that watched the second never ran, and there was no reply.
5. **Are handlers to be trusted with their Frames?** One that ran a block of its own and swapped the two Frames made `open(1)` return 107, which was the inner block's order for customer 7.
6. **Is a hash that can be forged enough?** Given one free u64 argument, a few lines of arithmetic found a block for customer 2 with the same hash as customer 1's. Its chain took customer 1's reply, and reported a failed call for customer 2, which was never sent. It only matters if replies can also be mixed up.
