# Notes

## Open questions about the spec
Each has an answer for now, which the owner may want to change.

- **Do spaces count in a merchant's name?** The brief ignores capitals, digits and punctuation. Spaces are ignored too, so that "Wal-Mart", "WAL MART" and "Walmart" are one merchant. Accents count. Names with no letters at all, such as "76" and "7-11", all fall into one group.
- **Are refunds charges?** They're typed as negative amounts, and lower their question's total. In deciding which question clears the most money, a $90 refund counts as $90, since it needs explaining as much as a purchase does.
- **Does a charge that's passed on join the receiver's own charges from that merchant?** No. It's still on the first person's card, so it's a separate question.
- **What if nobody knows a charge?** Whoever has it answers "I don't recognize it", and the bookkeeper sees that flagged.
- **How many is "a few"?** Three. The rest are one press away.

## Rules that must always hold
Who may see and do what:

- Nobody gets in without an invitation.
- A **colleague** sees the charges that they're being asked about, their own answers, and everyone's names. They see nothing of any other charge, even one that they've passed on.
- A **bookkeeper** sees every charge and answer. Only they can add, correct or delete a charge, move someone else's question, send an answer back, or mark it as booked. They can be asked questions like anyone else.
- An **admin** is a bookkeeper who also gives out roles.

The charges:

- Every open charge is in exactly one question, which is asked of one person.
- A question's total is the sum of its charges, to the cent.
- The questions that clear the most money come first.
- An answer covers only the charges that its writer was shown and left ticked, as they were shown. It never covers one that was added or corrected since.
- Only the person who is asked can explain a charge, and nobody can reword their answer.
- A charge that has been explained can't be corrected, moved or deleted while that answer stands.
- An answer that has been booked can't be taken back.
- A charge never returns to someone who passed it on, whoever tries to send it there.
