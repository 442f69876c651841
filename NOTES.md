# Notes

## Open questions about the spec
Each has an answer for now, which the owner may want to change.

- **Should a paste skip a charge that only looks like a saved one?** It does, unless told not to, and says only how many. So with "UBER \*TRIP 88" saved, a real "UBER \*TRIP 99" for the same card, day and amount is never asked about. It could skip only the same spelling, and mark the rest "Duplicate?".
- **May a bookkeeper explain and book a charge alone?** Yes. They can move anyone's charge to themselves, explain it and book it, as with their own card. Booking could need a second person.
- **Should a dropped answer be kept?** Only its words are, and only if its writer is asked again. So a "personal" that's taken back or sent back leaves no record that it was personal. Each charge could keep all of its answers.
- **May someone take the name of a person who has left?** Yes, and the list and the download then show both under that name, even for personal charges. Names could be kept for good, or the download could give addresses.
- **Is a charge that's deleted and typed in again the same one?** No. It starts afresh with its cardholder, even if they passed the old one on. Short of inviting or enabling someone, that's the only way out if its holder has left and everyone else has passed it on.
- **Do spaces count in a merchant's name?** The brief ignores capitals, digits and punctuation. Spaces are ignored too, so that "Wal-Mart", "WAL MART" and "Walmart" are one merchant. Accents count, even where capitals drop them, so "Καφές" and "ΚΑΦΕΣ" are two. The dot on an i doesn't, or the Turkish "Kırmızı" wouldn't match "KIRMIZI". Names with no letters at all, such as "76" and "7-11", all fall into one group.
- **Are refunds charges?** They're typed as negative amounts, and lower their question's total. In deciding which question clears the most money, a $90 refund counts as $90, since it needs explaining as much as a purchase does.
- **Does a charge that's passed on join the receiver's own charges from that merchant?** No. It's still on the first person's card, so it's a separate question.
- **What if nobody knows a charge?** Whoever has it answers "I don't recognize it", and the bookkeeper sees that flagged.
- **Which currency?** All amounts are in one, which is shown as US dollars.
- **How many is "a few"?** Three. The rest are one press away.

## Rules that must always hold
Who may see and do what:

- Nobody gets in without an invitation.
- A **colleague** sees the charges that they're being asked about, their own answers, and everyone's names. They see nothing of any other charge, even one that they've passed on.
- A **bookkeeper** sees every charge and answer. Only they can add, correct or delete a charge, move someone else's question, send an answer back, or mark it as booked. They can be asked questions like anyone else.
- An **admin** is a bookkeeper who also gives out roles.

The charges:

- Every open charge is in exactly one question, which is asked of one person.
- A question's total is the sum of its charges, to the cent.
- The questions that clear the most money come first.
- An answer covers only the charges that its writer was shown and left ticked, as they were shown. It never covers one that was added or corrected since.
- Only the person who is asked can explain a charge, and nobody can reword their answer.
- A charge that has been explained can't be corrected, moved or deleted while that answer stands.
- An answer can't be taken back or sent back while it's marked as booked.
- An answer is booked, taken back or sent back as a whole, and no charge joins it later.
- A new charge starts with its cardholder, and nobody has passed it on.
- A charge never returns to someone who passed it on, whoever tries to send it there. Nobody counts as having passed it on unless they did.

## Other rules that a user would notice
- A charge can't be for nothing, for ten million or more, dated before 2000, or dated later than today is anywhere on Earth.
- A charge with the same card, date, merchant and amount as another is marked "Duplicate?", and isn't refused. Pasting skips such charges unless it's told not to.
- A paste has up to 500 charges from one card, and adds none if any line is wrong. A date such as 2/4/27 is read in the order that the reader's language uses. Amounts such as 12,50 and 1.250 are refused.
- Of two questions that clear the same amount, the one with the oldest charge comes first.
- A charge that's added or corrected while its question is on someone's screen appears marked and unticked.
- A charge that's left out of an answer stays open with the same person. It's ticked again once the others are explained or passed on, unless an answer is still half written.
- If a page is reloaded, or a question goes away, a half-written answer is quoted in a notice, and isn't put back.
- An answer says "for work", "personal" or "I don't recognize it". Only the first needs words. One answer is about one question.
- Someone who has explained a merchant's charge as for work is offered those words the next time.
- Whoever gets a charge sees the notes that it has gathered, including an earlier answer that its writer was asked again about.
- When a bookkeeper moves someone else's question, that person hasn't passed it on, so it may come back to them. Nor has a bookkeeper who corrects a charge from their own card to another.
- Correcting the cardholder moves a charge to the new one if it was with the old one, unless the new one has passed it on.
- Someone who has left can't be passed a charge, or asked again about an answer. Their open questions, and any new charges on their card, stay on the board until a bookkeeper moves them.
- An invitation can't be withdrawn while that person has charges.
- Nobody can be invited under, change to, or be enabled again with the name of someone who is still here. Capitals, extra spaces and invisible characters don't make a name different. An admin that the settings add is "Admin", or "Admin 2" and so on if that's taken.
- Nobody is mailed about their questions unless a bookkeeper presses Remind, which works once an hour for each person. The mail gives only the number of charges.
