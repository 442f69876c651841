# Notes

A charge's **bank text** is the merchant as the statement spells it. A **named merchant** is one that a bookkeeper has named, with the **beginnings** of its bank texts. An answer is **begun** once its box has anything but spaces, even words that "Same as last time" put there, or once "Personal" or "I don't recognize it" is chosen.

## Rules that must always hold
Who may see and do what:

- Nobody gets in without an invitation.
- A **colleague** sees the charges that they're being asked about, their own answers, and everyone's names. They see nothing of any other charge, even one that they've passed on. Of the named merchants, they're sent just the names on their own questions and answers, and never the list or the beginnings.
- An answer's words are sent only to its writer and to bookkeepers. A colleague isn't sent a charge's earlier answers, even their own, and learns nothing from them, except that a note can quote their own words.
- A **bookkeeper** sees every charge and answer. Only they can add, correct or delete a charge, move someone else's question, send an answer back, mark it as booked, or list, preview, add, change or remove a named merchant. They can be asked questions like anyone else, and may move a charge to themselves, explain it and book it alone.
- An **admin** is a bookkeeper who also gives out roles.

Charges and questions:

- Every line of an accepted paste is either added as it was written, or listed as skipped and has a saved charge to itself. Blank lines don't count, and nor does a first line with no digits, which is a heading.
- A new charge starts with its cardholder, nobody has passed it on, and it has no earlier answers. One that's deleted and typed in again is a new one.
- Every open charge is in exactly one question, which is asked of one person, whatever the named merchants are and in whatever order they were made.
- A question's total is the sum of its charges, to the cent, and the questions that clear the most money come first.
- A charge never returns to someone who passed it on, whoever tries to send it there. Nobody counts as having passed it on unless they did.

Answers:

- An answer is about one question. It covers only the charges that its writer was shown and left ticked, as they were shown, and never one that was added or corrected since.
- While someone's questions stay on their screen, nobody else's change ticks a charge that they unticked, leaves one that they called personal or unrecognized ticked as for work, or adds a ticked charge to an answer that's begun.
- Only the person who is asked can explain a charge. While that answer stands, the charge can't be corrected, moved or deleted.
- An answer is booked, taken back or sent back as a whole, and no charge joins it later. It can't be taken back or sent back while it's booked.
- While a charge exists, no answer to it is lost or reworded. One that's taken back or sent back stays with each of its charges as an **earlier answer**: its writer, kind, words and time, and whether it was taken back or who sent it back. Correcting or moving a charge keeps these, and deleting it deletes them.
- An earlier answer explains nothing. It plays no part in questions, totals, statuses, search or the download.
- One use of "Same as last time for all" saves all of its answers or none, and never saves them twice. Each is an ordinary answer for work, with just the words that were offered for its question.

Named merchants:

- Naming only regroups open charges. It changes no charge, answer or note, nor who is asked. It never parts or joins answers that stand, or parts charges that would be in one question without it.
- A charge belongs to the named merchant with the longest beginning that its bank text starts with, comparing just the letters. The name plays no part. That's so at once for every charge, whether it's old, new, corrected or reopened.
- Open charges of one named merchant, on one card and asked of one person, are one question. A charge of no named merchant never joins it.
- No two named merchants have the same name, compared as people's names are, or a beginning with the same letters.
- A change or removal from an outdated screen never silently undoes a newer change to that merchant.

## Other rules that a user would notice
Entering charges:

- All amounts are in one currency, which is shown as US dollars. A refund is typed as a negative amount.
- A charge can't be for nothing, for ten million or more, dated before 2000, or dated later than today is anywhere on Earth.
- A charge with the same card, date and amount as another, and the same letters in its bank text, is marked "Duplicate?", and isn't refused.
- Correcting the cardholder moves a charge to the new one if it was with the old one, unless the new one has passed it on.

Pasting:

- A paste has up to 500 charges from one card, and adds none if any line is wrong. Amounts such as 12,50 and 1.250 are refused. Spaces around a cell aren't part of it.
- If any date has slashes, even 4/4/27, no line is previewed or added until an order is chosen for the whole paste. The browser remembers the last choice for every card and for whoever signs in there, and shows it with the next such paste.
- A line is skipped only if a saved charge has the same card, date, amount and bank text, character for character, or had when it was pasted. A charge that was typed in, or saved by a release that didn't remember pastes, matches only as it is now. With "Skip charges that are already here" unticked, every line is added.
- As many lines as possible are skipped, and the earliest if there's a choice. Charges that were never corrected are used up first, and one that was corrected back to what was pasted counts as one of them.
- Each skipped line is listed with its line number in the pasted text, date, bank text and amount, and "Corrected since" if its charge now says something else. The list stays until the bookkeeper dismisses it or leaves the screen, or the next accepted paste replaces it.

Grouping and order:

- Spaces in a bank text are ignored, so "Wal-Mart", "WAL MART" and "Walmart" go together. Accents count, even where capitals drop them, so "Καφές" and "ΚΑΦΕΣ" don't. The dot on an i doesn't count, so "Kırmızı" matches "KIRMIZI". Texts with no letters at all, such as "76" and "7-11", all go together.
- A refund lowers its question's total, but in deciding which question clears the most money, a $90 refund counts as $90. Of two questions that clear the same amount, the one with the oldest charge comes first.
- A charge that's passed on is still on the first person's card, so it doesn't join the receiver's own charges from that merchant.

Naming a merchant:

- There can be 500 named merchants. Each has a name of up to 60 characters that isn't blank, and 1 to 20 beginnings of up to 120 characters, each with a letter in it. If a name or a beginning is taken, the refusal says whose it is.
- Beginnings are typed one to a line. Blank lines don't count, and the spaces around a name or a beginning aren't saved. Of several with the same letters, the first is kept, and they count once toward the 20.
- A beginning ends at a whole letter, with all of its accents and vowel marks. So "Cafe" doesn't catch "Café", nor "कल" catch "कला".
- Before a merchant is saved or removed, the bookkeeper sees each different bank text that it would gain or lose among all saved charges, open or not, and the number of everyone's open questions before and after. Saving waits for that to be shown, and isn't refused if charges or other merchants change meanwhile.
- A change or removal is refused unless the merchant is just as that screen had it. A screen that has heard of the other change shows it, and asks before saving. A change doesn't bring back a merchant that was removed.
- A merchant that's started from a question on the board has that title as its name and as its beginning. A question that's already a named merchant's doesn't offer this.
- A named merchant's name is the title of its question, whose lines show the bank texts, and of an answer while all of that answer's charges belong to it. The list of all charges shows it beside the bank text, searches both and sorts by the bank text. The download's last column, "Named merchant", has the name or nothing.

The questions screen:

- Three questions are shown, and the rest are one press away.
- A question that keeps the same charges keeps its ticks, choice and words, whatever is named or removed. Charges that have come or gone meanwhile don't make it a different question.
- A charge that's added, corrected, regrouped or reopened into a question that's on the screen is marked and unticked, even if it was there before. In a question that's new to the screen, a charge is ticked unless it's **held back**, and then it's marked and unticked too. It's held back if it was last shown unticked or under a begun answer, until its reader explains it as for work or takes that answer back. So if a bookkeeper sends back "Personal" or "I don't recognize it" while its writer's questions are still on their screen, those charges are marked and unticked. When a charge that's held back changes question, or is moved away and back, its question is shown even if it isn't among the first three.
- A charge that's left out of an answer stays open with the same person. Unless it's marked, it's ticked again once the others are explained or passed on, if no answer is begun by then.
- If the page is reloaded, or a question goes away, a begun answer's words are quoted in a notice, and aren't put back.
- After Back, a colleague's questions aren't shown until they're up to date. A bookkeeper's own are shown at once, and keep their ticks, choices and words as they catch up.

Answering:

- An answer says "for work", "personal" or "I don't recognize it". Only the first needs words, and the bookkeeper sees the last flagged.
- An answer from an earlier screen is accepted if its charges are unchanged and still in one question. If they aren't in one, the refusal says that they were regrouped.
- The words that someone is offered are those of their latest standing answer for work about that merchant. For a named merchant, that's an answer with any charge that belongs to it now.
- "Same as last time for all" is at the top of someone's own questions when it would answer two or more, counting those behind "Show the rest". It doesn't answer or count a question that has no words to offer, no ticked charge or a begun answer.
- Its list has each question's words, notes and charges, doesn't change while it's open, and is just what's saved. Afterward the person is told the number of questions and of charges, and their total.
- It's all refused if a listed charge has changed or moved on, if listed questions have been parted or joined, or if one's words are no longer those on offer. The list then closes, the reason is shown, and the next press makes a new list.

Passing on and asking again:

- Whoever gets a charge sees the notes that it has gathered. A note that asked an answer's writer again quotes that answer's words, to that writer and to bookkeepers. Anyone else gets the note alone. If the note is from before earlier answers were kept, its writer can't be told, and only bookkeepers get the quote.
- When a bookkeeper moves someone else's question, that person hasn't passed it on, so it may come back to them. Nor has a bookkeeper who corrects a charge from their own card to another.
- Bookkeepers see a charge's earlier answers, oldest first, in the list of all charges. They also see them beside an answer that's waiting to be booked, each once, with how many of its charges it was about if not all.

The board and its people:

- The board draws only the questions near the window, so one that was opened may have closed when it's scrolled back to.
- Nobody is mailed about their questions unless a bookkeeper presses Remind, which works once an hour for each person. The mail gives only the number of charges.
- Someone who has left can't be passed a charge, or asked again about an answer. Their open questions, and any new charges on their card, stay on the board until a bookkeeper moves them.
- An invitation can't be withdrawn while that person has charges. Withdrawing one frees its name.
- Nobody can be invited under, or change to, the name of anyone else on the list of people, here or not. The refusal says so if it belongs to someone who has left. Capitals, extra spaces and invisible characters don't make a name different. An admin that the settings add is "Admin", or "Admin 2" and so on if that's taken.
- An earlier release may have given two people one name. Whoever shares one with someone who has left can save it again, or be invited again under it, spelled just as it is. Nobody can be enabled again while someone who is here has their name.
