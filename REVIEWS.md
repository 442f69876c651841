# Reviews

## 2027-01-09, of 0d3bcbe

Two bugs, both in the page. The program wasn't changed.

### What was tried
The built server was used with Chromium, and some cases were played as scenes that aren't committed. Apart from what's below, all of these went right:

- A visitor and a colleague calling the bookkeeper's routes, the download and someone else's charges. A disabled account, and inviting again someone who has accepted or has a higher role.
- An answer, a pass and a deletion at once. Passing back to a passer. Lost replies, a two-minute outage, and killing the server, after which the download was the same.
- Reloading or leaving a half-written answer, and correcting a charge that's explained meanwhile.
- Odd pastes, amounts typed in three languages, the largest amounts, merchants in other scripts, and formulas in the download.
- 2,000 questions for one person ("Show the rest" took 3.5 s), 5,000 charges in one question (1.4 s to open), and a long question opened on a long board.

### Bug 1: naming a merchant silently undoes "Personal" and an untick, and those charges are then explained as for work
**Input.** Last month Ann explained Adobe, Zoom and Dropbox as for work, as in the ticket's cases. Now she has Adobe 59.99, Zoom 15.99, Zoom 4.01 and Dropbox 11.99.

1. On her questions, Ann chooses "Personal" for Dropbox and unticks the Zoom for 4.01. She types nothing. The button would now explain 2 questions about 2 charges, $75.98.
2. Kim names the merchants "Zoom" and "Dropbox", each with its name as its beginning. No question gains or loses a charge, and no title changes.
3. A few seconds later, Ann presses "Same as last time for all", and confirms.

**Right answer.** Two answers, for $75.98, with Dropbox and the 4.01 still open. The ticket says that the button leaves alone a question where "Personal" is chosen, "and what they've put there stays". NOTES.md says that an answer covers only charges that were left ticked, and that a charge that's regrouped into a question on someone's screen appears marked and unticked. At the least, Ann should be told that her choices were dropped, as she is for typed words.

**What it did.** After step 2, Ann's screen had the same three questions, but Dropbox was back on "For work" and the 4.01 was ticked, with no "New or changed" mark and no notice. The list to confirm had all four charges, $91.98. Kim got "File sharing" for $11.99 and "Client calls" for $20.00, both as for work. Removing a named merchant undoes "Personal" in the same way.

### Bug 2: a pasted date is read month first in a French, Spanish, German or Portuguese browser
**Input.** Set the browser's language to fr-FR. Under Add, Paste several, paste `02/04/2026,Taxi,5` and add it. Then paste `25/12/2026,Taxi,5`.

**Right answer.** 2 April 2026, and 25 December 2026. NOTES.md says that such a date "is read in the order that the reader's language uses", and French puts the day first.

**What it did.** It showed and saved the first as Feb 4, 2026, with no warning. It refused the second: "“25/12/2026” isn't a date such as 2027-02-15." So a statement from the first twelve days of a month can be saved with its days and months swapped. The same happened with es-ES, de-DE and pt-BR, while en-GB was right. Languages that put the year first are off too: `26/12/05` is 5 December 2026 there, but ja-JP refused it and en-ZA read it as 26 Dec 2005.

### For the owner to decide
Each of these was seen, and is within the written rules or is a gap that README.md or NOTES.md names.

1. **Pasting a statement again brings back a charge that was corrected.** Kim pastes a hotel for 240.00 on Ann's card, corrects the card to Bo's, and pastes the same line again. Both are then open, and neither is marked "Duplicate?". It's the same if she corrects the merchant from "Spa" to "Spa Hotel", and then the copy goes to the cardholder even though they had passed the original on. Should a paste remember what a charge first said?
2. **"Same as last time for all" repeats words that Kim has just sent back.** Kim sends back Ann's Adobe and Zoom answers with "Which client?". The button offers the very same words for both, from last month's answers. Its list does show Kim's note. Should it leave alone a question that was asked again?
3. **Last time's words can be about another shop, or be out of date.** After "Fuel for the van" for "76", the button gave those words to "7-11", since neither has letters. With the beginning "uber", "UBERTO'S PIZZA" was offered "Ride to client". Words for work are also still offered after a later answer that said personal. One press now applies all of these. Is that wanted?
4. **A very large answer can become impossible to send back.** With 5,000 charges in one question, and answers and notes of 1,000 Chinese characters, the second sending back was refused with "a change can write at most 67108864 bytes (max_change_bytes)…". It could still be booked. An ordinary office won't get near this.

Smaller things: searching for "$59.99", as the list writes it, finds nothing, though "59.99" does. "Hotel (Paris)" with "HOTEL (PARIS)" is titled "Hotel (Paris". A paste's first line is dropped as a heading if its digits are all full-width ones, such as "５".

## 2027-01-09, of 1be7b3a

One more bug, in the page. The program wasn't changed, so the two above are still open.

### What was tried
This review looked where the one above didn't, using the built server, Chromium and a stand-in mail relay. Apart from what's below, all of these went right:

- Questions and desks that change places during typing or under an open dialog, a double click on "Mark as booked", and a receiver who leaves while "Ask again" is open.
- Pressing and typing before the page's script has come, and a session that ends in the middle of an answer.
- A relay that refuses one address and defers another, and killing the server while a reminder waits. Odd email addresses, and the link of an invitee who was disabled.
- Two admins disabling each other at once, and demoting one whose screen is open.
- Upgrading data from a575288, before earlier answers and named merchants, with an answer half written in the old page.
- Searching in several scripts, odd page numbers and sizes, the longest beginnings, and scrolling a preview of 300 texts on a phone.
- 100,000 booked charges, where the screens' queries, the download and a restart each took under half a second. The button for 1,000 questions, and 1,000 answers to book.

### Bug 3: after Back on a slow or broken connection, "Personal" and an untick are silently undone, and a new charge arrives ticked
**Input.** As in bug 1, Ann has last month's words, and now has Adobe 59.99, Zoom 15.99, Zoom 4.01 and Dropbox 11.99. No merchant is named.

1. Ann opens her questions, and then Your account from the menu.
2. Kim adds a Zoom charge for 700.00 on Ann's card.
3. Ann's connection slows to 3 seconds a request, or goes offline, and she presses the browser's Back. Her three questions show at once, without the new charge.
4. She unticks the Zoom for 4.01 and chooses "Personal" for Dropbox. She types nothing, and the screen shows both choices.
5. The reply arrives, or the connection comes back ten seconds later. She presses "Same as last time for all", and confirms.

**Right answer.** Two answers, for $75.98, with Dropbox, the 4.01 and the 700.00 still open. The ticket says that the button leaves alone a question where "Personal" is chosen, "and what they've put there stays". NOTES.md says that an answer covers only charges that were left ticked, and that a charge that's added to a question on someone's screen appears marked and unticked. The program does give $75.98 if Ann stays on her questions while Kim adds the charge, or if she goes Back and nothing has changed.

**What it did.** In step 5, before she pressed anything, Dropbox went back to "For work", the 4.01 was ticked again, and the 700.00 appeared ticked. There was no "New or changed" mark and no notice. The list to confirm had all five charges, $791.98. Kim got "Client calls" for $720.00 and "File sharing" for $11.99, both as for work. A new charge from another merchant, such as a hotel, undoes her choices too. If she has typed words, they're taken out of the box and quoted in a notice, which doesn't mention the ticks or "Personal".

### For the owner to decide
Each of these was seen, and is within the written rules.

5. **The button offers a charge the very words that it was just left out of.** Cy unticks a taxi for 45.00 and explains the other as "Ride to client". He unticks a cafe for 60.00 and explains the other as "Client coffee". The two that he left out are ticked again, "Same as last time for all" appears, and it saves them with those words, as for work. Its list doesn't say that he left them out. Should it leave such charges alone?
6. **A personal answer can be read by a colleague.** Ann answers "Personal", with "My fertility treatment, I will pay it back". Kim asks her again, and later moves the question to Bo. Bo's screen quotes Ann's words in full. The dialog for passing on doesn't warn that earlier notes go along. Should the quote be shown only to its writer and to bookkeepers?
7. **Mail that's refused looks sent.** When the relay refused Ann's address for good, the board said "Reminded now", and another reminder was refused for the hour. An invitation to a refused address succeeds too. Only the server's log says otherwise. Should the bookkeeper be told?
8. **An invitation to the wrong address is hard to mend once it has charges.** Withdrawing it is refused with "Disable their account instead". After that, Di can't be invited at her right address as "Di", since the name "belongs to someone who has left", and the disabled entry can't be renamed. Before it's disabled, inviting the same address as "Ed" renames it with no warning, and Di's charges are then shown as Ed's. Should an invitation's address be correctable?
9. **A reload, or a visit to another screen, drops "Personal" and unticks with no notice,** unless words were typed too. The button then covers those charges. Should these choices be kept, or count as a half-written answer?

Smaller things: the name "Admin" followed by a blank Braille character (U+2800), or with a Cyrillic "А", is accepted beside "Admin". The half-width beginning "ｶ" catches "ｶﾞｽﾄ", though "カ" rightly doesn't catch "ガスト".
