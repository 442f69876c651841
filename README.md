# A Few Questions

A bookkeeper's query board. The bookkeeper types or pastes in the card charges that nobody has explained, and the app gathers them into a few questions for each colleague, largest first. A colleague explains a whole group at once, leaves some charges out, or passes them on. The bookkeeper sees what's open and with whom, sends reminders, marks each answer as booked or asks again, and can download every charge as CSV. An answer that's taken back or sent back is kept, for bookkeepers to see.

Someone who has explained a merchant as for work is offered those words next time. When two or more of their questions have words to offer, "Same as last time for all" lists them, and one more press gives each its own answer. It leaves alone any question that they've begun on, and any charge that isn't ticked.

A pasted date is written as 2027-02-15, or with slashes. **A date with slashes has its year last,** and you say whether its month or its day comes first. Your browser remembers that choice.

Pasting a statement again skips the charges that are already here, even those that were corrected after they were pasted, and lists those lines. A charge that's spelled differently the second time is added, and at most marked "Duplicate?".

Banks put order codes and towns in a merchant's text, so nearly every charge can become its own question. To gather them, name the merchant, under Merchants or from a question on the board, and say how its texts begin: "Amazon" might have "AMZN" and "amazon.com". Only letters are compared, and the longest beginning wins. **A beginning catches whatever starts with its letters, so "uber" also catches "UBERTO'S PIZZA" until you name that too.** Before you save, you see which texts the merchant would gain or lose.

## Starting it

    ADMIN_EMAIL=you@example.com ADMIN_PASSWORD=… stet run --watch

Open http://127.0.0.1:8081 and sign in. Set your name under Your account, and invite your colleagues under People. Both are in the menu at the top right. With no mail settings, the invitations are printed in the terminal. That command and `stet test` need Node 22.15 or later, and the tests of the board and the Merchants screen run in Chromium.

An admin keeps the books and gives out roles, and can demote or disable any other admin. NOTES.md has the rules.

## What's proved and what's tested

`stet prove` shows these, taking on trust Stet's own store, and its sign-in to say who is calling and in what role. They're about calls that end, so they don't rule out a panic, which saves nothing. A mutation is a request that changes saved data, and a charge's revision counts its changes.

**The proofs are about the server, and not the page.** So it's only tested that the page sends just the charges that were shown and left ticked, leaves alone a question that's begun, keeps someone's choices through other people's changes, and reads a pasted statement correctly.

**Of every mutation, including any that's added later:**

- A new charge is open, is with its cardholder, and has no notes, passers or earlier answers.
- What a charge remembers of being pasted is what it first said, and never changes.
- A charge lists just those who passed it on, and never goes back to any of them. If it's typed or pasted in again and added, the copy is a new charge, which starts with its cardholder.
- While a charge exists, its notes are never changed or removed, and a new one bears the name of whoever wrote it.
- Only the person who is asked can explain a charge. While an answer stands, its words and its charges can't be changed or deleted.
- While a charge exists, no answer to it is lost or reworded. One that's dropped is kept after the earlier ones, with its writer and who dropped it, and nothing else changes that list.
- An answer's charges get it together, are booked together, and lose it together. No charge joins it later. That a new answer's id isn't in use is checked on every call.
- Only a bookkeeper can add, correct, delete or book a charge, or move someone else's. Only its writer or a bookkeeper can drop an answer, and not while it's booked.
- Only a bookkeeper can add, change or remove a named merchant, and a change that does so touches no charge, answer or note.
- Every change to a charge makes a new revision, and leaves it filed under the person who is asked.

**Of today's queries and mutations.** One that's added later needs claims of its own, even to show that its answers cover only what was shown.

| Proved | What that leaves to tests |
|-|-|
| Someone's questions have each open charge that they're asked about exactly once, as it's saved, and no other. Two of those are in one question just if they have the same card and the same merchant. That's the named merchant, or without one, the text's letters. So naming never parts charges that would be together without it. Totals are exact to the cent. The most money comes first, counting a $90 refund as $90 | What counts as a text's letters, the order of ties, and a question's title, cardholder's name, notes and suggested answer |
| In a colleague's questions, a note quotes only words that they themselves wrote, in an answer that was dropped | That it's the very answer that the note was about, that its writer and bookkeepers do get the quote, and that no other reply has someone else's words |
| A text belongs to the named merchant with the longest beginning that its letters start with, and to none if there's no such beginning | That all the saved merchants are looked through, where a letter with accents ends, and the names in titles, the list of all charges and the download |
| Adding, changing or removing a named merchant touches no other, and no person. A removal is accepted only if the merchant is just as it was shown | That a fair one goes through and saves what was typed, that an outdated change is refused, and the preview |
| The board has every open charge exactly once, on the desk of the person who is asked, in questions that are right in those same ways. A desk's total is exact | The figures that the page adds up from them |
| Answering gives each charge that it lists the answer that was sent, and touches no other. It's accepted just if it lists some charges, they're all open, at the revisions that were sent and in one of the caller's own questions, and an answer for work has words | Which charges the page lists, as above |
| "Same as last time for all" gives every question that it lists an answer of its own, for work and with the words that were sent for it, and touches no other charge. The words are always from a standing answer for work that the caller gave about that merchant. It's accepted just if it lists one or more different questions, each would be accepted by itself, and each has the words that the server finds to offer. The same request can't be saved twice. That its answers' ids differ is checked on every call | That the server finds words whenever there are some, and that they're the latest and the ones that the question showed. That a refusal or a crash saves none of it, which rests on the store. Which questions and charges the page lists, and the figures that it gives |
| Passing gives each charge that it lists to the receiver, with the note, and touches no other. It's accepted just if it lists some charges, they're all open and at the revisions that were sent, the caller has them or is a bookkeeper, and the receiver is still here, doesn't have any of them and has passed none of them on | Which charges the page lists, as above |
| Booking, taking back and sending back change all of that answer's charges and no other. Each needs the answer to stand. A bookkeeper can then always book it or undo that. While it isn't booked, its writer can take it back, and a bookkeeper can send it back with a note, to anyone who is still here and hasn't passed on any of its charges. A dropped answer is kept as taken back, or as sent back by the caller, whichever happened | That the note is saved, and the lists of answers and of earlier answers |
| Each line that an accepted paste sends has a saved charge to itself, which has just that card, date, amount and merchant text, or had when it was pasted. The reply calls it skipped just if that charge was there before, and corrected just if it now says something else. None is skipped with skipping off. A line that's added is saved and remembered as it was sent, and nothing else is added or changed | That a fair paste goes through, that every repeat is skipped, which line and which charge go together, how the text is read, and the page's list of skipped lines |
| Adding one charge saves what was sent, and not as a paste. Adding, correcting or deleting one touches no other, and deleting is refused at a revision that's out of date | That a fair one goes through, that a correction saves what was typed and is refused if it's out of date, and where it sends the charge |
| Outside the rules' own checks and the indexes, one function can look inside a saved charge, and it does so only for a bookkeeper or the person that it's filed under | That no count, index or refusal gives a charge away, and that a colleague is sent nothing of their own charges' earlier answers |

**Checked as it runs, and not proved.** A change is refused if it:

- leaves a charge whose cardholder or asked person isn't on the list of people, or is a colleague's change to someone else's entry there;
- gives someone the name of anyone else on that list, or enables someone while a person who is here has their name;
- forgets a reminder, or records another within the hour;
- passes, moves or reopens a charge to someone who has left. A charge that's added to their card, or corrected to it, can still go to them;
- leaves two named merchants with one name or one beginning, a beginning with no letters, or over 500 merchants. Since no two share a beginning, the order they were made in can't matter.

The proofs are about changes, so a new release also tests the rows that it finds. Each has to be filed under the person who is asked, who isn't one of its passers, and an answer's charges have to agree.

**Only tested:** everything else, including the whole page, invitations and roles, reminders, the list of all charges and the download, and that a colleague is sent no merchant's beginnings and no name but those on their own questions and answers. The tests play several people against the real server, with stale screens, races, lost replies and crashes. src/model.tests compares made-up weeks of work with a plain model after every step, src/answers_cover_ticked.tests sees that the page adds nothing to an answer, even when charges are regrouped, src/choices_are_kept_generated.tests sees that nobody else's change undoes a choice, and src/access.tests plays a scene with and without a secret, to see that an outsider is sent the same.

Tried by hand with 10,500 open charges, the board, someone's questions, a search and the download each took about 20 ms, and one answer to 5,000 of them took under 120 ms. Each charge has its own copy of its earlier answers, and nothing limits how many. With four short ones on those 5,000 charges, a search took about 30 ms and sending an answer back about 170 ms. The store refuses a change of over 64 MB, which that question reached after four more of the longest kind.

Giving last time's words to 10,000 questions at once took the server about 450 ms, and to two questions of 5,000 charges, with the longest words, about 600 ms. The server refuses a request of over 2 MB and saves nothing, which takes some 20,000 questions with short words, or 650 with 1,000 Chinese characters each.

With 10,000 open charges and 500 merchants of 20 beginnings each, the server took about 30 ms for the board and under 20 ms for a preview. With every text and beginning made of 120 accented letters, the slowest kind that was tried, each took just under half a second. With 10,000 questions on one desk, Chromium showed the board in about 130 ms.

## Finding your way

- src/charge.stet is a charge, src/catalog.stet finds its named merchant, src/grouping.stet makes the questions, src/twins.stet finds what a paste repeats, src/rules.stet and src/state.stet say how saved data may change, and src/access.stet says who may see it. Earlier answers reach the page only through src/earlier.stet.
- Claims stand at the top of the function that they're about. src/state.stet and src/shown.stet define the words that several files' claims use.
- src/routes.stet lists the files that the page calls. site/src/app.stet lists the screens, and site/src/panel_numbers.stet keeps a question's panel when it's regrouped.
- Amounts are shown in the currency that share/money.stet names.

The page uses Stet's look, data table, dialogs, menus, toasts, avatars and icons. It leaves out the combobox, since an office's names fit in a plain select. A merchant's beginnings are lines of a text box and not the combobox's chips, since a comma would split one such as "Amazon.com, Inc", and the preview couldn't follow a chip that's still being typed. The few charges inside a question are a plain list and not a data table, since they're a form's checkboxes, with nothing to sort or page. A paste's skipped lines, a preview's texts, the list that "Same as last time for all" confirms and a charge's earlier answers are plain lists too, since they're only read, in one order. Pasting doesn't use the data table's grid, which edits rows that already exist.

## Putting it online
Stet's pages are experimental, and `stet doc KNOWN.pages` lists their known bugs.

For a hosting service, run `stet release --verify --target x86_64-linux-gnu` and then `stet deploy docker`, which adds a Dockerfile and out/backup. Ship everything in out/, and give it these settings. `stet doc DEPLOY BACKUPS` has the rest.
- HOST=0.0.0.0 serves other machines, and PORT is 8080 by default. HOSTS lists the names that people call it by, separated by commas, such as notes.example.com or a router's nas.lan or nas.fritz.box. The server refuses any other, apart from an address or a local name such as localhost.
- STET_BEHIND_PROXY=https says that a proxy in front of it handles TLS. With no proxy, as on a local network, set it to `none`. Passwords and cookies then travel unencrypted.
- DATA is the folder that it saves in, which has to be on a disk that lasts. After the first start, set DATA_THERE=1, so that it won't start empty if that disk is missing. Back it up with `out/backup --from FOLDER --to NEW_FOLDER`, and never with cp.
- ADMIN_EMAIL and ADMIN_PASSWORD add an admin. Use an address that's yours, since its mail can reset the password. If no admin can sign in, a new address adds another. Without them the server starts, but nobody can get in.
- SMTP is the mail relay's HOST:PORT, and SMTP_LOGIN is user:password@HOST if it needs a login. MAIL_FROM is the sender's address, and SITE_URL is where a mail's links lead.
