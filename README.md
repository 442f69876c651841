# A Few Questions

A Few Questions is a web app for a bookkeeper who has card charges that nobody has explained. The bookkeeper types or pastes them in, and the app gathers them into a few questions for each colleague, with the most money first. A colleague explains a whole group at once, leaves some charges out, or passes them to someone else. The bookkeeper then marks each answer as booked, or asks again.

SPEC.md is the brief, NOTES.md has the rules in full, and AGENTS.md tells a programmer where things are.

## Try it

You need Stet, and Node 22.15 or later. Start the app from this folder:

    ADMIN_EMAIL=you@example.com ADMIN_PASSWORD=try-a-few-questions stet run --watch

1. Open http://127.0.0.1:8081, and sign in with that address and password. You're called "Admin", and here you play both the bookkeeper and the cardholder.
2. Press **Add**, and then **Paste several**. Under "Whose card", choose Admin, and paste these lines:

       2026-12-01, UBER *TRIP 8841, 24.60
       2026-12-03, Uber Trip, 10.00
       2026-12-04, Adobe, 59.99

3. Press **Add 3 charges · $94.59**.
4. Press **For me**. You have two questions: Adobe for $59.99, and Uber Trip for $34.60.
5. Under Uber Trip, type "Rides to a client", and press **Explain 2 charges · $34.60**.
6. Press **Answers**, and then **Mark as booked**. Under **Charges**, both rides now say "Booked", and Adobe is still open.

Press Ctrl-C to stop the app. It keeps what you entered in the folder data/.

## Using it in an office

**People.** Set your name under Your account, and invite your colleagues under People. Both are in the menu at the top right. With no mail settings, the invitations are printed in the terminal. An admin keeps the books and gives out roles, and can demote or disable any other admin.

**Following up.** The Board shows what's open and with whom, and sends reminders. Charges lists every charge, and downloads them as CSV. An answer that's taken back or sent back is kept for bookkeepers to see.

**Pasting.** Write a date as 2027-02-15, or with slashes and its year last. With slashes, you say whether the month or the day comes first. If you paste a statement again, the app skips and lists the charges that are already here, even those that were corrected after they were pasted. A charge that's spelled differently the second time is added, and is at most marked "Duplicate?".

**Naming merchants.** Banks put order codes and towns in a merchant's text, so nearly every charge can become its own question. To gather them, name the merchant, under Merchants or from a question on the board, and say how its texts begin. "Amazon" might have "AMZN" and "amazon.com". A beginning catches whatever starts with its letters, so "uber" also catches "UBERTO'S PIZZA" until you name that too.

**Same as last time.** Someone who has explained a merchant as for work is offered those words next time. "Same as last time for all" lists the questions that have such words, and one more press gives each its own answer.

## Limits

- Last time's words can be another shop's, out of date, just sent back, or those that the charge was just left out of. Read them before you confirm.
- A reload, or a visit to another screen, drops "Personal" and unticks.
- Mail that's refused looks sent, and only the server's log says otherwise.
- An invitation's address can't be corrected once it has charges.
- A huge answer may be impossible to send back, since the store refuses a change of over 64 MB. That takes thousands of charges in one question, with long answers and notes.
- The server refuses a request of over 2 MB, such as last time's words for some 20,000 questions, and saves none of it.

## What's proved and what's tested

`stet prove --thorough` runs the proofs, and `stet test --thorough --scripts` runs the tests, some of which need Chromium.

The proofs are about the server, and not the page. They trust Stet's store, and trust its sign-in to say who is calling and in what role. They don't rule out a panic, which saves nothing.

### Proved of every change, including any that's added later

- A new charge is open, is with its cardholder, and has no notes, passers or earlier answers.
- What a charge remembers of being pasted is what it first said, and never changes.
- A charge lists just those who passed it on, and never goes back to any of them. A copy that's typed or pasted in again is a new charge.
- While a charge exists, its notes are never changed or removed, and a new one bears the name of whoever wrote it.
- Only the person who is asked can explain a charge. While an answer stands, its words and its charges can't be changed or deleted.
- While a charge exists, no answer to it is lost or reworded. One that's taken back or sent back is kept after the earlier ones, with its writer and who dropped it.
- An answer's charges get it together, are booked together, and lose it together. No charge joins it later. That a new answer's id isn't in use is checked on every call.
- Only a bookkeeper can add, correct, delete or book a charge, or move someone else's. Only its writer or a bookkeeper can drop an answer, and not while it's booked.
- Only a bookkeeper can add, change or remove a named merchant, and doing so touches no charge, answer or note.
- Every change to a charge gives it a new revision number, which is how an outdated screen is recognized, and leaves it filed under the person who is asked.

### Proved of today's requests

A request that's added later needs claims of its own, even to show that its answers cover only what was shown.

- **Questions.** Someone's questions have each open charge that they're asked about exactly once, as it's saved, and no other. Two charges share a question just if they have the same card and the same named merchant, or have no named merchant and the same letters. Totals are exact to the cent, and the most money comes first. What counts as a letter, the order of ties, and a question's title, cardholder's name, notes and offered words are only tested.
- **The board.** It has every open charge exactly once, under the person who is asked, in questions that are right in those same ways. Each person's total is exact. The figures that the page adds up from those are only tested.
- **Answering.** Each charge that's listed gets the answer that was sent, and no other is touched. An answer is accepted just if it lists some charges, they're open, unchanged since they were shown and in one of the caller's own questions, and it has words if it's for work.
- **"Same as last time for all".** Each question that's listed gets an answer of its own, for work and with the words that were sent, and no other charge is touched. Those words are always from a standing answer for work that the caller gave about that merchant. It's accepted just if it lists one or more different questions, each would be accepted by itself, and each has the words that the server finds to offer. So the same request can't be saved twice. That its answers' ids differ is checked on every call. It's only tested that the server finds the latest words whenever there are some, and that a refusal or a crash saves none of the answers.
- **Passing on.** Each charge that's listed goes to the receiver with the note, and no other is touched. A pass is accepted just if it lists some charges, they're open and unchanged since they were shown, the caller has them or is a bookkeeper, and the receiver is still here, has none of them and has passed none of them on.
- **Booking, taking back and sending back.** Each needs the answer to stand, and changes all of its charges and no other. A bookkeeper can always book it or undo that. While it isn't booked, its writer can take it back, and a bookkeeper can send it back with a note, to anyone who is still here and hasn't passed on any of its charges. It's then kept as taken back or as sent back, whichever happened. That the note is saved, and the lists of answers and earlier answers, are only tested.
- **Pasting.** Each line that an accepted paste sends has a saved charge to itself, which has just that card, date, amount and text, or had when it was pasted. The line is called skipped just if that charge was there before, and corrected just if it now says something else. None is skipped with skipping off. A line that's added is saved and remembered as it was sent, and no other charge is added or changed. It's only tested that a fair paste goes through, that every repeat is skipped, and which line goes with which charge.
- **Adding, correcting and deleting.** Each touches no other charge. Adding saves what was sent, and deleting is refused if the charge has changed since it was shown. It's only tested that a fair request goes through, that a correction saves what was typed and is refused if it's out of date, and where it sends the charge.
- **Named merchants.** A text belongs to the merchant with the longest beginning that its letters start with, and to none if there's no such beginning. Adding, changing or removing a merchant touches no other, and no person. A removal is accepted only if the merchant is just as it was shown. It's only tested that every saved merchant is looked through, where a letter with accents ends, that a fair change is saved as it was typed and an outdated one is refused, and what the preview says.
- **Privacy.** Outside the rules' own checks and the indexes, one function can look inside a saved charge, and only for a bookkeeper or the person who is asked. In a colleague's questions, a note quotes only words that they themselves wrote. It's only tested that the quote is from the right answer and reaches its writer and bookkeepers, that no other reply has someone else's words or an earlier answer, and that no count or refusal gives a charge away.

### Checked on every change, and not proved

The server refuses a change that would do any of these things:

- leave a charge whose cardholder or asked person isn't on the list of people, or let a colleague change someone else's entry there;
- give someone the name of anyone else on that list, or enable someone while a person who is here has their name;
- forget a reminder, or record another within the hour;
- pass, move or reopen a charge to someone who has left, though one that's added or corrected to their card still goes to them;
- leave two named merchants with one name or one beginning, a beginning with no letters, or over 500 merchants.

A new release also checks the rows that it finds. Each charge has to be filed under the person who is asked, who isn't one of its passers, and an answer's charges have to agree.

### Only tested

Everything else is only tested, including the whole page. So no proof says that the page sends just the charges that were shown and left ticked, keeps someone's choices through other people's changes, or reads a pasted statement correctly. Nor does any cover invitations and roles, reminders, the list of all charges, the download, or keeping merchants' beginnings from colleagues.

The tests play several people against the real server, with stale screens, races, lost replies and crashes. They compare made-up weeks of work with a plain model after every step, and play scenes with and without a secret to see that an outsider is sent the same.

## Putting it online

Stet's pages are experimental.

For a hosting service, run `stet release --verify --target x86_64-linux-gnu` and then `stet deploy docker`, which adds a Dockerfile and out/backup. Ship everything in out/, and give it these settings:

- HOST=0.0.0.0 serves other machines, and PORT is 8080 by default. HOSTS lists the names that people call it by, separated by commas, such as notes.example.com or a router's nas.lan or nas.fritz.box. The server refuses any other, apart from an address or a local name such as localhost.
- STET_BEHIND_PROXY=https says that a proxy in front of it handles TLS. With no proxy, as on a local network, set it to `none`. Passwords and cookies then travel unencrypted.
- DATA is the folder that it saves in, which has to be on a disk that lasts. After the first start, set DATA_THERE=1, so that it won't start empty if that disk is missing. Back it up with `out/backup --from FOLDER --to NEW_FOLDER`, and never with cp.
- ADMIN_EMAIL and ADMIN_PASSWORD add an admin. Use an address that's yours, since its mail can reset the password. If no admin can sign in, a new address adds another. Without them the server starts, but nobody can get in.
- SMTP is the mail relay's HOST:PORT, and SMTP_LOGIN is user:password@HOST if it needs a login. MAIL_FROM is the sender's address, and SITE_URL is where a mail's links lead.
