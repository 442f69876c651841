# A Few Questions

A bookkeeper's query board. The bookkeeper types or pastes in the card charges that nobody has explained, and the app gathers them into a few questions for each colleague, largest first. A colleague explains a whole group at once, leaves some charges out, or passes them on. The bookkeeper sees what's open and with whom, sends reminders, marks each answer as booked or asks again, and can download everything as CSV.

## Starting it

    ADMIN_EMAIL=you@example.com ADMIN_PASSWORD=… stet run --watch

Open http://127.0.0.1:8081 and sign in. Set your name under Your account, and invite your colleagues under People. Both are in the menu at the top right. With no mail settings, the invitations are printed in the terminal. That command and `stet test` need Node 22.15 or later.

An admin keeps the books and gives out roles, and can demote or disable any other admin. NOTES.md has the rules, and the questions that the brief left open.

## What's proved and what's tested

`stet prove` shows these, taking Stet's own store on trust:

| Proved | What that leaves to tests |
|-|-|
| Grouping puts each charge that it's given in exactly one question, with totals that are exact to the cent, and the most money first | Fetching the open charges, which names count as one merchant, and what the page is sent |
| Answering touches only the charges that it lists, and is refused if any has changed since the revision that was sent. Every change makes a new revision | That the page lists just the ticked charges, and that they all get the answer |
| No change gives a charge back to someone who passed it on | That a fair pass goes through |
| Only the person who is asked can explain a charge. While an answer stands, its words and its charges can't be changed or deleted | |
| Only a bookkeeper can add, correct, delete or book a charge, or move someone else's. Only its writer or a bookkeeper can drop an answer, and not while it's booked | That each of those works for the right person |
| Outside the rules' own checks, one function can look inside a saved charge, and it does so only for a bookkeeper or the person that it's filed under | That no count, index or refusal gives a charge away |

That a charge is filed under the person who is asked, and that they're on the list of people, is checked on every change.

Everything else is only tested, including the whole page, pasting, reminders and the download. The tests play several people against the real server, with stale screens, races, lost replies and crashes, and compare random sequences of work with a plain model. Tried by hand with 10,500 charges, no request that was timed took over 60 ms.

## Finding your way

- src/charge.stet is a charge, src/grouping.stet makes the questions, src/rules.stet and src/state.stet say how saved data may change, and src/access.stet says who may see it.
- src/routes.stet lists the files that the page calls. site/src/app.stet lists the screens.
- Amounts are shown in the currency that share/money.stet names.

The page uses Stet's look, data table, dialogs, menus, toasts, avatars and icons. It leaves out the combobox, since an office's names fit in a plain select. The few charges inside a question are a plain list and not a data table, since they're a form's checkboxes, with nothing to sort or page. Pasting doesn't use the data table's grid, which edits rows that already exist.

## Putting it online
Stet's pages are experimental, and `stet doc KNOWN.pages` lists their known bugs.

For a hosting service, run `stet release --verify --target x86_64-linux-gnu` and then `stet deploy docker`, which adds a Dockerfile and out/backup. Ship everything in out/, and give it these settings. `stet doc DEPLOY BACKUPS` has the rest.
- HOST=0.0.0.0 serves other machines, and PORT is 8080 by default. HOSTS lists the names that people call it by, separated by commas, such as notes.example.com or a router's nas.lan or nas.fritz.box. The server refuses any other, apart from an address or a local name such as localhost.
- STET_BEHIND_PROXY=https says that a proxy in front of it handles TLS. With no proxy, as on a local network, set it to `none`. Passwords and cookies then travel unencrypted.
- DATA is the folder that it saves in, which has to be on a disk that lasts. After the first start, set DATA_THERE=1, so that it won't start empty if that disk is missing. Back it up with `out/backup --from FOLDER --to NEW_FOLDER`, and never with cp.
- ADMIN_EMAIL and ADMIN_PASSWORD add an admin. Use an address that's yours, since its mail can reset the password. If no admin can sign in, a new address adds another. Without them the server starts, but nobody can get in.
- SMTP is the mail relay's HOST:PORT, and SMTP_LOGIN is user:password@HOST if it needs a login. MAIL_FROM is the sender's address, and SITE_URL is where a mail's links lead.
