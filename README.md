# Bottega

A web app for an atelier that prepares wooden painting panels. Students order a panel by size and
finish, and get the free one that can be ready soonest. The studio assistant records every coat, and
sees each day which panels can take their next. NOTES.md has the rules and the open questions.

## Starting it

    ADMIN_EMAIL=you@example.com ADMIN_PASSWORD=a-long-password stet run --watch

Open http://127.0.0.1:8081 and sign in. The first screen lists the steps for setting up a studio,
and the catalog offers six classic finishes to start from. People join by an invitation that's
mailed from the People screen, and `stet run` prints the mail. Admins give roles, and can demote or
disable each other. The server also starts with no settings, but then nobody can sign in.

`stet test` runs the tests and `stet prove` the proofs. The tests need Node 22.15 or later, and
Chromium.

## What's proved

No mutation can break these rules, and each is also checked before a change is saved:
- An order's panel is of its size, and its coats are exactly the beginning of the ordered finish.
- A panel serves one order at a time, and an order has one panel at a time.
- No coat is dated before the last one's recorded drying days are over, or after today.
- A recorded coat never changes, except that the latest can be taken back on the day it was recorded.
- A canceled order's panel stays in the studio with its coats intact, and no longer serves that order.
- A panel is only handed over with all of its coats, and dry.
- What was ordered never changes, nor does a closed order or a panel that has left the studio.
- A student can't change the catalog, add a panel, record a coat or hand a panel over, and can't
  place or cancel an order for someone else.

These are proved of single functions. That the exports use them is only tested.
- The search for a panel finds a free one that fits whenever there is one, and none that fits has
  fewer days left. Counting those days is only tested.
- Looking up an order, a list of orders or an order's note gives a student only their own. No other
  code can read a saved note.

## What's only checked or tested

- That an order really gets the soonest panel, and that none waits while a free panel fits it, is
  checked on every change, by code that's separate from the search.
- Matches, ready dates and the ordered panels that are due a coat are compared with a plain model,
  over random weeks of work. That also tests that the oldest waiting order goes first.
- Scenes test what each screen shows, which day it is in Florence, that a coat is saved with its
  kind's drying days, people acting at once, screens that are out of date, a lost reply and a power
  failure.
- Two tests look for any reply that tells a student who else ordered, or what they wrote. A student
  can tell that someone has taken a panel, since the quoted dates change.

Nothing about the page is proved.

## Finding your way

| Where | What |
|-|-|
| src/recipes, stock and ledger.stet | The saved catalog, panels and orders |
| src/state, guards and rules.stet | The tables, and the rules that every change has to pass |
| src/matching and reservations.stet | Choosing a panel, and tying it to an order |
| src/access.stet | Who may see an order |
| The rest of src/ | What the page calls, with each file's tests beside it |
| site/src/ | The screens, starting from app.stet |
| share/ | What both the server and the page use |

The page uses Stet's data tables, sortable list, tree view, dialogs, toasts, tabs and icons. It
leaves out the combobox and menus, since a studio has few enough coats and sizes to show them all,
and tooltips, which an assistant with a tablet couldn't see.

## Putting it online
Stet's pages are experimental.

For a hosting service, run `stet release --verify --target x86_64-linux-gnu` and then `stet deploy docker`, which adds a Dockerfile and out/backup. Ship everything in out/, and give it these settings. `stet doc DEPLOY BACKUPS` has the rest.
- HOST=0.0.0.0 serves other machines, and PORT is 8080 by default. HOSTS lists the names that people call it by, separated by commas, such as notes.example.com or a router's nas.lan or nas.fritz.box. The server refuses any other, apart from an address or a local name such as localhost.
- STET_BEHIND_PROXY=https says that a proxy in front of it handles TLS. With no proxy, as on a local network, set it to `none`. Passwords and cookies then travel unencrypted.
- DATA is the folder that it saves in, which has to be on a disk that lasts. After the first start, set DATA_THERE=1, so that it won't start empty if that disk is missing. Back it up with `out/backup --from FOLDER --to NEW_FOLDER`, and never with cp.
- ADMIN_EMAIL and ADMIN_PASSWORD add an admin. Use an address that's yours, since its mail can reset the password. If no admin can sign in, a new address adds another.
- SMTP is the mail relay's HOST:PORT, and SMTP_LOGIN is user:password@HOST if it needs a login. MAIL_FROM is the sender's address, and SITE_URL is where a mail's links lead.
