# Bottega

Bottega is a web app for an atelier that prepares wooden painting panels. A panel's *finish* is a
sequence of coats, such as glue, chalk ground and a tint, and each coat has to dry before the next goes
on. Many finishes begin the same way, so a panel that's partway prepared can still become any of
several.

A student orders a panel by size and finish, and gets the free one that can be ready soonest. They can
change the finish while the order is open. The studio assistant records every coat, and sees each day
which panels can take their next, and which are urgent. Dates follow the studio's calendar of open
days, and a plan shows the next two weeks. NOTES.md has the rules.

## From an empty studio to a first coat

Start the app from this folder. It saves what you do in data/.

    ADMIN_EMAIL=you@example.com ADMIN_PASSWORD=a-long-password stet run --watch

1. Open http://127.0.0.1:8081, and sign in with that email address and password. You're the studio's
   admin, so you can do all that an assistant or a student can.
2. Open **Catalog**, and press **Start with the classic recipes**. The studio now offers six finishes
   in three sizes.
3. Open **Panels**, press **Add panels**, and then press **Add**. That adds panel 1, which is bare wood
   and measures 18 × 24 cm.
4. Open **Finishes**, press **Order** under White gesso, and then press **Place order**. The order gets
   panel 1, and its screen shows the day that's planned for each of its three coats.
5. Open **Today**, which lists panel 1 under Glue size, and press **Record**. The app says "Recorded
   Glue size on panel 1.", and the panel moves to the drying rack, marked "Dry tomorrow".

Tomorrow, Today will list the panel under Chalk ground. Once its last coat has dried, Today will offer
to hand it over.

To bring in students and assistants, invite them from **People**. The invitation goes by mail, which
`stet run` prints. Admins give roles, and can demote or disable each other. The server also starts with
no settings, but then nobody can sign in.

## Known limits

### Drying days
- Giving a coat longer drying days can make orders late, and nobody is told. It can also refuse a new
  panel's true history, since those coats are judged by the drying days that the catalog has now.
- Drying counts days and not hours, so a one-day coat from 23:50 is dry at 00:05. It can no longer be
  taken back by then, either.

### Mistakes
- A wrong coat can only be taken back on the day that it was recorded. After that, its panel has to be
  discarded and added again. The same goes for a coat that was saved with the wrong drying days, since
  correcting the catalog doesn't change it.
- An order stays on a panel that it got through a mistaken record, even once the mistake has been taken
  back and a free panel would be sooner.
- Renaming a kind of coat renames it on every panel and order, including past ones.
- The app can't know what was brushed on. If a panel moves to another coat's list, a Today that's
  already open stops the next press, but one that's opened or reloaded afterward doesn't. Record then
  saves the coat that the panel is listed under.

### Students
- A disabled student's orders keep their panels and their places until an assistant cancels them, and
  Today doesn't mark them.
- Within their 100 open orders, one student can reserve every free panel.
- A student can tell that someone has taken a panel, since the quoted dates change.

### Large studios
- "Record all" has a largest batch, since it sends every coat of every panel. With 59 coats on each,
  100 panels are accepted, and 200 are refused as too large a request.
- Past orders and panels are never removed, and their lists are sent whole, at about 300 bytes an
  order. Nothing limits how many orders a student can place and cancel.

## What's proved, and what's only tested

The server's main rules are proved, which means that they hold for every input. An order gets the
soonest free panel that fits it, in its turn. No coat is recorded over a wet one, a panel serves one
order at a time, and canceling frees it with its coats intact. Ready dates, lateness and which panels
can take a coat today are proved too, and so is that only its student and the assistants can read an
order's note.

The page is only tested, including when a press on Today is stopped. So are signing in, roles and the
wording of refusals. The rest of this section gives the details.

`stet prove` checks the proofs, and `stet test` runs the tests. The tests need Node 22.15 or later, and
Chromium.

A panel *fits* an order if it's that size, and its coats are exactly the beginning of the ordered
finish. A *wrong coat* is one that the panel's order doesn't call for. It *displaces* that order, which
then needs another panel.

### Proved of every change to the data
No change can break these rules, even through a feature that's added later. Each is also checked
before a change is saved.
- An order's panel always fits it.
- An order gets the free panel with the earliest ready date, going by the open days. Ties go to the
  fewest coats left, and then to the lowest number.
- No order waits while a free panel fits it, and older orders choose first.
- An open order keeps its panel unless that's discarded or given a wrong coat, with one exception.
  When a coat that displaced the order is taken back, it chooses again, in its turn by age. It moves
  just if a free panel can be ready on an earlier day than its own.
- A panel serves one order at a time, and an order has one panel at a time.
- A coat is saved with the drying days that its kind had then, who recorded it and when, and any
  order that it displaced. That includes the coats that a panel is added with.
- No coat is dated before the last one's drying days are over, or after today.
- A recorded coat never changes, except that the latest can be taken back on the day it was recorded.
- A canceled order's panel stays in the studio with its coats intact, and no longer serves that order.
- A panel is only handed over with all of its coats, and dry.
- What was ordered never changes, apart from its finish. Nor does a closed order, or a panel that has
  left the studio.
- Only an order's student or an assistant changes its finish, only while it's open, and only to the
  name and recipe of a finish in the catalog.
- A change of finish alters no coat, and takes no panel from any order, including the changed one.
  The order keeps its place in line, which goes by its id.
- Changing the calendar changes no order, panel or coat.
- A student can't change the catalog or the calendar, add a panel, record a coat or hand a panel
  over, and can't place or cancel an order for someone else.
- A student can't take themselves past 100 open orders.

### Proved of particular answers and actions
- **Ready dates.** Each coat to come is planned for the first open day, from today on, when the one
  beneath is dry, and the ready date is the first such day when the last is dry. So none is on a
  closed day, and no other way of working on open days is quicker. That date holds if each coat goes
  on as planned, while the calendar, the catalog and the order's finish and panel stay the same. In a
  studio that never closes, it slips a day for each day that a coat is late.
- **Quotes.** Each offered size and finish is quoted just if a free panel fits, with the soonest date.
- **Ready and late.** An order has its panel's ready date, and is "ready" just when that panel has all
  of its coats and is dry. It's then "late" just when its "needed by" date hasn't passed, and the
  studio is closed on every day from today through that date. Any other open order is late just when
  its ready date is after its "needed by" date. A waiting order goes by the date that a bare panel
  would have. So an order whose panel can't be collected by a date that hasn't passed is always late.
- **Last days.** A coat that's due today has a last day just if its order has a "needed by" date and
  isn't late. It's the latest open day on which that coat can go on and still keep the order in time.
- **The calendar.** A closure with a valid name is refused just for the reasons in NOTES.md. From
  today on, it closes exactly its own days. The weekdays are saved as they were chosen. Both changes
  report exactly the orders that they've made late.
- **Today's bench** lists an ordered panel just if it's dry and lacks a coat, under the coat that
  comes next. It lists a free panel just if it's dry and a coat would take it further toward a
  finish, with exactly those coats. The drying rack has exactly the studio's wet panels.
- **Good requests are accepted.** Adding panels, recording a coat from a panel's own screen, canceling
  an order and handing one over are refused just for the reasons in NOTES.md, or if they name
  something that's missing or has changed. That a good coat is accepted from Today's buttons, even
  for a single panel, is only tested.
- **New panels** have the size, the first day and exactly the coats that were given, so those are the
  coats that orders are matched by.
- **Recording a coat** saves the kind and day that were asked for, on each panel of a batch too.
  **Taking one back** removes just the last coat of each panel, and leaves every order on the panel
  that it had or a sooner one. Both are refused if a panel's coats aren't those that the page sent.
- **A new order** belongs to whoever placed it, and has the chosen size and the finish's recipe. That
  it keeps its finish's name, its "needed by" date and its note as they were given is only tested. A
  hand-over or a cancellation closes it.
- **A change of finish** is accepted just if all of these hold: the order is open, its student or an
  assistant asks, neither finish differs from what the page sent, and any panel that the order has
  fits the new one. The order then has that name and recipe. Nothing else in it changes, except that
  a waiting one may get a panel, and no other order changes at all.
- **Privacy.** What a student gets from looking up an order, listing orders or asking for quotes
  doesn't depend on anyone else's note, even in a refusal. A look-up or a quote doesn't depend on
  anyone else's order either, apart from its having taken a panel, and the list has only their own.
  The only code that can read a saved note gives it just to its student or an assistant.

### Where the proofs stop
- Nothing about the page is proved, so a screen could still show or send the wrong thing, or stop a
  good request. That each screen is sent the right orders, with their planned coats, is only tested.
- Signing in, roles and the wording of refusals are only tested. So is that discarding a panel or
  removing a closure takes effect, though neither can break the rules above.
- They trust Stet's store, and say nothing of a call that panics, which saves nothing.
- They take today's date from `dates.today`, and "older" from the order of the store's ids. Both
  are only tested.
- They don't show that matching, or the search for an open day, ever finishes.
- They know a coat by its kind's id, so renaming a kind changes what its panels and orders show. And
  "dry" goes by calendar days, from the day that the assistant gave.
- A release tests the rows that it starts with for three rules: the panel fits, one order to a
  panel, and no needless wait. The other rules are about changes, so they don't cover older rows.
- The privacy proofs cover just look-ups, lists and quotes, and not how long those take. That no other
  reply gives anything away, and that students can't open the assistants' screens, is only tested.

### Only tested
- Random weeks of work are compared with a plain model. They add and discard panels, place, cancel
  and hand over orders, change their finishes, record coats late, wrongly and in batches, take them
  back, and change drying days, recipes, weekdays and closures. New panels come with any coats, and
  some days are full of wrong ones. That's what tests when a batch or a take-back is accepted, which
  moves a take-back reports, the day that each coat dries, what the plan lists under each day, and
  the rest of the bench: when the studio next opens, its ready and waiting lists, its grouping and
  order of urgency, the finishes that it names, and that nothing is listed twice.
- Scenes test what each screen shows, which coat a refusal of new panels names, when an order is
  accepted, the order form's warning that it would be late, the catalog, the calendar, accounts and
  roles, people acting at once, screens that are out of date, a lost reply and a power failure.
- Open forms are tried against each change that someone else can make to the sizes or to a panel's
  coats, and the catalog against names that only look different. The Change finish dialog is tried
  against someone else's change to the order or to the chosen finish, at each of its steps.
- The order form's size is tried against each way of coming back to the form, and the tables' search
  against all that each row shows.
- Random shifts at Today mix its presses with changes that are made elsewhere. That's what tests that
  a panel that has moved stops a press, and that the assistant's own presses don't.
- Two tests look for any reply, to any call, that tells a student who else ordered, or what they
  wrote.
- The example at the top of this page is played as it's written.

## Finding your way

| Where | What |
|-|-|
| src/recipes, stock and ledger.stet | The saved catalog, panels and orders |
| src/schedule.stet | The saved calendar of open days, and how work fits into them |
| src/open_days.stet | The calls that read and change that calendar |
| src/dates.stet | Today's date in Florence |
| src/state, guards and rules.stet | The tables, and the rules that every change has to pass |
| src/new_coats.stet | The check of a coat's day, for recording one and for adding a panel that has it |
| src/matching and reservations.stet | Choosing a panel, and tying it to an order |
| src/terms and turns.stet | What the claims mean by "fits", "open", "soonest" and "in turn" |
| src/proofs/ | The lemmas that show that the queue is fair |
| src/access and privacy.stet | Who may see an order, and the proof that others learn nothing of it |
| src/helpers/ | What the tests share: people, sample data, and ways to work in a studio |
| src/model/ | The plain model of the studio, and the random weeks that compare the server with it |
| src/today, today_shifts, order_form, change_finish and search.tests | Tests that are about a screen or a feature, and not one file |
| The rest of src/ | What the page calls, with each file's tests beside it |
| site/src/ | The screens, starting from app.stet |
| site/src/today_changes.stet | What has changed on Today, and whether that was the assistant's own work |
| site/src/today_watch.stet | Which of those changes stop a press |
| site/src/today_presses.stet | What a press on Today does, from the stop to the save and its Undo |
| share/ | What both the server and the page use |

The page uses Stet's data tables, sortable list, tree view, dialogs, toasts, tabs and icons. It
leaves out the combobox and menus, since a studio has few enough coats, sizes and finishes to show
them all, and tooltips, which an assistant with a tablet couldn't see. The plan and the closures are
plain lists, since they have one order and no columns.

## Putting it online
Stet's pages are experimental.

For a hosting service, run `stet release --verify --target x86_64-linux-gnu` and then `stet deploy docker`, which adds a Dockerfile and out/backup. Ship everything in out/, and give it these settings. `stet doc DEPLOY BACKUPS` has the rest.
- HOST=0.0.0.0 serves other machines, and PORT is 8080 by default. HOSTS lists the names that people call it by, separated by commas, such as notes.example.com or a router's nas.lan or nas.fritz.box. The server refuses any other, apart from an address or a local name such as localhost.
- STET_BEHIND_PROXY=https says that a proxy in front of it handles TLS. With no proxy, as on a local network, set it to `none`. Passwords and cookies then travel unencrypted.
- DATA is the folder that it saves in, which has to be on a disk that lasts. After the first start, set DATA_THERE=1, so that it won't start empty if that disk is missing. Back it up with `out/backup --from FOLDER --to NEW_FOLDER`, and never with cp.
- ADMIN_EMAIL and ADMIN_PASSWORD add an admin. Use an address that's yours, since its mail can reset the password. If no admin can sign in, a new address adds another.
- SMTP is the mail relay's HOST:PORT, and SMTP_LOGIN is user:password@HOST if it needs a login. MAIL_FROM is the sender's address, and SITE_URL is where a mail's links lead.
