# Reviews

Each review describes the program as it was then. The three bugs below have since been fixed, and so
has the first gap of each review. The owner has left the other gaps as they are.

## January 9, 2027, at d628d02

Two small bugs, both on the assistants' screens. I found no lost data, wrong match, wrong date or leak.

### What I tried
- **The built server:** a visitor, a student asking for someone else's order, a repeated call, five
  changes of one order's finish at once, a kill and a restart, and data saved by an early version.
  With 1,200 open orders and 750 panels, every call that I timed took under 0.1 s.
- **The page, in scenes:** double presses, Undo, lost and late replies, Back and reload, a demoted
  assistant, and forms left open while the order, panel, finish or sizes changed. Also dates in the
  years 1 and 9999, invitations to addresses that are taken, the tables' sorting and search, and a
  phone's width.

### Bugs
Each starts on Monday, March 1, 2027, with the classic catalog and Monday to Friday open.

**1. "Record all" is refused because of the assistant's own work.**
- Input: three bare panels each have an order, so Today lists them under Glue size. With nobody else
  doing anything, press Record on panel 1, and then "Record all 2".
- Right answer: Glue size is recorded on panels 2 and 3. NOTES.md stops a recording if *someone else*
  has changed the panel. Nobody has, and these two panels haven't changed at all.
- What it did: it saved nothing, and said "That wasn't saved, because this has changed since you
  opened it. Please check it and try again." A second press works. It's the same two hours after the
  first Record, and for Record, Undo and then "Record all 3". So everyday work raises the warning that
  should mean that someone else has been at the panels.

**2. The tables' search misses rows that show the very words that were typed.**
- Input: add four panels, open Panels and search for `Panel 3`. Or give a Silverpoint order a panel
  that can't be ready until tomorrow and a "needed by" date of today, open Orders as an assistant, and
  search for `late` or `today`.
- Right answer: the row that reads "Panel 3", or the one that reads "today (late)". Anyone would take
  an empty result to mean that there's no such panel, or that no order is late.
- What it did: it listed no rows, each time. Searching for `3` does find the panel.

### For the owner to decide
The program does all of these as NOTES.md or README.md says, or they don't say. Each could hurt someone.

1. **A student can now change which coat Today's Record button records.** Panel 1 has Glue size and
   one Chalk ground, for White gesso, and Today lists it under Chalk ground. While the assistant
   brushes that on, the student changes to Silverpoint. The heading becomes Bone ash, and the Record
   button stays in exactly the same place. One press, with no stop, records Bone ash, and only the
   heading and a passing notice say so. The next day the order is Ready and can be handed over, with
   the wrong top coat. The same press records Bone ash if the student cancels and a waiting
   Silverpoint order gets the panel. The panel's own screen does stop the assistant. Should Today stop
   once too?
2. **Longer drying days make orders late, and nobody is told.** Changing Chalk ground from 2 days to 4
   moved a Verdaccio order that's needed on March 11 from that day to March 15. A change to the
   calendar names the orders that it makes late, and this doesn't.
3. **Longer drying days also stop a panel from being added with its true history.** After that change,
   a panel with Chalk ground from February 23 and 25 is refused, though it had dried by the rule of the
   time. Discarding and adding again is the only way to mend a wrong coat after its day.
4. **Renaming a coat rewrites the past.** After Chalk ground was renamed Marble dust, a panel that had
   already been collected showed Marble dust, and so did an order that was placed for chalk.
5. **Nothing limits a student's past orders.** A script that placed and canceled orders made 20,000 in
   40 seconds. The assistants' Past list was then 6.4 MB, and those orders can't be removed.
6. **"Record all" has a largest batch.** With 59 coats already on each panel, 100 panels were accepted,
   and 200 got "the request is too large". A real studio is unlikely to meet this.

## January 9, 2027, a second review, at 6a7c3a2

One small bug, on the order form. I found no lost data, wrong match, wrong date or leak. The code is
the same as in the review above, so its bugs and gaps still stand.

### What I tried
- **The page, in scenes:** other time zones and languages, two students sharing a browser, a tab left
  overnight or through a restart, half-filled forms after Back and reload, two assistants editing one
  finish or coat, a panel changing under a confirmation, double taps, bad addresses, over 80 kinds of
  coat, and random presses on six screens.
- **The server, in scenes:** invitations that are withdrawn, disabled, expired or sent again by a lower
  rank, a full or failing disk, and a clock that's set back.
- **The built server:** a second server on the same data waits, and a data file that's cut short or
  overwritten is refused. With about 1,000 waiting orders, 1,000 free panels that fit none of them,
  100 closures and 100 finishes of 60 coats, the slowest call that I timed took 0.7 s.

### Bugs
This and the gaps below start on Monday, March 1, 2027, with the classic catalog and Monday to Friday
open.

**1. The order form comes back with a size that the student never chose.**
- Input: on Order a panel, press 50 × 70 cm, Verdaccio, and then 30 × 40 cm. Open Calendar and go Back,
  or reload. Press "Place order".
- Right answer: an order for Verdaccio, 30 × 40 cm, or else a form that says that it has lost the size
  or asks for it again. The form does keep the size if only one was pressed, so a student has no reason
  to check it. And an order's size can't be changed: they have to cancel, and lose their place in line.
- What it did: it came back with Verdaccio still chosen and 18 × 24 cm selected, gave no notice, and
  placed an order for 18 × 24 cm. The form's heading did show that size. It's the same if both sizes
  are pressed before the finish. It also happens after just one size, if an assistant has added
  10 × 15 cm meanwhile, and the form then has that.

### For the owner to decide
The program does all of these as NOTES.md or README.md says. Each could hurt someone.

1. **A finished panel can be locked in past its "needed by" date, with no warning.** A Ready order is
   needed on March 5, and the studio is then closed from March 1 to 21. The order can't be collected
   until March 22, but it isn't late, and the assistant who adds the closure is told of no order. If
   the closure comes first, the order form doesn't warn either. Should a Ready order be late when the
   studio is closed until after it's needed?
2. **A slip in a coat's drying days can't be mended the next day.** Glue size was saved with 111 days
   in place of 1, and recorded on a White gesso order's panel. The catalog was corrected the next day,
   and a bare panel was added, but the order stayed on its panel, for June 25. The assistant's only
   way out is to discard a good panel.
3. **Midnight counts as a whole day.** Glue size, which takes a day, was recorded at 23:50, and Chalk
   ground was accepted on it at 00:05. And a wrong coat from 23:50 could no longer be taken back at
   00:05.
4. **An order stays on a panel that it only got through a mistaken record.** Panel 1 has Glue size, and
   panel 2 has Glue size and Chalk ground, all dry. Two Chalk grounds from February are recorded on
   panel 1 by mistake, so a White gesso order gets it. Both are taken back that day. The order stays on
   panel 1, for March 5, while panel 2 is free and is quoted for March 3.
5. **Nothing on Today shows that an order's student has been disabled.** Their order kept the only
   panel and was listed for its next coat as usual, while another student's order waited.
