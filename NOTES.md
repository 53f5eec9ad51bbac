# Notes

## Rules that must always hold

### Who may see and do what
- A **visitor** sees only the sign-in form. Only people whom the studio invites may have an account.
- A **student** sees the sizes, the finishes, how soon each could be ready, and the calendar. They
  place orders for themselves, and see, change and cancel only their own. They never learn who else
  has ordered, or what anyone else wrote on an order.
- An **assistant** can do all that, and sees every panel and order, and the plan. Only assistants add
  panels, record coats, hand panels over, discard them, change or cancel someone else's order, and
  change the sizes, coats, finishes and calendar. They invite and disable students.
- An **admin** is an assistant who also gives out roles.

### Panels and orders
1. An order is only matched to a panel of its size whose coats so far are exactly the beginning of
   the ordered finish, counting every coat that the panel was added with. That stays true for as
   long as it has the panel.
2. An order gets the free panel with the earliest ready date. It keeps that panel unless it's
   discarded, is given a wrong coat, or is left for one with a strictly earlier ready date when the
   coat that displaced this order is taken back.
3. No order waits while a free panel fits it, and the oldest waiting order chooses first. When a coat
   that displaced an open order is taken back, that order takes its turn by age among the waiting
   ones. It moves to the best free panel if that can be ready on an earlier day than its own, and
   never takes one from another order. The panel that it leaves is freed with its coats intact.
4. A panel serves one order at a time, and an order has one panel at a time.
5. No coat is recorded before the last has dried, or for a day that hasn't come. A coat is saved with
   its kind's drying days, who recorded it and when, and any order that it displaced.
6. Canceling an order frees its panel with its coats intact.
7. A recorded coat is never changed. Only the latest can be taken back, on the day it was recorded.
8. A panel is only handed over when it has every coat of its order and the last has dried.
9. What was ordered, and for whom, never changes, apart from a change of finish. A collected or
   canceled order stays that way, and so does a panel that has left the studio.
10. Today's bench lists exactly the panels that can take their next coat. That's each dry ordered
    panel that lacks a coat, and each dry free panel that a coat would take further toward a finish
    in the catalog. Every wet panel in the studio is on the drying rack instead.
11. A student can't place an order while they have 100 open. Assistants have no limit.

### Open days
12. A day is open if its weekday is, and no closure covers it. At least one weekday is open, and at
    most 100 closures are current or to come.
13. Each coat to come is planned for the first open day, from today on, when the one beneath is dry.
    The ready date is the first open day, from today on, when the last coat is dry. Drying goes on
    through closed days.
14. So no planned coat or ready date falls on a closed day, and a ready date is the earliest that work
    on open days can meet. It holds if each coat goes on as planned, while the calendar and the
    catalog stay the same.
15. Changing the calendar changes no order's panel and no recorded coat.
16. An order that has a panel, a coat to come and a "needed by" date, and isn't late, has a last day.
    A next coat on that day keeps the order in time, and one on any later open day doesn't.
17. A closed day refuses no coat, order or hand-over.

### Changing an order's finish
18. Only an order's own student or an assistant can change its finish, and only while it's open.
19. The order takes the name and recipe that a finish in the catalog has then. Its student, size,
    note, "needed by" date and day placed stay the same.
20. A change of finish alters no recorded coat, takes no panel from another order, and never costs the
    order its place in line.
21. The order keeps its panel, even if a free one would be sooner. So a finish that doesn't begin with
    that panel's coats is refused. A waiting order is matched at once, for its new finish.

### What the screens promise
22. Today never records a coat that changed under the assistant without stopping them first, and never
    stops them for their own presses there.
23. An order is for the size that its student last had selected, or is refused.
24. An order whose panel can't be collected by a "needed by" date that hasn't passed is late.

## Other rules that a user would notice
- A size has no direction, so 30 × 40 cm and 40 × 30 cm are the same.
- Drying days belong to the kind of coat, and are calendar days in Florence. A coat with two that
  goes on at any time on Monday is dry on Wednesday.
- Of panels that would be ready on the same day, an order gets the one with the fewest coats left,
  and then the one with the lowest number.
- An order that no free panel fits waits, and gets the first one that does.
- Within their 100 open orders, one student may reserve every free panel.
- A disabled student's orders keep their places, until an assistant cancels them.
- A panel is Ready when its last coat has dried. On a closed day, its ready date is the next open one,
  and its student is told that it can be collected then.
- A Ready order is late just if its "needed by" date is today or later, and the studio is closed on
  every day from today through that date. It's still Ready, and can be handed over.
- A ready date moves if the studio falls behind, and at once if the calendar changes.
- A coat with no drying days can take the next on the same day.
- A "needed by" date can't be in the past, and only warns. An order that isn't Ready is late if its
  ready date is after it. A waiting order goes by the ready date that a bare panel would have.
- The order form warns if the order would be late as soon as it was placed, and still accepts it.
- A Waiting, In progress or Ready order can have its finish changed any number of times, even to the
  one that it has, which gives it that finish's current recipe. Neither a size that's no longer
  offered nor the limit of 100 open orders stands in the way.
- A change of finish is stopped once if someone else has changed the order's finish, or the chosen
  finish's name or recipe, since they were shown. The server goes by name and recipe, so it doesn't
  stop one for a finish that was changed and then changed back. A refusal says why, and alters nothing.
- The Change finish dialog lists every finish, and grays out those that the order's panel can't take.
- If an order's finish is changed after a coat displaced it, and that coat is taken back, it chooses
  again for its new finish.
- Panels are added with the coats that they already have, up to 60 of any kinds, and only then are
  waiting orders matched. Each panel of a batch gets the same ones, as ordinary coats that were
  recorded today. If one is dated after today, before the previous one had dried or before "In the
  studio since", no panel is added. A blank "In the studio since" is the first coat's day, or today
  for bare panels.
- A coat can be recorded late, for any day since the last one dried and the panel came in.
- A free panel can take any coat. If an ordered panel is given a coat that its order doesn't call
  for, the assistant has to confirm it, and the order is matched afresh. So is the order of a panel
  that's discarded.
- An order doesn't move just because a panel that's further along comes free.
- The assistant who takes back a coat is told if the order that it displaced has moved, and to which
  panel. That includes an order that was waiting.
- A take-back is one change, so the panel that an order leaves is offered to every order that's
  choosing in it, oldest first, even one whose turn came before the move.
- A wrong coat that was recorded before the app saved whom it displaced gives no second choice.
- After the day that a wrong coat was recorded, its panel can only be discarded and added again.
- Changing a coat's drying days affects only the coats that are recorded afterward. Changing or
  removing a finish or a size doesn't affect the orders that have been placed.
- Recording a coat, taking one back or discarding a panel is stopped once if someone else has changed
  the panel's coats, or which order it serves, since it was shown.
- If anything done elsewhere moves a panel to another coat's list while Today is open, the next press
  that would record on it saves nothing, and names the panel and the coat that it now needs. That goes
  for "Record all" too, and even if the panel has moved back, or went by way of the drying rack or the
  free panels. "Elsewhere" includes the assistant's other tabs.
- On Today, a free panel that gets an order is stopped once only if it had a button for another coat.
  One that loses its order isn't stopped for that, since its buttons name their coats.
- Someone else's change to a coat's list stops "Record all" once, however long ago it was. So does a
  panel that dries onto a list of two or more overnight, unless its coat was recorded on this Today.
  A change to one panel no longer counts once the assistant has pressed that panel's Record there.
- A double click or tap counts as one press, so it doesn't get past a stop.
- If an order's finish changes as a coat is being recorded, the coat is judged by the new finish.
- A form keeps its selected size when the catalog's sizes change. An order form that comes back with
  its finish, as after a reload or Back, has that size too. If it's no longer offered, the order is
  refused. A link to the form, such as Order on Finishes, opens a fresh one with the first size.
- Two coats can't share a name, and nor can two finishes. Capitals, extra spaces and invisible
  characters don't make a name different.
- A kind of coat can be changed but not removed, since panels carry it. If it's renamed, every panel
  and order that has it shows the new name.
- A finish's "days from bare wood" are just its drying days, whatever the calendar says.
- A studio starts with all seven weekdays open, and no closures.
- A closure has a name of up to 60 characters, which students can read, and includes its first and
  last days. The last can't be before the first, before today, or more than 730 days ahead. Closures
  may overlap or share a name. They're listed by their first days, and one that has ended is dropped.
- The assistant who changes the calendar is told which orders weren't late before the change and are
  now, including waiting ones.
- Saving the weekdays is stopped once if someone else has changed them since they were shown.
- On a closed day, Today says so and when the studio next opens, above its usual lists.
- Under each coat, Today lists late orders, then those with a last day, earliest first, and then the
  rest. Ties go to the older order. A last day stands out if it's today.
- A search in Panels or Orders finds each row that shows all of the words typed, even inside longer
  ones. A size can be typed with x for ×, with or without spaces. A column's heading isn't searched,
  apart from Panel.
- The plan covers today and the next 13 days. An open day has the coats planned on ordered panels, by
  kind, and the orders with that ready date, so one that's already Ready is under the first open day.
  A panel that's due two coats in a day is listed and counted for both. A closed day names each
  closure that covers it. Free panels and waiting orders are left out.
