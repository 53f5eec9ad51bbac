# Notes

## Rules that must always hold

### Who may see and do what
- A **visitor** sees only the sign-in form. Only people whom the studio invites may have an account.
- A **student** sees the sizes, the finishes, how soon each could be ready, and the calendar. They
  place orders for themselves, and see, change and cancel only their own. They never learn who else
  has ordered, or what anyone else wrote on an order.
- An **assistant** can do all that, and sees every panel and order, and the plan. Only assistants add
  panels, record coats, hand panels over, discard them, change or cancel someone else's order, and
  change the sizes, coats, finishes and calendar. They invite and disable students.
- An **admin** is an assistant who also gives out roles.

### Matching
1. An order is only matched to a panel of its size whose coats so far are exactly the beginning of
   the ordered finish, counting every coat that the panel was added with. That stays true for as
   long as it has the panel.
2. An order gets the free panel with the earliest ready date. It keeps that panel unless it's
   discarded or given a wrong coat, or the order chooses again by rule 4.
3. No order waits while a free panel fits it, and the oldest waiting order chooses first.
4. When a coat that displaced an open order is taken back, that order chooses again, for the finish
   that it has then, in its turn by age among the waiting ones. It moves to the best free panel if
   that can be ready on an earlier day than its own, and never takes one from another order. The
   panel that it leaves is freed with its coats intact, and is offered to every order that's choosing
   in that take-back, oldest first, even one whose turn came before the move.
5. A panel serves one order at a time, and an order has one panel at a time.

### Coats
6. No coat is recorded before the last has dried, or for a day that hasn't come. A coat is saved with
   its kind's drying days, who recorded it and when, and any order that it displaced.
7. A recorded coat is never changed. Only the latest can be taken back, on the day it was recorded.

### Orders
8. An order is for the size that its student last had selected, or is refused.
9. A student can't place an order while they have 100 open. Assistants have no limit.
10. What was ordered, and for whom, never changes, apart from its finish. A collected or canceled
    order stays that way, and so does a panel that has left the studio.
11. An order's finish can be changed any number of times while it's open, and only then, by its
    student or an assistant. It takes the name and recipe that a finish in the catalog has at that
    moment, even the same finish, and even if its size is no longer offered or its student has 100
    open orders. It keeps everything else, including its place in line and its panel, even if a free
    one would be sooner. So a finish that doesn't begin with that panel's coats is refused, and a
    waiting order is matched at once for its new finish. No recorded coat changes, and no other order
    loses its panel. A refusal says why, and alters nothing.
12. Canceling an order frees its panel with its coats intact.
13. A panel is only handed over when it has every coat of its order and the last has dried.

### Dates
14. A day is open if its weekday is, and no closure covers it. At least one weekday is open, and at
    most 100 closures are current or to come. A closed day refuses no coat, order or hand-over.
15. Each coat to come is planned for the first open day, from today on, when the one beneath is dry.
    The ready date is the first open day, from today on, when the last coat is dry. Drying goes on
    through closed days. So no planned coat or ready date falls on a closed day, and a ready date is
    the earliest that work on open days can meet. It holds if each coat goes on as planned, while the
    calendar and the catalog stay the same, and otherwise moves at once.
16. Changing the calendar changes no order's panel and no recorded coat.
17. An open order is late just if its ready date is after its "needed by" date, except that a Ready
    order stops being late once that date has passed. A waiting order goes by the ready date that a
    bare panel would have. So an order whose panel can't be collected by a date that hasn't passed is
    always late, even if it's Ready and only a closure is in the way.
18. An order that has a panel, a coat to come and a "needed by" date, and isn't late, has a last day.
    A next coat on that day keeps the order in time, and one on any later open day doesn't.

### Today
19. Today's bench lists exactly the panels that can take their next coat. That's each dry ordered
    panel that lacks a coat, and each dry free panel that a coat would take further toward a finish
    in the catalog. Every wet panel in the studio is on the drying rack instead.
20. Today never records a coat that changed under the assistant without stopping them first, and never
    stops them for their own presses there.

## Other rules that a user would notice

### The catalog
- A size has no direction, so 30 × 40 cm and 40 × 30 cm are the same.
- Drying days belong to the kind of coat, and are calendar days in Florence. A coat with two that
  goes on at any time on Monday is dry on Wednesday, and one with none can take the next on the same
  day. A finish's "days from bare wood" are the sum of its drying days.
- Changing a coat's drying days affects only the coats that are recorded afterward. Changing or
  removing a finish or a size doesn't affect the orders that have been placed.
- A kind of coat can be changed but not removed, since panels carry it.
- Two coats can't share a name, and nor can two finishes. Capitals, extra spaces and invisible
  characters don't make a name different.

### Panels and coats
- Panels are added with the coats that they already have, up to 60 of any kinds, and only then are
  waiting orders matched. Each panel of a batch gets the same ones, as ordinary coats that were
  recorded today. If one is dated after today, before the previous one had dried or before "In the
  studio since", no panel is added. A blank "In the studio since" is the first coat's day, or today
  for bare panels.
- A coat can be recorded late, for any day since the last one dried and the panel came in.
- A free panel can take any coat. If an ordered panel is given a coat that its order doesn't call
  for, the assistant has to confirm it, and the order is matched afresh. So is the order of a panel
  that's discarded. A coat is judged by the finish that the order has when the coat is saved.
- The assistant who takes back a coat is told if the order that it displaced has moved, and to which
  panel, even if it was waiting. A coat from before the app saved whom it displaced moves no order.

### Orders
- A "needed by" date can't be in the past, and only warns. The order form says if the order would be
  late as soon as it was placed, and still accepts it.
- A form keeps its selected size when the catalog's sizes change. An order form that comes back with
  its finish, as after a reload or Back, has that size too. If it's no longer offered, the order is
  refused. A link to the form, such as Order on Finishes, opens a fresh one with the first size.
- The Change finish dialog lists every finish, and grays out those that the order's panel can't take.
- On a closed day, the student of a Ready order is told that it can be collected on the next open one.

### The calendar and the plan
- A studio starts with all seven weekdays open, and no closures.
- A closure has a name of up to 60 characters, which students can read, and includes its first and
  last days. The last can't be before the first, before today, or more than 730 days ahead. Closures
  may overlap or share a name. They're listed by their first days, and one that has ended is dropped.
- The assistant who changes the calendar is told which orders weren't late before the change and are
  now, including waiting ones.
- The plan covers today and the next 13 days. An open day has the coats planned on ordered panels, by
  kind, and the orders with that ready date, so one that's already Ready is under the first open day.
  A panel that's due two coats in a day is listed and counted for both. A closed day names each
  closure that covers it. Free panels and waiting orders are left out.

### Today and the tables
- On a closed day, Today says so and when the studio next opens, above its usual lists.
- Under each coat, Today lists late orders, then those with a last day, earliest first, and then the
  rest. Ties go to the older order. A last day stands out if it's today.
- A search in Panels or Orders finds each row that shows all of the words typed, even inside longer
  ones. A size can be typed with x for ×, with or without spaces. A column's heading isn't searched,
  apart from Panel.

### Being stopped once
A press is stopped once if what it goes by has been changed elsewhere since it was shown. It saves
nothing and says why, and the next press goes ahead. "Elsewhere" includes the person's own other tabs,
and a double click or tap counts as one press.

| This press | Is stopped once by |
|-|-|
| Recording a coat, taking one back or discarding a panel | A change to the panel's coats, or to which order it serves. |
| Any press on Today that would record on a panel, including "Record all" | The panel's moving to another coat's list, even if it has moved back, or went by way of the drying rack or the free panels. The stop names the panel and the coat that it now needs. A free panel that gets an order only counts if it had a button for another coat. One that loses its order doesn't count, since its buttons name their coats. |
| "Record all" | Any change to that coat's list, however long ago, except to a panel whose own Record the assistant has since pressed there. A panel that dries onto the list overnight only counts if the list had two or more, and its coat wasn't recorded on this Today. |
| Placing an order | A change to the chosen finish's name or recipe. |
| Changing an order's finish | A change to the order's finish, or to the chosen finish's name or recipe. The server goes by name and recipe, so it doesn't count one that was changed and then changed back. |
| Saving the weekdays | A change to the weekdays. |
