# Notes

## Open questions about the spec
Each has the answer that the app gives today.

- **Do drying days belong to a coat or to a finish?** To the kind of coat: glue dries as long in one
  finish as in another. That lets a half-made panel serve any finish that begins the same way. For a
  longer cure, add another kind of coat.
- **Is a drying day a calendar day or 24 hours?** A calendar day in Florence. A coat with two drying
  days that goes on at any time on Monday is dry on Wednesday.
- **"Fewest coats and drying days left", or "ready soonest"?** Soonest. Of panels that would be ready
  on the same day, the one with the fewest coats left wins, and then the one with the lowest number.
- **What if no free panel fits an order?** The order waits, and gets the first panel that does.
- **Should an order move if a panel that's further along comes free?** It doesn't. It keeps its panel.
- **Who may have an account?** Only people whom the studio invites, since any account can reserve
  panels. share/joining.stet changes that.

## Rules that must always hold

### Who may see and do what
- A **visitor** sees only the sign-in form.
- A **student** sees the sizes, the finishes and how soon each could be ready. They place orders for
  themselves, and see and cancel only their own. They never learn who else has ordered, or what
  anyone else wrote on an order.
- An **assistant** can do all that, and sees every panel and order. Only assistants add panels,
  record coats, hand panels over, discard them, cancel someone else's order, and change the sizes,
  coats and finishes. They invite and disable students.
- An **admin** is an assistant who also gives out roles.

### Panels and orders
1. An order is only matched to a panel of its size whose coats so far are exactly the beginning of
   the ordered finish, and that stays true for as long as it has the panel.
2. An order gets the free panel that can be ready soonest, counting its wet coat's days and those of
   the coats to come. It keeps that panel unless it's discarded or wrongly coated.
3. No order waits while a free panel fits it, and the oldest waiting order chooses first.
4. A panel serves one order at a time, and an order has one panel at a time.
5. No coat is recorded before the last has dried, or for a day that hasn't come. A coat is saved with
   its kind's drying days, and with who recorded it and when.
6. Canceling an order frees its panel with its coats intact.
7. A recorded coat is never changed. Only the latest can be taken back, on the day it was recorded.
8. A panel is only handed over when it has every coat of its order and the last has dried.
9. What was ordered, and for whom, never changes. A collected or canceled order stays that way, and
   so does a panel that has left the studio.
10. Today's bench lists exactly the panels that can take their next coat. That's each dry ordered
    panel that lacks a coat, and each dry free panel that a coat would take further toward a finish
    in the catalog. Every wet panel in the studio is on the drying rack instead.

## Other rules that a user would notice
- A size has no direction, so 30 × 40 cm and 40 × 30 cm are the same.
- A panel is ready when its last coat has dried. A ready date assumes that each coat goes on the
  first day it can, weekends included, so it moves if the studio falls behind.
- A coat with no drying days can take the next on the same day.
- A "needed by" date can't be in the past, and only warns. A waiting order is late if a bare panel
  begun today wouldn't be ready in time.
- A coat can be recorded late, for any day since the last one dried and the panel came in.
- A free panel can take any coat. If an ordered panel is given a coat that its order doesn't call
  for, the assistant has to confirm it, and the order is matched afresh. So is the order of a panel
  that's discarded.
- Changing a coat's drying days affects only the coats that are recorded afterward. Changing or
  removing a finish or a size doesn't affect the orders that have been placed.
- Two coats can't share a name, and nor can two finishes.
- A kind of coat can be changed but not removed, since panels carry it.
- Disabling a student leaves their orders open, for an assistant to cancel.
