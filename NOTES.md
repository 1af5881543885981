# Notes

## Open questions
- **Should the order give way to the budget?** The brief says to keep adding the dish that fills the most unmet portions. That can go over the budget even when a cheaper order exists. We follow the brief, and refuse to finalize. The host can then raise the budget, or leave a dish out.
- **How is the bill shared?** The brief only says that the shares add up. We have each dish paid for by those who eat it, and don't split the bill evenly.
- **Who may know what someone avoids?** It can reveal an allergy or a religion, so we show it only to her and to the host, who has to tell the restaurant.

## Rules that always hold
A final order:
1. It never costs more than the budget, with tax, tip and delivery included.
2. Everyone at the table gets as many portions as she asked for.
3. Nobody is served a dish that she didn't accept, or one that lists an ingredient that she avoids.
4. No portion is promised twice.
5. The shares add up to the total, to the cent, and none is negative.
6. The host can't finalize from a screen that misses anyone's latest change.
7. Nothing about it changes, apart from who has paid, unless the host reopens the dinner.

Who may see and do what:

8. Anyone can create an account, enter restaurants and host dinners. A visitor sees only the sign-in page.
9. A restaurant is seen and changed only by the person who entered it.
10. A dinner is seen only by its host and the people at its table. They all see its menu, its budget, everyone's appetite, who eats what and what they owe.
11. Someone who is signed in and has the invitation link sees the dinner's name, day, host, restaurant, budget and head count, and can take a seat while it's open.
12. Nobody can state another person's appetite or what she avoids, or accept a dish for her. That includes the host.
13. Only the host changes a dinner's terms or menu, removes someone else, finalizes, reopens, cancels or records a payment.
14. Staff and admins manage accounts. That shows them nobody's restaurants or dinners.

## Other rules
