# Notes

## Rules that always hold
An admin counts as a purchaser. "Asked", by itself, means asked to bid.

Accounts:
- A newcomer sees no order until a purchaser approves them as a supplier. One who is turned away sees none either, and gets no role until they're enabled.
- A supplier never becomes a purchaser, and a purchaser never becomes a supplier.
- Only an admin appoints a purchaser or an admin, and an invitation to be one stands only while whoever last sent it is an enabled admin. README.md has the limit, for those sent before senders were saved.

What people see:
- A supplier sees the orders that they're asked to bid on, with the published answers, and their own bids, place, questions and "Not bidding". Beyond what their own place shows, no screen, reply, countdown or mail ever tells them, even after the award:
  - a rival's name, address, terms, adjusted cost, questions or "Not bidding", or that a rival has been disabled;
  - who else is asked or has bid, how many, or when;
  - whether an order is for everyone.
- A supplier who isn't asked can't bid on the order or ask about it, gets no mail about it, and gets exactly the replies for an order that doesn't exist.
- A purchaser sees every bid. Only a purchaser sees or changes anyone's trades, or the list of who is asked.

Orders:
- Only a purchaser posts, extends, awards or cancels an order, and any purchaser can manage any order.
- Once an order is posted, its materials, rates, limits and poster never change. Its deadline only moves later, and only before it has passed.
- An order is awarded only after its deadline, only to the supplier in first place, and never to one who is disabled at that moment.
- An award or a cancellation is final, and no bid on that order changes afterward.

Who is asked:
- An order is either for every supplier, including those approved later, or for chosen ones, and stays that way. Those saved before there was a choice are for everyone.
- Only an enabled supplier can be asked. The chosen suppliers change only while bidding is open, except that a withdrawn invitation comes off every order.
- A supplier who has bid on an order, or asked a question about it, is never taken off it.

What a supplier sends:
- A bid, a question and "Not bidding" come only from a supplier who is asked, in their own name, and while bidding is open, which ends at the deadline or a cancellation. The same goes for undoing "Not bidding".
- A bid is within the order's limits on delivery and credit. Its adjusted cost is its price, plus the cost of each day of waiting, less the worth of each day of credit.
- The lowest adjusted cost is first. Of two equal costs, the one that was reached first is ahead.
- A revised bid has a strictly lower adjusted cost than that supplier's last one.
- A supplier has at most 1,000 bids on an order, and one more for each ten minutes since it was posted.
- No bid is ever deleted, and the record of earlier bids is never rewritten.
- Only a purchaser settles a question, once, and its words never change.
- "Not bidding" never stops a supplier from bidding, and never changes anyone's place. Nobody who has a bid, even one that's set aside, or who has been taken off, is marked "Not bidding".

## Other rules
People and trades:
- Turning a newcomer away disables their account, and leaves someone who has just been approved a disabled supplier. Enabling someone lets them sign in again as they were, so a newcomer goes back to waiting. A refusal to give them a role meanwhile advises enabling them first.
- Inviting someone again can't change their side. To do that before they accept, withdraw the invitation and send a new one.
- When an admin is disabled or made a purchaser, their unaccepted invitations to be a purchaser or an admin are withdrawn for good, and their others stay. Changing the role of someone who is invited doesn't change whose invitation it is, so making them a purchaser or an admin is refused unless it's from an enabled admin.
- People's names may repeat. Purchasers see each bidder's email address beside the name in the standings, the banner, and the dialogs for awarding and setting aside.
- A supplier has up to 10 trades, and may be given them while invited or disabled. A trade's name has 1 to 40 characters, without its outer spaces. Names that differ only in case are one trade, which keeps the spelling that's in use until nobody has it. Giving someone a trade that they have does nothing.
- Only people's and trades' names have to be visible. A new one is refused, as a blank one is, if it has only spaces and invisible characters, though a trade that was saved with such a name can be removed. Other text is blank only if it's all spaces and zero-width spaces, so a lone soft hyphen is taken.

Orders, and who is asked:
- Amounts are in US dollars, and the two daily rates are flat amounts and not percentages.
- A deadline is at most a year away, and a late bid doesn't extend it. An order can be canceled, with a reason that everyone who is asked sees, at any time until it's awarded.
- The form for an order starts with neither everyone nor chosen suppliers picked. A similar order starts with the earlier one's choice, less anyone who is disabled.
- An order for chosen suppliers is posted with at least one. Picking a trade ticks its enabled suppliers, and the order keeps the suppliers and not the trade.
- If anyone who is named can't be asked, the whole request is refused, with their names and addresses, unless their invitation was withdrawn. Someone who is still invited can be asked, and sees the order once they accept.
- Someone who is added to an order has the same deadline, and sees the answers so far. Adding someone who is already asked does nothing, even if they've been disabled since, and nor does taking off someone who isn't asked. The last supplier can be taken off, and then none sees the order.
- The standings list those who are asked, even after the order is decided: those who haven't answered, then those who aren't bidding, with their reasons, and then those who have bid, each by name. A bid that's set aside counts as a bid, and there's no "Take off" beside someone who has one. An order for everyone lists and counts just those who aren't bidding.

Bids and questions:
- A bid's price is for the whole order, delivered, and its delivery time counts from the award. Its adjusted cost can be below zero.
- Any of a bid's three terms may get worse in a revision, as long as the adjusted cost falls by a cent. A revision takes a new turn in any tie.
- A supplier can't withdraw a bid, or raise one that's mistyped. A purchaser can set it aside, and put it back. Meanwhile it has no place and can't be revised. Either is refused if the bid, or the reason that it's aside, has changed since the purchaser saw it.
- A disabled supplier's bid keeps its place until it's set aside. If it's first, the refusal of the award advises enabling them or setting the bid aside. Until the order is decided, purchasers see "Disabled" beside them in the standings and the list of those asked, and in the banner and on the board if they lead.
- "Not bidding" is offered on every order, and may have a reason of up to 500 characters, where a blank one counts as none. Saying it again replaces the reason, even with none. "Undo", a bid that's taken and being taken off each clear it, and "Undo" does nothing if it's already clear. The supplier can still read the order and ask questions. Their screen and board go on saying it once bidding has closed, and Past orders says "You didn't bid".
- A supplier may ask up to 20 questions about an order, and one that isn't answered stays on their screen and the purchasers'. An answer goes to every supplier who is asked, and can't be changed. The purchaser types the question afresh for it, and that wording replaces the asker's.

Mail:
- Each supplier who is asked, whatever they've answered, is mailed once about a new order or being added to one, about each extension, and about a cancellation before the deadline. Nobody is mailed about being taken off, or about "Not bidding".
- A bidder is mailed when they lose first place, when their bid is set aside or put back, and about an answer, the award or a cancellation from the deadline on. An answer is mailed to its asker too.
- Whoever posted the order is mailed about a question, and when it closes. If they're disabled at that moment, each other purchaser is mailed in their place, once and separately.
- Mail about an order never has a bidder's name or terms, and never goes to anyone who is disabled or hasn't accepted their invitation.
- Mail that's held up is dropped if it's no longer true, as when the order has closed or the supplier is first again. It's also dropped, and not passed on, if its recipient is disabled or taken off the order, so someone who is then added again is mailed just once.

The page:
- A countdown goes by the server's clock, to within five seconds before it's rounded down. Without a reload, it's right again within 30 seconds of the device's clock changing, or of its waking from sleep. While the page can't tell, it says "Checking the time", and bidding goes on. It's then right within 30 seconds of the server being reachable, which means answering within seven seconds. If the device's clock runs on undisturbed, the countdown goes on through an outage.
- Past orders has the latest 1,000 that the person can see, going by when they were posted. The page shows each supplier's latest 100 bids on an order, and the chart has the first eight places.
