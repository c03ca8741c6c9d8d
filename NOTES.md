# Notes

## Open questions
- Should an order's title, place and materials, and reasons, questions and answers, be refused if none of their characters can be seen, as a name is? Today they count as blank only if they're spaces and zero-width spaces, so a lone soft hyphen is taken. The ticket only speaks of names, so I left them.

## Rules that always hold
Who may see and do what:
- Someone who has just joined sees no orders until a purchaser approves them as a supplier.
- Nobody who has been turned away sees an order.
- A newcomer who is turned away gets no role until they're enabled.
- A supplier sees the orders that they're asked to bid on, their own bids and their own place. They never see a rival's name, address, terms or adjusted cost, or that a rival has been disabled, even after the award.
- A supplier who isn't asked can't bid on the order or ask about it, gets no mail about it, and learns nothing that's in it. They get exactly the replies for an order that doesn't exist.
- A supplier never learns who else is asked, or how many are asked beyond what their own place shows, and is never told whether an order is for everyone.
- Neither a countdown nor a mail tells a supplier whether an order is for everyone, or anything about a rival beyond their own place.
- Only a purchaser sees or changes anyone's trades, or the list of who is asked.
- A purchaser sees every bid, and can post, extend, award or cancel any order. An admin is a purchaser who also appoints the others.
- An invitation makes someone a purchaser or an admin only while whoever last sent it is an enabled admin. README.md has the limit, for those sent before senders were saved.
- Only a supplier can bid, and only in their own name. Only a purchaser can post or change an order.
- A supplier never becomes a purchaser, and a purchaser never becomes a supplier.
- Only a supplier asks a question, in their own name and before the deadline. Only a purchaser settles it, once, and its words never change.
- Only a supplier says "Not bidding", for themselves, and only they and the purchasers see it or the reason.

Who is asked:
- An order is either for every supplier, including those approved later, or for chosen ones, and stays that way. Those saved before there was a choice are for everyone.
- Only an enabled supplier can be asked.
- A supplier who has bid on an order, or asked a question about it, is never taken off it.
- An order's chosen suppliers change only while bidding is open, except that a withdrawn invitation comes off every order.

Bidding:
- A bid's adjusted cost is its price, plus the cost of each day of waiting, less the worth of each day of credit.
- The lowest adjusted cost is first. Of two equal costs, the one that was reached first is ahead.
- A revised bid has a strictly lower adjusted cost than that supplier's last one.
- No bid is taken at or after the deadline, or outside the order's limits on delivery and credit.
- A supplier has at most 1,000 bids on an order, and one more for each ten minutes since it was posted.
- No bid is ever deleted, and the record of earlier bids is never rewritten.
- Saying "Not bidding" never stops a supplier from bidding, and never changes anyone's place.
- "Not bidding" is said or undone only while bidding is open, by a supplier who is asked. Nobody who has a bid, even one that's set aside, or who has been taken off, is marked "Not bidding".

Orders:
- Once an order is posted, its materials, rates, limits and poster never change. Its deadline only moves later, and only before it has passed.
- An order is awarded only after its deadline, and only to the supplier in first place.
- An order is never awarded to a supplier who is disabled at that moment.
- An award or a cancellation is final, and no bid on that order changes afterward.

## Other rules
- Amounts are in US dollars, and the two daily rates are flat amounts and not percentages.
- Each order says the longest wait that it accepts and the most credit that it counts, so nobody wins by offering ten years to pay.
- Any of a bid's three terms may get worse in a revision, as long as the adjusted cost falls. A cent is enough, and a mistyped bid can't be raised.
- A revision takes a new turn in any tie, since it's the new cost that has to be reached first.
- A supplier isn't told how many others have bid, or when, beyond what their own place shows.
- Turning a newcomer away disables their account. Enabling someone lets them sign in again as they were, so a newcomer goes back to waiting for approval. Until then, approving them or giving them any role is refused, with the advice to enable them first. "Turn away" on someone who has just been approved leaves them a disabled supplier.
- Inviting someone again can't change their side. To do that before they accept, withdraw the invitation and send a new one.
- When an admin is disabled or made a purchaser, each unaccepted invitation of theirs to be a purchaser or an admin is withdrawn, and enabling or promoting them doesn't bring it back. Their invitations to suppliers stay, and so do the accounts that were accepted. Changing the role of someone who is invited doesn't change whose invitation it is, so making them a purchaser or an admin is refused unless it's from an enabled admin.
- A supplier has up to 10 trades, and may be given them while invited or disabled. A trade's name has 1 to 40 characters, without its outer spaces. Names that differ only in case are one trade, which keeps the spelling that's in use until nobody has it. Giving someone a trade that they have does nothing.
- A trade's or a person's name is refused, as a blank one is, if it has only spaces and invisible characters. One that's already saved stays, and such a trade can be removed.
- The form for an order starts with neither everyone nor chosen suppliers picked, since that can't be changed later. A similar order starts with the earlier one's choice, less anyone who is disabled.
- An order for chosen suppliers is posted with at least one. Picking a trade ticks its enabled suppliers, and the order keeps the suppliers and not the trade.
- If anyone who is named can't be asked, the whole request is refused, with their names and addresses. Someone whose invitation was withdrawn no longer has either. Someone who is still invited can be asked, and sees the order once they accept, but gets no mail about it before then.
- Someone who is added to an order has the same deadline, and sees the answers so far. Adding someone who is already asked does nothing, even if they've been disabled since, and nor does taking off someone who isn't asked. The last supplier can be taken off, and then none sees the order.
- The standings list those who are asked, even after the order is decided, with those who haven't answered first, then those who aren't bidding, with their reasons, and then those who have bid, each by name. A bid that's set aside counts as a bid, and there's no "Take off" beside someone who has one.
- "Not bidding" may have a reason of up to 500 characters, and a blank one counts as none. Saying it again replaces the reason, even with none. "Undo", a bid that's taken and being taken off each clear it, and "Undo" does nothing if it's already clear. Nobody is mailed about it, and it changes no other mail.
- "Not bidding" is offered on an order for everyone too. There the purchaser sees just those who have said it, and how many they are.
- A supplier who isn't bidding can still read the order and ask questions. Their screen and board go on saying so once bidding has closed, and Past orders says "You didn't bid".
- A supplier may ask up to 20 questions about an open order. Only they and the purchasers see them, and one that isn't answered stays on both screens. An answer goes to every supplier who is asked, and can't be changed. The purchaser types the question afresh for it, and that wording replaces the asker's.
- A supplier can't withdraw. A purchaser can set a bid aside, as for a typing mistake, and can put it back. Meanwhile it has no place and can't be revised. Either is refused if the bid, or the reason that it's aside, has changed since the purchaser saw it.
- Each supplier who is asked is mailed about a new order, or when they're added to one, but not when they're taken off. They're also mailed once about each extension, and a cancellation before the deadline, whether or not they've bid or said "Not bidding". On an order for everyone that's every approved supplier, and it never includes anyone who is disabled or hasn't accepted their invitation. A bidder is mailed when they lose first place, when their bid is set aside or put back, and about an answer, the award or a cancellation from the deadline on. Whoever posted the order is mailed about a question, and when it closes. No mail has a bidder's name or terms in it.
- If the poster is disabled when a question is asked or the order closes, each purchaser and admin is mailed in their place, once and separately, except those who are disabled or haven't accepted their invitation. Who gets it is settled at that moment, so mail that's held up isn't passed on if its recipient is disabled meanwhile.
- Mail that's held up is dropped if it's no longer true, as when the order has closed or the supplier is first again. It's also dropped if they're taken off the order, so someone who is then added again is mailed just once.
- A bid's price is for the whole order, delivered, and its delivery time counts from the award.
- The adjusted cost can be below zero, if the purchaser values credit highly enough.
- A countdown goes by the server's clock, to within five seconds before it's rounded down. Without a reload, it's right again within 30 seconds of the device's clock changing, or of its waking from sleep. While the page can't tell, it says "Checking the time", and bidding goes on. It's then right within 30 seconds of the server being reachable, which means answering within seven seconds. If the device's clock runs on undisturbed, the countdown goes on through an outage.
- A deadline is at most a year away, and a late bid doesn't extend it. An order can be canceled, with a reason that everyone who is asked sees, at any time until it's awarded.
- Names may repeat. Purchasers see each bidder's email address beside the name in the standings, the banner, and the dialogs for awarding and setting aside.
- Until an order is decided, purchasers see "Disabled" beside a disabled supplier in the standings and the list of those asked, and in the banner and on the board if they lead.
- A disabled supplier's bid keeps its place until it's set aside. If it's first, the award is refused, with the advice to enable them or set the bid aside. Disabling a winner leaves the award as it is.
- Past orders has the latest 1,000 that the person can see, going by when they were posted and not when they were decided. The page shows each supplier's latest 100 bids on an order. The chart has the first eight places.
