# Reviews

## 2027-01-09, at 23d02db
**No bug found.**

### What I tried
- **On the built server:** 200 suppliers with 20,000 bids, many of them tied, and 4,000 questions on one order. Every place matched a separate sort, and Chromium opened the standings in 4 s and followed new bids within about 2 s. Also 200 races of a bid, "Not bidding", "Undo" and "Take off", odd prices, text, dates and order numbers, and 100,000 "Not bidding" calls from one supplier, which shut out only that supplier.
- **Its data:** a kill during bidding lost no bid that it had accepted, and the order, whose deadline passed meanwhile, closed with one mail. It refused a second server on the same folder, and a journal that was cut in half.
- **Secrecy:** a supplier's held request, its stamp and its headers while rivals bid or say "Not bidding", a supplier who is disabled with a screen open, and two suppliers in one browser.
- **On the page:** two tabs, reloads, Back, lost, late and repeated requests, an outage, a leader who changes during the award, a reason typed for one bidder and a dialog opened for another, and being taken off and added again. Also prices typed in three languages, deadlines at a change of the clocks, odd names and trades, a list of three pages, a phone, and 800 random steps.

### For the owner to decide
I saw each of these. The first is new, and the rest are named in README.md or NOTES.md, or follow from them.
1. **A notice can be lost for good, and no screen says so.** Kim awards an order to Harlow while the mail relay is down. After 70 hours "You have won" still arrives, but after 80 it never does. It's also lost if the relay answers 550 just then, though it's well ten seconds later. Harlow's screen does say that they've won. Should it keep trying, or tell the purchaser?
2. **A mistyped bid ends that supplier's part in the order.** Birch bids $1,800 for $18,000, with no extra warning on a first bid. Once Kim sets it aside, Birch's $17,900 is refused, though it would beat Harlow's $18,000. The only way to take it is to cancel and post again.
3. **Only bidders are mailed about an extension.** Birch says "Not bidding", with "Can't price it by Monday", and Kim extends the deadline by four days. Harlow, who has bid, is mailed. Birch, and the two who haven't answered, aren't.
4. **Someone who is asked while still invited is never mailed about the order,** even once they accept. "Who is asked" shows them as "No bid", with nothing to say that they can't sign in yet.
5. **A new supplier can tell that some orders are for everyone,** which NOTES.md says that a supplier never learns. Eve joins after order 102, for everyone, is canceled, and finds it in her Past orders, although nobody could have chosen her for it. That follows from such orders being open to those approved later, so either the rule or the list has to give.

These were settled in earlier tickets, and still behave as described:
- With both rates at $0, a script stepped down from $18,005 and found a rival's $18,000.00 in 502 bids and under a second. So it could win by a cent just before the deadline.
- A purchaser's reason for canceling, "Harlow bid $18,000", reaches Birch.
- A supplier's reply takes about 72 µs with one bidder, and 81 µs with 200. Gaps in the order numbers show.
- If "Bidding has closed" is held up and the poster is disabled meanwhile, nobody gets it.

One blemish: a supplier's name of 47 characters with no spaces, above their question, makes the standings scroll sideways on a phone.
