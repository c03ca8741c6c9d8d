# Reviews

## 2027-01-09, at 23d02db
**No bug found.**

### What I tried
- **On the built server:** 200 suppliers with 20,000 bids, many of them tied, and 4,000 questions on one order. Every place matched a separate sort, and Chromium opened the standings in 4 s and followed new bids within about 2 s. Also 200 races of a bid, "Not bidding", "Undo" and "Take off", odd prices, text, dates and order numbers, and 100,000 "Not bidding" calls from one supplier, which shut out only that supplier.
- **Its data:** a kill during bidding lost no bid that it had accepted, and the order, whose deadline passed meanwhile, closed with one mail. It refused a second server on the same folder, and a journal that was cut in half.
- **Secrecy:** a supplier's held request, its stamp and its headers while rivals bid or say "Not bidding", a supplier who is disabled with a screen open, and two suppliers in one browser.
- **On the page:** two tabs, reloads, Back, lost, late and repeated requests, an outage, a leader who changes during the award, a reason typed for one bidder and a dialog opened for another, and being taken off and added again. Also prices typed in three languages, deadlines at a change of the clocks, odd names and trades, a list of three pages, a phone, and 800 random steps.

### For the owner to decide
I saw each of these. The first is new, and the rest are named in README.md or NOTES.md, or follow from them.
1. **A notice can be lost for good, and no screen says so.** Kim awards an order to Harlow while the mail relay is down. After 70 hours "You have won" still arrives, but after 80 it never does. It's also lost if the relay answers 550 just then, though it's well ten seconds later. Harlow's screen does say that they've won. Should it keep trying, or tell the purchaser?
2. **A mistyped bid ends that supplier's part in the order.** Birch bids $1,800 for $18,000, with no extra warning on a first bid. Once Kim sets it aside, Birch's $17,900 is refused, though it would beat Harlow's $18,000. The only way to take it is to cancel and post again.
3. **Only bidders are mailed about an extension.** Birch says "Not bidding", with "Can't price it by Monday", and Kim extends the deadline by four days. Harlow, who has bid, is mailed. Birch, and the two who haven't answered, aren't.
4. **Someone who is asked while still invited is never mailed about the order,** even once they accept. "Who is asked" shows them as "No bid", with nothing to say that they can't sign in yet.
5. **A new supplier can tell that some orders are for everyone,** which NOTES.md says that a supplier never learns. Eve joins after order 102, for everyone, is canceled, and finds it in her Past orders, although nobody could have chosen her for it. That follows from such orders being open to those approved later, so either the rule or the list has to give.

These were settled in earlier tickets, and still behave as described:
- With both rates at $0, a script stepped down from $18,005 and found a rival's $18,000.00 in 502 bids and under a second. So it could win by a cent just before the deadline.
- A purchaser's reason for canceling, "Harlow bid $18,000", reaches Birch.
- A supplier's reply takes about 72 µs with one bidder, and 81 µs with 200. Gaps in the order numbers show.
- If "Bidding has closed" is held up and the poster is disabled meanwhile, nobody gets it.

One blemish: a supplier's name of 47 characters with no spaces, above their question, makes the standings scroll sideways on a phone.

## 2027-01-09, a second look, at 13a89ab
**One small bug, in the countdown.** I found none in the bids, places, awards or secrecy.

### The bug
**The countdown can show more time than is left, with no warning, so a supplier can miss the deadline.** It's meant to go by the server's clock and not the device's (site/src/app.tests), and the server takes no late bid. I saw it in two ways, in Chromium against the built server, and stood in for the device's clock by shifting `Date.now`. A reload puts it right.
- **The device's clock is set back while the page is open.** Birch's is ten minutes fast, and order 101 rightly says "54s left". The clock is then corrected. The order should say "51s left", but says "10m 51s left". It stays ten minutes out on the board and after another bid, and goes straight from "10m left" to "Bidding closed". A clock that's set forward an hour gives "Closing now" with 59 minutes to go.
- **The device's clock is slow, and the page can't get the server's time as it opens.** Birch's is ten minutes slow, and `board/time` is blocked for the first 40 seconds. After 25 more on a good connection, the order says "18m 51s left", where it should say "8m 51s left".

### What I tried
- **Accounts:** inviting a member, an invited admin or a disabled invitee again, 17 odd addresses, 100 races of two admins demoting each other, and restarting with ADMIN_EMAIL set to a supplier's, a disabled admin's and a new address.
- **Mail, through a relay:** titles with line breaks, control characters and emoji, and addresses that keep getting 421, 450, 451 or 452. Those held up nobody else's mail.
- **Secrecy:** the HTML that the server draws for a supplier, a hidden order's against a missing one's, purchasers' queries listed in a supplier's `Stet-Queries`, another person's idempotency key, and a call from another site.
- **Size:** 1,100 past orders and 40 open ones, with 60 suppliers and 192 screens following. No bid took over 70 ms. Also the longest order and the largest figures, on a phone.
- **On the page:** a similar order's draft through reloads and a change to the original, double clicks on buttons in lists, a colleague revising the same bid, Back or the deadline while a bid waits to be confirmed, an answer that's half typed while questions come and go, and a session that ends, after which a rival signs in.

I didn't try a full disk, or a backup and its restore.

### For the owner to decide
The earlier review's five points are still open. I also saw these:
1. **An admin who is disabled can come back by an invitation that they sent.** An admin invites a spare address of their own as an admin, and is then disabled. The link still works, and the new account reads every bid. Should disabling someone end their invitations?
2. **An order can be missing from Past orders on the day that it's awarded.** "The latest 1,000" goes by when they were posted. Order 101 stays open while 1,100 later ones are decided, and once it's awarded it's on neither the board nor Past orders, for the purchaser or for a winner who was asked to them all. Its own address still works. That takes three orders a day and a deadline nearly a year off.
