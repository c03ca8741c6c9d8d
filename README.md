# You Are Currently Second

A builder's bidding board. A purchaser posts an order for materials, and says what a day of waiting costs and what a day of credit is worth. Suppliers offer a price, a delivery time and payment terms, which come to one figure:

    adjusted cost = price + days of waiting × their cost − days of credit × their worth

An order is open to every supplier, or to those whom the purchaser chooses, by name or by trade. Each supplier is told only their own place, and can keep improving until the deadline. One who won't bid can say so, with a reason. The purchaser sees every bid, and then awards the order to first place. NOTES.md has the rules.

## Starting it

    ADMIN_EMAIL=you@example.com ADMIN_PASSWORD=a-long-password stet run --watch

Open http://127.0.0.1:8081, sign in as that admin, and post an order. To bid, create an account in another browser, and approve it under People, where you can also invite suppliers and purchasers, and give suppliers their trades. `stet run` prints the mail, with its codes, in place of sending it. The server starts with no settings too, but then has nobody to post or approve. One admin can demote or disable another, whose unaccepted invitations to purchasers and admins are then withdrawn.

`stet run --watch` and `stet test` need Node 22.15 or later, and a few tests, such as those of the phone's layout, need Chromium. `stet prove` checks the proofs, and `stet accept` records the saved types after they change.

## What's proved
The proofs take Stet's libraries on trust, including sign-in and the store. They're about what the server's functions save and return, and stop short of the HTTP reply and the page. Some say only what happens if a request is accepted. So it's only tested that the standings, "Who is asked", questions and past orders open at all, and that a valid question, answer, extension, cancellation, setting aside or putting back is accepted.

Below, an admin counts as a purchaser, and a bid is in the running unless it's set aside.

For every call and job, and checked again at each save:
- A supplier bids or asks a question only in their own name, before the deadline, and on an order that they're asked to bid on. An order for everyone asks every supplier. Nobody else bids or asks, and every bid is within the order's limits.
- A revision has a strictly lower adjusted cost. Each bid is recorded and numbered after the earlier ones, nothing else goes on the record, and neither a bid nor its record is ever removed.
- Only a purchaser posts, extends, cancels or awards an order, sets a bid aside, settles a question or publishes an answer. A question's words and a published answer never change.
- An order's materials, rates, limits and poster never change. Its deadline only moves later, and only while bidding is open.
- An order stays for everyone, or for chosen suppliers. Only a purchaser adds someone to it, and only while bidding is open. That person has to be an enabled supplier.
- **A supplier who has bid or asked a question is never taken off the order.** Other suppliers are taken off only by a purchaser, either while bidding is open or once their account is gone, as with a withdrawn invitation.
- **Only a supplier who is asked says "Not bidding", for themselves and while bidding is open.** Nobody who has a bid can say it. A first bid or being taken off always clears it. Otherwise only that supplier can clear it, while bidding is open.
- Only a purchaser changes trades, and only a supplier is given one, up to 10.
- An order is awarded only after its deadline, to one bid, and never to a supplier who is disabled at that moment. No bid that's still in the running costs less, or reached the same cost earlier.
- After an award or a cancellation, neither the order nor its bids change.
- On one order, a supplier has at most 20 questions and 1,000 bids, with one more bid for each ten minutes since it was posted.

For what people are told:
- **A supplier learns nothing about a rival but their own place,** within the limits on secrecy below. What the server tells them, even in a refusal, depends only on:
  - the orders that they're asked to bid on, with the published answers and the posters' names;
  - their own name, bids, questions, places and "Not bidding".

  So it doesn't show who else is asked, whether an order is for everyone, anyone's trades, or whether a rival has said "Not bidding". That covers the board, past orders, each order with its bids and questions, their account's details, bidding, asking, and saying or undoing "Not bidding".
- **To a supplier who isn't asked, an order doesn't exist.** The server's replies are the same as if there were no such order.
- Someone who hasn't been approved is refused the board, past orders, each order, and its bids and questions.
- A supplier's place is one more than the number of bids in the running that cost less, or reached the same cost earlier. It's the same on the order's screen, the board and the purchaser's standings. Lowering your cost never loses you a place.
- Each bid on the standings has its supplier's name, and they're in order of place.
- A purchaser can read any order, and a supplier any that they're asked to bid on. Their board has every one of those that isn't decided, each with its saved deadline and status.
- "Who is asked" lists just the chosen suppliers, or on an order for everyone, just those who aren't bidding. Each is rightly marked as having a bid (even one that's set aside), as not bidding, with their reason, or as neither. The name on each row is only tested.
- A supplier's order screen and board are given their own "Not bidding" and reason.
- Mail about an order for chosen suppliers goes only to a purchaser, or to someone who is still asked when it's about to be sent. It's only tested that mail about an order for everyone skips those who aren't approved, and that no notice goes to someone who is disabled.
- Each mail about an order goes to one person, and has only a fixed headline, the order's number and title, and a link. A bid mails nobody but the leader whom it passes, and an award tells only the winner that they've won. No other code sends mail, apart from an account's codes and links.
- An extension, or a cancellation before the deadline, queues a notice for each supplier who is asked, and for nobody else. From the deadline on, a cancellation queues one for just the bidders. It's only tested that each then gets exactly one mail.
- Asking a question mails nobody but the order's poster. If the poster is disabled, it mails only purchasers who are enabled and have accepted their invitation.
- A saved bid, question or reason for not bidding is handed out only to its supplier or a purchaser. The only other code that can look inside one checks the rules, finds a supplier's own place, or mails a leader who has been passed.

For what people do:
- The adjusted cost is the sum above, to the cent, and worse terms never cost less.
- A supplier's bid is taken exactly when they're asked, bidding is open, they aren't set aside, it's within the order's limits and their allowance of bids, and it's lower than their last. It's saved on the terms that they sent.
- **"Not bidding" never stops anyone from bidding, and never changes a place.** Saying it or undoing it changes nothing else in the app's tables, and queues no notice.
- A supplier who is asked and hasn't bid can say "Not bidding" whenever bidding is open, with a reason of up to 500 characters, which is saved as sent, or as none if it's blank. They can undo it whenever bidding is open.
- A question is saved exactly as it was asked, and changes no other.
- An order can be posted with any deadline in the next 366 days, for everyone or for one or more enabled suppliers. Once it has closed, it can be awarded to first place, unless that supplier is disabled.
- While bidding is open on an order for chosen suppliers, a purchaser can add any enabled supplier, and take off any who has neither bid nor asked a question. Posting, adding and taking off change who is asked just as the call says, and giving or removing a trade doesn't change it.
- An order, a new deadline, a reason and an answer are saved as the purchaser sent them, with nothing added. Posting, extending, canceling, awarding, setting aside, putting back and settling a question change no other order, answer or name.
- A bid is awarded, set aside or put back only if it's still as the purchaser's call says that they saw it.
- Nobody can move an account between the suppliers and the purchasers, and only an admin appoints a purchaser or an admin.
- A newcomer is given no role while they're turned away.

## What's checked at each save, but not proved
- Only a purchaser can set someone else's name.
- An invitation's saved sender stays for as long as its account does.
- An unaccepted invitation to be a purchaser or an admin is from someone who is still an enabled admin. That's checked whenever a purchaser saves anything, since nobody else can change a role or disable an account.

**Invitations from before senders were saved (January 2027) aren't covered.** One of those stays when its sender is disabled or demoted, so look under People for anyone who is still "Invited", and withdraw it or send it again. Accounts that were already accepted stay too, whoever invited them.

## What's only tested
- **That the secrecy holds over HTTP.** Tests play the same scene with different rivals, terms, questions, rivals who aren't bidding, addresses, trades, hidden orders and suppliers asked, or with a rival disabled, call the routes as that supplier, and compare the replies byte for byte. That also covers joining, signing in and resetting a password.
- That no form for a purchaser starts out with a rival's name, price, question or reason in it.
- That the proofs leave out no other route that a supplier can call, and that the rest refuse anyone but a purchaser.
- That a supplier who follows the queries live hears nothing of a rival until their own place changes, and nothing of who else is asked or of a hidden order.
- That everyone who should be mailed is, that a stand-in for a disabled poster is mailed just once, who is mailed about anything but a bid, a question, an extension, a cancellation or a win, that delayed mail is dropped once it's untrue, that someone who is added, or taken off and added again, is mailed just once, that someone who isn't bidding gets the same mail as someone who hasn't answered, and what an account's mail says.
- A supplier's list of their own bids, that saved questions, answers and reasons for canceling are shown whole, that Past orders shows all of the latest 1,000 that the person can see (finding them is proved), that no bidder is listed twice in place of another, and the leader on a purchaser's board.
- Approving, turning away, disabling, enabling and withdrawing accounts, and closing on time.
- That an invitation's sender is saved, and that an ex-admin's invitations are withdrawn, with their links, while the others stay.
- That a withdrawn invitation comes off every order and loses its trades, that a refusal says who can't be asked, and that an order saved by the earlier build is for everyone.
- Which names are one trade, that a trade's or a person's name has to be visible, and the choice that a similar order starts with.
- The address and the "Disabled" mark beside a supplier's name, and that a long address, a long reason and a choice among 200 suppliers fit on a phone.
- That a countdown is right after the device's clock changes, after a sleep and on a bad network, or else says "Checking the time".
- Everything on the page, including its figures, the order and count under "Who is asked" and the chart, and what happens with races, lost replies, stale screens and crashes.

Mail that the relay has already taken can still arrive out of order. A notice is given up if the relay is down for three days, or refuses it as bad.

A page that's showing asks for the server's time every 20 seconds, and each request adds a line to the server's log. If a device is suspended so that even its date stops, as a paused virtual machine can be, only the server can show that. Its countdown is then wrong for as long as the server is out of reach.

## The limits on secrecy
- **A supplier can find the adjusted cost just ahead of theirs,** by stepping down a cent at a time until their place changes. When both daily rates are $0, that cost is the rival's price. They don't learn whose it is, and every step binds them.
- **What a purchaser types isn't screened.** They can name a bidder or a price in an order, an answer or a reason, and suppliers will read it.
- **Gaps in the order numbers show how many orders a supplier wasn't asked to,** and the board and Past orders take a little longer for each, under a millisecond for a thousand. Someone who is taken off an order keeps what they've already read.
- **A new supplier can tell that an order is for everyone** if they see it although it closed before they were approved.
- **How long a reply takes gives a rough count of the bidders,** since working out a place takes a little longer with each one. From the same machine, 3,000 timed requests for each order told 20 bidders from one, though not six from one.

## Reading the code
- share/pricing.stet and src/ranking.stet are the arithmetic. src/state.stet has the tables and names the rules, src/rules.stet spells those out, and src/access.stet says who may see what.
- src/brief.stet restates the ranking and the bidding rules for claims to use, and src/privacy.stet proves what a supplier can't learn. Neither is part of the running server. src/main.stet limits which code may open a bid, send mail or change a role.
- The page calls orders, audience, bidding, not_bidding, standings, questions, board, people and trades in src/. Each one's scenes are in the .tests file beside it, and audience_screens.tests, countdown.tests, disabling.tests, earlier_data.tests, invitations.tests, namesakes.tests and not_bidding_screens.tests have those that span several.
- site/src/ is the page, and its server_clock.stet keeps the time for the countdowns. It uses Stet's look, data tables, dialogs, menus, toasts and combobox. The chart is drawn by hand, since Stet has no part for one. Materials are a plain list and not a data table, since there's nothing to sort them by. Suppliers and trades are picked with the plain combobox and not MultiSelect, whose search can't find someone among a hundred chips to untick them, and which would split a trade's name at a comma. Nothing needed tabs or tooltips.

## Putting it online
Stet's pages are experimental, and `stet doc KNOWN.pages` lists their known bugs.

For a hosting service, run `stet release --verify --target x86_64-linux-gnu` and then `stet deploy docker`, which adds a Dockerfile and out/backup. Ship everything in out/, and give it these settings. `stet doc DEPLOY BACKUPS` has the rest.
- HOST=0.0.0.0 serves other machines, and PORT is 8080 by default. HOSTS lists the names that people call it by, separated by commas, such as notes.example.com or a router's nas.lan or nas.fritz.box. The server refuses any other, apart from an address or a local name such as localhost.
- STET_BEHIND_PROXY=https says that a proxy in front of it handles TLS. With no proxy, as on a local network, set it to `none`. Passwords and cookies then travel unencrypted.
- DATA is the folder that it saves in, which has to be on a disk that lasts. After the first start, set DATA_THERE=1, so that it won't start empty if that disk is missing. Back it up with `out/backup --from FOLDER --to NEW_FOLDER`, and never with cp.
- ADMIN_EMAIL and ADMIN_PASSWORD add an admin. Use an address that's yours, since its mail can reset the password. If no admin can sign in, a new address adds another.
- SMTP is the mail relay's HOST:PORT, and SMTP_LOGIN is user:password@HOST if it needs a login. MAIL_FROM is the sender's address, and SITE_URL is where a mail's links lead.
