# You Are Currently Second

This is a bidding board for a builder who buys materials. A purchaser posts an order, and says what a day of waiting costs and what a day of credit is worth. Each supplier offers a price, a delivery time and payment terms, which come to one figure:

    adjusted cost = price + days of waiting × their cost − days of credit × their worth

The lowest adjusted cost is first. Suppliers are told only their own place, and can keep improving until the deadline. The purchaser sees every bid, and then awards the order to first place.

## An order from start to end
Start the server in this folder:

    ADMIN_EMAIL=you@example.com ADMIN_PASSWORD=a-long-password stet run

It saves in data/, and prints its mail in place of sending it. You'll be three people, so use three browsers, or three profiles of one.

1. **Sign in** at http://127.0.0.1:8080 with that address and password. You're an admin, which is a purchaser who can also appoint others.
2. **Bring in two suppliers.** Under People, invite Harlow Timber at harlow@example.com, and Birch Supply at birch@example.com. The server prints a link for each. Open it in that supplier's browser, choose a password, and sign in.
3. **Post an order.** As the admin, go to Orders and press "Post an order". Call it Framing lumber, deliver it to Alder Street, and enter Studs with a quantity of 640. Choose "Every supplier". Say that a day of waiting costs $150 and a day of credit is worth $4, and have bidding end in five minutes or so. It's posted as order 101.
4. **Bid.** Open the order as each supplier, and send these bids in turn. The form works out the adjusted cost as you type.

   | Supplier | Price | Delivery | Credit | Adjusted cost | Harlow is then | Birch is then |
   |-|-|-|-|-|-|-|
   | Harlow | $18,000 | 7 days | 30 days | $18,930.00 | first | |
   | Birch | $17,500 | 14 days | 0 days | $19,600.00 | first | second |
   | Birch again | $17,500 | 10 days | 30 days | $18,880.00 | second | first |

   Birch's first bid has the lower price, but the wait puts it second. After the revision, Harlow's screen says "You are currently second", and Harlow is mailed "You're no longer first". The admin's standings show both bids, with Harlow "$50.00 behind".
5. **Award it.** Once the deadline has passed, go back to Orders as the admin, and open the order under "Ready to award". Press "Award the order", and confirm. Birch's screen says "You have won", and Harlow's says "You finished second". If you stay on the standings instead, your first press is stopped, because the leader changed while they were open. Press again.

An order can also be for chosen suppliers, whom you pick by name or by trade. A supplier can ask a question, or say "Not bidding". A purchaser can extend or cancel an order, and set a mistaken bid aside. Suppliers can join by themselves too, and then wait to be approved under People. NOTES.md has the rules for all of this.

## What's proved
The proofs are about what the server's functions save and return. They take Stet's libraries on trust, including sign-in and the store, and stop short of the HTTP reply and the page.

**The ranking is right.** The adjusted cost is the sum above, to the cent. A supplier's place is one more than the number of bids that cost less, or reached the same cost earlier, leaving out any that are set aside. The order's screen, the board and the standings are all given that place.

**Bidding is fair.** A supplier's bid is taken exactly when they're asked to bid, bidding is open, they aren't set aside, and it's within the order's limits and their allowance of bids, and lower than their last. It's saved as they sent it, and its record is never removed. Only a supplier who is asked can bid, ask a question or say "Not bidding", in their own name and before the deadline. "Not bidding" never stops a bid or changes a place.

**An order keeps its terms.** Only a purchaser posts or manages one. Its materials, rates and limits never change, and its deadline only moves later. Its chosen suppliers change only while bidding is open, unless an account is removed, and nobody who has bid or asked a question is taken off. Questions and published answers are saved as they were sent, and their words never change.

**First place wins.** An order is awarded only after its deadline, to the one bid in first place, and never to a supplier who is disabled. Once it has closed, a purchaser can make that award. After an award or a cancellation, neither the order nor its bids change.

**A supplier learns nothing about a rival but their own place,** within the limits below. What the server tells them about orders, even in a refusal, depends only on the orders that they're asked to bid on, the published answers, the posters' names, and their own name, bids, places, questions and "Not bidding". So it doesn't show who else is asked, and an order that they aren't asked to looks like one that doesn't exist. Someone who hasn't been approved sees no order.

**Mail gives no bid away.** Each mail about an order goes to one person, and has only a fixed headline, the order's number and title, and a link. A bid mails nobody but the leader whom it passes, a question mails only the poster or the purchasers who stand in for them, and an award tells only the winner that they've won. If an order is for chosen suppliers, no other supplier is mailed about it. An extension, or a cancellation before the deadline, queues a notice for just those who are asked.

**Accounts keep their side.** Nobody moves between the suppliers and the purchasers, only an admin appoints a purchaser or an admin, and a newcomer gets no role while they're turned away.

## What's checked at each save
The server saves no change that breaks a rule in src/rules/. All of those are proved too, except for three. Only a purchaser sets someone else's name. An invitation's sender is kept for as long as its account is. An unaccepted invitation to be a purchaser or an admin is from an enabled admin, which is checked whenever a purchaser saves anything, since nobody else can change a role or disable an account.

## What's only tested
Everything on the page is only tested, including its figures, the chart, the countdown and the layout on a phone. So are races, lost replies, stale screens, crashes, and opening the data of earlier builds.

Secrecy over HTTP is only tested. The tests play a scene twice with different rivals, and compare a supplier's replies byte for byte. Others check that a supplier's open screen hears nothing until their own place changes, that no purchaser's form starts out with a rival's words in it, and that the proofs leave out no route that a supplier can call.

Some proofs say only what happens if a request is accepted. So it's only tested that a valid question, answer, extension, cancellation, setting aside or putting back is accepted, and that the standings, "Who is asked", the questions and Past orders open at all. The same goes for what a supplier's list of their own bids shows, and the leader on a purchaser's board.

It's only tested that mail arrives, just once, for everyone who should get it, that it skips anyone who is disabled or unapproved, and that held-up mail is dropped once it's untrue. So are closing on time, which names and trades are accepted, and approving, disabling and withdrawing accounts, including an ex-admin's invitations.

## Limits
Secrecy has these limits:
- **A supplier can find the adjusted cost just ahead of theirs,** by stepping down a cent at a time until their place changes. When both daily rates are $0, that cost is the rival's price. They don't learn whose it is, and every step binds them.
- **What a purchaser types isn't screened.** They can name a bidder or a price in an order, an answer or a reason, and suppliers will read it.
- **Gaps in the order numbers show how many orders a supplier wasn't asked to,** and the board and Past orders take a little longer for each, under a millisecond for a thousand. Someone who is taken off an order keeps what they've already read.
- **A new supplier can tell that an order is for everyone** if they see it although it closed before they were approved.
- **How long a reply takes gives a rough count of the bidders,** since working out a place takes a little longer with each one. From the same machine, 3,000 timed requests for each order told 20 bidders from one, though not six from one.

There are a few others:
- **A notice can be lost.** It's given up if the relay is down for three days, or refuses it as bad. Mail that the relay has already taken can arrive out of order.
- **An invitation from before senders were saved (January 2027) outlasts its sender.** So when you disable or demote an admin, look under People for anyone who is still "Invited", and withdraw the invitation or send it again. Accounts that were already accepted stay, whoever invited them.
- **A countdown can be wrong on a device that's suspended so that even its date stops,** as a paused virtual machine can be, until the server can be reached. A page that's showing asks for the time every 20 seconds, and each request adds a line to the server's log.

## Putting it online
Stet's pages are experimental, and `stet doc KNOWN.pages` lists their known bugs.

For a hosting service, run `stet release --verify --target x86_64-linux-gnu` and then `stet deploy docker`, which adds a Dockerfile and out/backup. Ship everything in out/, and give it these settings. `stet doc DEPLOY BACKUPS` has the rest.
- HOST=0.0.0.0 serves other machines, and PORT is 8080 by default. HOSTS lists the names that people call it by, separated by commas, such as notes.example.com or a router's nas.lan or nas.fritz.box. The server refuses any other, apart from an address or a local name such as localhost.
- STET_BEHIND_PROXY=https says that a proxy in front of it handles TLS. With no proxy, as on a local network, set it to `none`. Passwords and cookies then travel unencrypted.
- DATA is the folder that it saves in, which has to be on a disk that lasts. After the first start, set DATA_THERE=1, so that it won't start empty if that disk is missing. Back it up with `out/backup --from FOLDER --to NEW_FOLDER`, and never with cp.
- ADMIN_EMAIL and ADMIN_PASSWORD add an admin. Use an address that's yours, since its mail can reset the password. If no admin can sign in, a new address adds another.
- SMTP is the mail relay's HOST:PORT, and SMTP_LOGIN is user:password@HOST if it needs a login. MAIL_FROM is the sender's address, and SITE_URL is where a mail's links lead.

## Working on it
The server is in src/, and the page is in site/. AGENTS.md says where to find things in them. `stet test` runs the tests, and `stet prove` checks the proofs. `stet run --watch` serves the page at port 8081 and takes each edit as you make it, but its mail's links still say 8080, so change that when you open one. Watching and testing need Node 22.15 or later, and a few tests need Chromium.

The page uses Stet's look, data tables, dialogs, menus, toasts and combobox. The chart is drawn by hand, since Stet has no part for one. Materials are a plain list and not a data table, since there's nothing to sort them by. Suppliers and trades are picked with the plain combobox and not MultiSelect, whose search can't find someone among a hundred chips to untick them, and which would split a trade's name at a comma. Nothing needed tabs or tooltips.
