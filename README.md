# Everyone's Turn

A senior center's monthly vote on outings, in which those who keep losing get their turn. Members privately tick the outings that they'd enjoy. When the vote closes, each voter gains 100 credits, the outing with the most credit behind it wins, and those who ticked it share its cost. Everyone else saves up, and counts for more next time.

Members then ask for seats on the outing that won. Requests gather for 48 hours, and if the bus is full, those who were left behind come first next time. A member can add a companion later, and keeps their place. The committee can print a passenger list.

Members also get a statement of their credits, a worked example, a way to suggest outings, and an email when there's news. The committee keeps the list of outings, runs the votes and invites members. NOTES.md has the rules, and any open question.

There's one member to an email address, so a couple need an address each. An invitation holds its address even after its link has expired, until the committee withdraws it.

## What the committee is trusted with
The committee can't close a vote early, give members under 3 days to vote, hold closings under 21 days apart, or cancel or move an outing from 7 days after it leaves (or after its closing, if that's later). The app still trusts it:
- To invite each member once, and only real ones, and to disable only those who have left. A disabled member can't vote.
- To open a vote each month, and to offer a fair ballot.
- To call off a vote only if it was a mistake, and to put a deadline later only for a good reason. It sees the turnout as it decides, and may know who has just voted.
- To give an outing its true date, and to move or cancel only one that didn't happen. Until an outing is final, the app can't tell whether the bus left, and each move starts the 7 days again. Canceling or moving a trip that took place also takes away the misses that it gave.
- To open booking in good time, with the true number of seats. Disabling a member takes away their seat.

Admins give roles, and can demote or disable each other. Every limit goes by the server's clock, so whoever runs the server is trusted to keep that right.

## Starting it

    ADMIN_EMAIL=you@example.com ADMIN_PASSWORD=a-long-password stet run --watch

That needs Node 22.15 or later. Open http://127.0.0.1:8081 and sign in as that admin. Under Committee, add two outings, invite some members and open a vote. `stet run` prints each invitation's link in place of mailing it. The server also starts with no settings, but nobody can get in until there's an admin.

`stet test` runs the tests, `stet prove` the proofs, and `stet accept` records the saved types after they change.

## What's proved, and what's tested
A *proved* rule holds for every input. A *checked* rule is enforced as the server runs, so a change that breaks it saves nothing. The rest has only been tested, on examples.

### Credits and votes
These are proved for every change that the server can make, and checked too (src/rules.stet):
- The winner is the outing on the ballot with the most credit behind it. A tie goes to the one that's listed first, and nothing wins only if nothing was ticked.
- It costs 100 credits for each voter. Each supporter pays the smallest equal share that covers that, or all that they hold if that's less. I never pay for an outing that I didn't tick, or that didn't win.
- Each voter gains 100 credits when the vote is counted, and not before.
- Each supporter gets back just what they paid when the outing is canceled, and not before.
- Nothing else moves credits, so neither does booking a seat.
- Only I change my ticks, only while voting is open, and only among the outings on the ballot. My ballots and my credits are saved as mine.
- Only the committee lists outings and runs a vote, though a vote closes by itself. One vote is open at most, and after its deadline it can only be counted.
- A vote opens at least 3 days before its deadline. That deadline is never put earlier, and the vote isn't counted before it.
- On a clock that's right, a vote's deadline is at least 21 days after the last closing, so nobody gains credits more often than that.
- From 7 days after its leaving time or its closing, whichever is later, an outing is neither canceled nor moved, and what I paid for it stays paid.
- A vote's outings, its winner and what each member paid never change. Nor does the time of a closing or a cancellation, or the order that they're saved in.

The credits that I've earned equal those I've spent plus those I hold, and none of the three is negative. That's checked on every change, and proved for closing and canceling, the two steps that move credits. Neither of those can get stuck, short of a total too large for 64 bits or the store's own limits (src/settling_success.stet).

### Seats
The *handout* is when seats are first given out. In line, those with the most *misses*, or times left behind, come first, and then those who asked first.

These are proved for every change that the server can make, and checked too (src/booking_rules.stet):
- No outing has more seats taken than it has. I have one place on it at most, with one companion at most.
- Once booking has opened, only I ask for my place or add my companion.
- Only the committee opens booking or changes the number of seats, and an outing leaves after its handout.
- No place or number of seats changes once an outing has been canceled. The same goes once it has left, unless it's moved to a later day.
- From the handout until booking ends, no change to a booking leaves the first in line waiting if there's room for them and any companion.

These are checked on every change, and proved only for the code that changes one booking (src/seating.stet):
- Nobody is seated before the handout, or while someone ahead of them waits. A companion has their member's turn.
- I keep my seat and my turn unless I'm taken off the outing. Someone who asks later with more misses can still go ahead of me while I wait.
- Adding a companion costs me neither that seat nor that turn. But if I have no seat yet, I then need two, and may get none where one was free.

That code is also proved to add my companion if I have a place, with one exception: it refuses if I'm seated alone, and the outing is full or someone ahead of me waits. If the handout is overdue, as after a restart, which companions it refuses is only tested.

Two rules are checked and not proved. I'm only taken off an outing if I give up my place or am disabled. Booking opens with nobody in line, 48 hours before its handout.

Counting my misses from my past trips is proved. Finding those trips, and so whether a line starts with the right misses, is only tested.

### Accidents
It's proved that no screen does any of these until that same press has asked a question and got a yes (site/src/app.stet): disabling a member, adding a companion to my place or dropping one, giving up my place, declining an idea, removing an outing from the list, calling off a vote, or canceling an outing. What each question says, and that the yes is used for the member, outing or idea that it names, are only tested. Asking for two seats at the start has no question, and the server doesn't require one of a caller who goes around the page.

It's checked on every change, and not proved, that nobody but me changes my name to another, even while I'm only invited. That inviting someone under another name is refused with its reason, and leaves the first invitation's link and role alone, is only tested.

### Privacy
The winner, the number of voters and my own share can give away other people's ticks, or who voted. No proof hides that, and NOTES.md has examples. Apart from those three, these are proved (src/privacy.stet):
- Whatever my role, what I can look up doesn't depend on another member's ticks or credits, or on which other members voted. Nor does the reply when I tick, call off a vote or cancel an outing.
- What I'm shown of seats and misses doesn't depend on anyone's ticks or credits, my own included.

Those proofs leave out signing in, the list of people, the replies to other changes, and any query that's added and not listed in that file. Those are tested on the whole server, by changing one member's secret and comparing what others are sent. It's also only tested that seats are given without regard to ticks or credits, that mail and the log name no voter, and that members aren't sent each other's names or misses. How long a reply takes is neither proved nor tested, and whoever runs the server can read its files.

The compiler also checks that only closing, canceling and the rules can open someone else's ballot or balance. Closing and canceling are proved to save nothing public but the result and when it came. New code could still compare a ballot with a guess, or close a copy of a vote.

### Only tested
- That a valid request is accepted, such as a tick just before the deadline, and that a refusal gives its reason.
- That a tick or a request for seats is saved as I sent it, and that each button does what it says.
- That the balance, statement, results, line and passenger list which are shown match what's saved, and are in order.
- That groups who each tick only their favorite get turns in proportion to their sizes, and that a ballot lists the outings that have waited longest first.
- That a vote closes and seats are handed out on time, and that a disabled member loses their places.
- Who is emailed and when, including that adding a companion sends no mail, and that no invitation to a vote goes out from its deadline on.
- Signing in, giving roles, races, crashes, lost replies and everything on the page, such as the advice on ticking and the committee's prompt to open booking.

The winners, balances, statements, seats and misses are compared with a plain model.

### Where the proofs stop
They trust the store to keep what's saved, and the sign-in to say who is calling and in what role. Those about totals, and about saved rows agreeing with each other, assume that the server began empty. Data from another release is checked as the server starts, but its votes aren't counted again or held to the limits on dates.

## Finding your way
- share/count.stet is the count. The server closes votes with it, and the page's worked example runs it too.
- src/state.stet is what's saved, src/rules.stet how it may change, and src/access.stet who may see it. src/settling.stet is the only code that moves credits. The files that end in _rules spell out the rules, and privacy.stet and settling's parts hold proofs that never run. Most other files in src/ export what the page calls.
- src/seating.stet is one outing's seats and line, and src/misses.stet works out who has been left behind.
- site/src/ is the page, which starts in app.stet.

The page uses Stet's look, data_table, dialog, toasts, menus, icons and avatar. It leaves out tabs, since each of the committee's sections has its own address, and so is a link. It leaves out combobox's MultiSelect, since outings are easier to pick with their descriptions in view, and tooltips, since many members use a touch screen. The passenger list and the line are numbered lists and not data tables, since each has one column in a fixed order, and a data table draws only a page or a window of its rows.

## Putting it online
Stet's pages are experimental.

For a hosting service, run `stet release --verify --target x86_64-linux-gnu` and then `stet deploy docker`, which adds a Dockerfile and out/backup. Ship everything in out/, and give it these settings. `stet doc DEPLOY BACKUPS` has the rest.
- HOST=0.0.0.0 serves other machines, and PORT is 8080 by default. HOSTS lists the names that people call it by, separated by commas, such as notes.example.com or a router's nas.lan or nas.fritz.box. The server refuses any other, apart from an address or a local name such as localhost.
- STET_BEHIND_PROXY=https says that a proxy in front of it handles TLS. With no proxy, as on a local network, set it to `none`. Passwords and cookies then travel unencrypted.
- DATA is the folder that it saves in, which has to be on a disk that lasts. After the first start, set DATA_THERE=1, so that it won't start empty if that disk is missing. Back it up with `out/backup --from FOLDER --to NEW_FOLDER`, and never with cp.
- ADMIN_EMAIL and ADMIN_PASSWORD add an admin. Use an address that's yours, since its mail can reset the password. If no admin can sign in, a new address adds another.
- SMTP is the mail relay's HOST:PORT, and SMTP_LOGIN is user:password@HOST if it needs a login. MAIL_FROM is the sender's address, and SITE_URL is where a mail's links lead. Without these, nobody can be invited.
