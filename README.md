# Everyone's Turn

This web app runs a senior center's monthly vote on outings, so that those who keep losing get their turn. Members privately tick the outings that they'd enjoy. Each voter gains 100 credits, the outing with the most credit behind it wins, and those who ticked it share its cost. Everyone else saves up, and counts for more next time.

Members then ask for seats on the outing that won. If the bus is full, those who were left behind come first next time. Members can also read a statement of their credits, suggest outings, and get an email when there's news. A committee lists the outings, runs the votes, invites the members and prints the passenger list.

## Running a vote
You need Stet, and Node 22.15 or later. Start the server from this folder:

    ADMIN_EMAIL=you@example.com ADMIN_PASSWORD=a-long-password stet run

It saves its data in the folder data/. Once it prints `ready 8080`, go on in a browser:

1. Open http://127.0.0.1:8080, and sign in as `you@example.com` with `a-long-password`.
2. Press **Committee**, and then **Outings**. Press **Add an outing**, name it Garden, and press **Save**. Add Museum in the same way.
3. Press **Votes**, tick Garden and Museum, and press **Open the vote**. The dates that it suggests will do.
4. Press **Vote** at the top, and tick Garden. The page says "Your vote is saved. You've ticked 1 outing."

To add two more voters:

5. Under **Committee** and **People**, invite Ann at `ann@example.com` and Bob at `bob@example.com`. With no mail settings, the server prints each invitation in your terminal. Its link starts with `http://127.0.0.1:8080/reset#`, and is printed in quotes.
6. Open Ann's link, without the quotes. Type a password, press **Set password** and **Sign in with it**, and sign in as Ann. Tick Garden.
7. Do the same with Bob's link, but tick Museum.

### What the count does to each balance
The vote closes by itself at its deadline, about ten days from now, and nobody can close it sooner. Each of the three voters then gains 100 credits. That puts 200 behind Garden and 100 behind Museum, so Garden wins. It costs 100 for each voter, which is 300. Its two supporters only hold 200, so they pay all of that, and owe nothing more.

| Voter | Ticked | Had | Gains | Pays | Has |
|-|-|-|-|-|-|
| You | Garden | 0 | 100 | 100 | 0 |
| Ann | Garden | 0 | 100 | 100 | 0 |
| Bob | Museum | 0 | 100 | 0 | 100 |

If everyone ticks the same next month, Bob's 200 ties with Garden's 200. Museum has waited longer, so it wins. Bob pays his 200, and you and Ann each keep 100.

## Words used here
- A *closing* is the moment when a vote is counted. That's its deadline, or later if the server was down.
- An outing is *final* from 7 days after it leaves, or 7 days after its closing if that's later.
- A *place* is one member's request to come on an outing, alone or with a companion. It either has its seats or waits in line.
- The *handout* is when seats are first given out, 48 hours after the committee opens booking.
- A *miss* is a time that a member asked before the handout, and was left behind. Those with the most misses come first in line, and then those who asked first.

In the rules, "I" is any member. NOTES.md has the rules in full, and any open question.

## Limits
- Mail is dropped after 3 days without a relay, which is the server that delivers it.
- Nobody is mailed when a vote is called off, or when its dates change while it's open.
- The mail that opens booking doesn't mention the 48 hours until the handout.
- A vote can be opened for an outing that leaves too soon to be booked. The committee then has to move the outing before it can open booking.
- A vote that's counted after its outing's day, because the server was down, still charges for it.
- An outing that's removed from the list and added again counts as never having had a turn.
- Two members may have the same name, and the passenger list doesn't tell them apart.
- There's one member to an email address, so a couple need an address each. An invitation holds its address even after its link has expired, until the committee withdraws it.

## What the committee is trusted with
The committee can't close a vote early, give members under 3 days to vote, hold closings under 21 days apart, or cancel or move an outing that's final. The app still trusts it:
- To invite each member once, and only real ones, and to disable only those who have left. A disabled member can't vote.
- To open a vote each month, and to offer a fair ballot.
- To call off a vote only if it was a mistake, and to put a deadline later only for a good reason. It sees the turnout as it decides, and may know who has just voted.
- To give an outing its true date, and to move or cancel only one that didn't happen. Until an outing is final, the app can't tell whether the bus left, and each move starts the 7 days again. Canceling or moving a trip that took place also takes away the misses that it gave.
- To open booking in good time, with the true number of seats. Disabling a member takes away their seat.

Admins give roles, and can demote or disable each other. Every limit goes by the server's clock, so whoever runs the server is trusted to keep that right.

## What's proved, checked and tested
- A *proved* rule holds for every input.
- A *checked* rule is enforced as the server runs, so a change that breaks it saves nothing.
- A *tested* rule has only been tried on examples.

In short, the count, the payments, the limits of 3, 21 and 7 days, and the number of seats taken are proved and checked. Privacy and the order of the line are partly proved. Mail, signing in and nearly all of the page are only tested. src/rules.stet leads to each checked rule.

### Credits and votes
**These are proved for every change, and checked:**
- The outing on the ballot with the most credit behind it wins, and a tie goes to the one that's listed first. There's always a winner, unless nothing was ticked.
- It costs 100 credits for each voter. Each supporter pays the smallest equal share that covers that, or all that they hold if that's less. I pay for no outing unless I ticked it and it won.
- Each voter gains 100 credits at the closing, and canceling returns just what each supporter paid. Nothing else moves credits.
- Only I change my ticks, only while voting is open, and only among the outings on the ballot. My ballots and credits are saved as mine.
- Only the committee lists outings and runs votes, and one vote is open at most.
- A deadline is at least 3 days after its vote opens and, on a clock that's right, 21 days after the last closing. It's never put earlier. The vote isn't counted before it, and can't be extended or called off after it.
- A final outing is neither canceled nor moved, and what I paid for it stays paid.
- A vote's outings, winner and payments never change. Nor do the times and the order of closings and cancellations.

**These are checked, and proved for closing and canceling,** the two steps that move credits. What I've earned equals what I've spent plus what I hold, and none of the three is negative. It's also proved that neither step can get stuck, short of a total too large for 64 bits or the store's own limits (src/settling_success.stet).

### Seats
**These are proved for every change, and checked:**
- No outing has more seats taken than it has. I have one place on it at most, with one companion at most.
- Once booking has opened, only I ask for my place or add my companion.
- Only the committee opens booking or changes the number of seats, and an outing leaves after its handout.
- No place or number of seats changes once an outing is canceled, or once it has left, unless it's then moved to a later day.
- From the handout until booking ends, no change to a booking leaves the first in line waiting if there's room for them and any companion.

**These are checked, but proved only for the code that changes one booking** (src/seating.stet):
- Nobody is seated before the handout, or while someone ahead of them waits. A companion has their member's turn.
- I keep my seat and my turn unless I'm taken off the outing, even if I add a companion. While I wait, though, someone with more misses can go ahead of me, and a companion means that I need two seats.

That code is also proved to add my companion if I have a place, unless I'm seated alone and either the outing is full or someone ahead of me waits. That proof leaves out a handout that's overdue. Counting my misses from my past trips is proved too.

**These are only checked.** I'm only taken off an outing if I give up my place or am disabled. Booking opens with nobody in line, 48 hours before its handout.

### Privacy
The winner, the number of voters and my own share can give away other people's ticks, or who voted. NOTES.md has examples. **Apart from those three, these are proved** (src/privacy.stet):
- Whatever my role, what I can look up doesn't depend on another member's ticks or credits, or on which other members voted. Nor does the reply when I tick, call off a vote or cancel an outing.
- What I'm shown of seats and misses doesn't depend on anyone's ticks or credits, even my own.

Those proofs leave out signing in, the list of people, the replies to other changes, and any new query that isn't listed in that file. Those are tested, by changing one member's secret and comparing what others are sent.

The compiler lets only closing, canceling and the rules open someone else's ballot or balance. Closing and canceling are proved to save nothing public but the result and when it came. New code could still compare a ballot with a guess, or close a copy of a vote. How long a reply takes is neither proved nor tested, and whoever runs the server can read its files.

### Accidents
**It's proved that the page asks first,** and gets a yes, each time that it does one of these (site/src/app.stet). The server doesn't ask a caller who goes around the page.
- It adds a companion to my place, drops one, or gives up my place.
- It disables a member, declines an idea, or removes an outing from the list.
- It calls off a vote, or cancels an outing.

**It's only checked** that nobody but me changes my name to another, even while I'm only invited.

### Only tested
- A valid request is accepted and saved as I sent it, and a refusal gives its reason. Inviting a second name at one address leaves the first invitation alone.
- The balances, statements, results and lists that are shown match what's saved, and are in order.
- Groups who each tick only their favorite get turns in proportion to their sizes, and a ballot lists the outings that have waited longest first.
- Votes close and seats are handed out on time, and a disabled member loses their places.
- My past trips are found, so that a line starts with the right misses. The right companions are refused when a handout is overdue.
- Seats are given without regard to ticks or credits. Mail and the log name no voter, and members aren't sent each other's names or misses.
- The right members are emailed, and only while the news is still true.
- Each button does what it says. Each question has the right words, and its yes is used for what it names.
- Signing in, roles and the rest of the page work, and races, crashes and lost replies do no harm.

The tests also compare winners, balances, statements, seats and misses with plain models.

### Where the proofs stop
They trust the store to keep what's saved, and the sign-in to say who is calling and in what role. Those about totals, and about saved rows agreeing with each other, assume that the server began empty. Data from another release is checked as the server starts, but its votes aren't counted again or held to the limits on dates.

## Working on the code
`stet test` runs the tests, `stet prove` runs the proofs, and `stet accept` records the saved types after they change. `stet run --watch` serves the page at http://127.0.0.1:8081, and updates it as you edit. The server also starts with no settings, but nobody can get in until there's an admin.

- share/count.stet is the count. The server closes votes with it, and the help page's worked example runs it too.
- src/state.stet is what's saved, and src/access.stet says who may see it. src/rules.stet says how it may change, with each subject's rules in a file that ends in _rules.
- src/settling.stet is the only code that moves credits. Its parts and src/privacy.stet hold proofs that never run.
- src/seating.stet is one outing's seats and line, and src/misses.stet works out who has been left behind.
- Most other files in src/ export what the page calls. The page is in site/src/, and starts in app.stet.
- src/kit.tests has the helpers that the tests share.

The page uses Stet's look, data_table, dialog, toasts, menus, icons and avatar. It leaves out tabs, since each of the committee's sections has its own address, and so is a link. It leaves out combobox's MultiSelect, since outings are easier to pick with their descriptions in view, and tooltips, since many members use a touch screen. The passenger list and the line are numbered lists and not data tables, since each has one column in a fixed order, and a data table draws only a page or a window of its rows.

## Putting it online
Stet's pages are experimental.

For a hosting service, run `stet release --verify --target x86_64-linux-gnu` and then `stet deploy docker`, which adds a Dockerfile and out/backup. Ship everything in out/, and give it these settings. `stet doc DEPLOY BACKUPS` has the rest.
- HOST=0.0.0.0 serves other machines, and PORT is 8080 by default. HOSTS lists the names that people call it by, separated by commas, such as notes.example.com or a router's nas.lan or nas.fritz.box. The server refuses any other, apart from an address or a local name such as localhost.
- STET_BEHIND_PROXY=https says that a proxy in front of it handles TLS. With no proxy, as on a local network, set it to `none`. Passwords and cookies then travel unencrypted.
- DATA is the folder that it saves in, which has to be on a disk that lasts. After the first start, set DATA_THERE=1, so that it won't start empty if that disk is missing. Back it up with `out/backup --from FOLDER --to NEW_FOLDER`, and never with cp.
- ADMIN_EMAIL and ADMIN_PASSWORD add an admin. Use an address that's yours, since its mail can reset the password. If no admin can sign in, a new address adds another.
- SMTP is the mail relay's HOST:PORT, and SMTP_LOGIN is user:password@HOST if it needs a login. MAIL_FROM is the sender's address, and SITE_URL is where a mail's links lead. Without these, nobody can be invited.
