# Everyone's Turn

A senior center's monthly vote on outings, in which those who keep losing get their turn. Members privately tick the outings that they'd enjoy. When the vote closes, each voter gains 100 credits, the outing with the most credit behind it wins, and those who ticked it share its cost. Everyone else saves up, and counts for more next time.

Members then ask for seats on the outing that won. Requests gather for 48 hours, and if the bus is full, those who were left behind come first next time. A member can add a companion later, and keeps their place. The committee can print a passenger list.

Members also get a statement of their credits, a worked example, a way to suggest outings, and an email when there's news. The committee keeps the list of outings, runs the votes and invites members. NOTES.md has the rules, and any open question.

## What the committee is trusted with
The committee can't close a vote early, give members under 3 days to vote, hold closings under 21 days apart, or cancel or move an outing from 7 days after it leaves (or after its closing, if that's later). The app still trusts it:
- To invite each member once, and only real ones, and to disable only those who have left. A disabled member can't vote.
- To open a vote each month, and to offer a fair ballot.
- To call off a vote only if it was a mistake, and to put a deadline later only for a good reason. It sees the turnout as it decides, and may know who has just voted.
- To give an outing its true date, and to move or cancel only one that didn't happen. Until an outing is final, the app can't tell whether the bus left, and each move starts the 7 days again. Canceling or moving a trip that took place also takes away the misses that it gave.
- To open booking in good time, with the true number of seats. Disabling a member takes away their seat.

Admins give roles, and can demote or disable each other. Every limit goes by the server's clock, so whoever runs the server is trusted to keep that right.

## Starting it

    ADMIN_EMAIL=you@example.com ADMIN_PASSWORD=a-long-password stet run --watch

That needs Node 22.15 or later. Open http://127.0.0.1:8081 and sign in as that admin. Under Committee, add two outings, invite some members and open a vote. `stet run` prints each invitation's link in place of mailing it. The server also starts with no settings, but nobody can get in until there's an admin.

`stet test` runs the tests, `stet prove` the proofs, and `stet accept` records the saved types after they change.

## What's proved, and what's tested

**Proved for every mutation and job** (src/rules.stet), and checked again as each change is saved:
- The winner is the outing on the ballot with the most credit behind it, going by the saved ticks and balances. A tie goes to the one that's listed first, and nothing wins only if nothing was ticked.
- Its supporters pay the smallest equal share that covers the cost, or all that they hold if that's less. I never pay for an outing that I didn't tick, or that didn't win.
- Once a vote is counted, each of its ballots has earned 100 credits, and none has before that.
- Once an outing is canceled, each ballot has had back just what it paid, and none has before that.
- I've earned just what my ballots gave me, and spent just what I paid and didn't get back. So nothing else moves credits.
- Only I change my ticks, only while voting is open, and only among the outings on the ballot. My ballots and my account are saved as mine.
- Only the committee lists outings and runs a vote, apart from its closing on time. One vote is open at most, and once it's due it can only be counted.
- A vote opens at least 3 days before its deadline. That deadline is never put earlier, and the vote isn't counted before it.
- A vote opens with a deadline at least 21 days after the last closing, leaving out any that's dated in the future. With the two rules above, that keeps credits 21 days apart on a clock that's right.
- From 7 days after its leaving time or its closing, whichever is later, an outing is neither canceled nor moved, and what I paid for it stays paid.
- A vote's outings, its winner and what each member paid never change. A closing or a cancellation is given the server's time and a number, and keeps both.

**Proved for closing and canceling** (src/settling_success.stet): my credits earned equal those spent plus those held, and none of those is negative. An account's type checks that whenever one is made, and it's proved that neither step can trip that check or loop forever, from any rows that the rules above allow. That leaves out a total too large for 64 bits, and the store's own limits. Nothing else saves an account today. New code that did would only be checked as it ran.

**Proved of seats for every mutation and job** (src/booking_rules.stet), and checked again as each change is saved:
- No outing has more seats taken than it has. Places are saved by member, so I can't have two on one outing.
- Only I add my companion, and a place has room for just one.
- Only the committee opens booking or changes the seats, and an outing leaves after its handout.
- No place or number of seats changes once an outing has left or been canceled, unless it's moved.
- From the handout until booking ends, no change leaves the first in line waiting if their party fits.

**Proved of the code that changes one booking** (src/seating.stet): nobody is seated before the handout, or while someone ahead of them waits, which goes for a companion too. I keep my place in line and my seat unless the change removes me by name, so adding a companion costs me neither. For the server as a whole, those are checked on every change and not proved. So is it that only I or my being disabled can remove me, and that a booking opens with a handout 48 hours later and the misses as they stand.

That code is also proved to give me my companion unless it refuses, and to refuse just when I'm seated alone, and the outing is full or someone ahead of me waits. When it refuses during a handout that's running late is only tested. Counting misses from my past trips is proved, and finding those trips is only tested.

**Privacy.** Ballots and accounts are private rows. The compiler checks that only settling, the rules and one function can open them, and that only closing and canceling call settling. It doesn't stop other code from comparing a row with a guess, or from closing a vote on a copy of the rows. These are proved:
- That function opens only the given user's own rows, and settling saves nothing outside the private rows but the result and its time.
- Changing what's in another member's ballot or account changes nothing that I'm sent, whatever my role, and no refusal either (src/privacy.stet). Nor does it change if someone else voted in that member's place. That covers each query that takes the saved rows, and the replies to ticking, calling off and canceling. A new export isn't covered until it's listed there.
- What I'm shown of seats and misses is the same whatever is in anyone's ballot or account, my own included. That the changes to a booking ignore those too is only tested.

That proof starts from a vote's turnout, its result and my own payment as they are, so it doesn't hide what those give away. Nor does it cover signing in, the list of people, the other mutations or how long a reply takes. All but the last are tested on the whole server, as is any new export, with secrets that differ in which outing, how many, "None of these for me", which outing is ahead, a balance carried into a later vote, and who voted. That the log names no voter is only tested, and whoever runs the server can read its files.

**Where the proofs stop.** They take the store's word for its tables, and the sign-in's for who is calling. Those about totals and about rows agreeing start from an empty server. Rows that another release saved are only checked, as the server starts, and that doesn't count their votes again or hold them to the limits on dates.

**Only tested:** that a valid request is accepted, such as a tick just before the deadline, that a refusal gives its reason, that the balance, statement and results which I'm shown match my saved rows, that those numbers put a statement in order, and that a tick is saved as I sent it. So are that groups get turns in proportion to their sizes, the order of a ballot, closing on time, email, signing in, races, crashes, lost replies and everything on the page. So is it that a disabled member loses their places, that the handout comes on time, that adding a companion sends no mail, that the committee is prompted just when it could open booking, that the line and passenger list which are shown match the saved places, and that members aren't sent each other's names or misses. The winners, balances, statements, seats and misses are compared with a plain model.

## Finding your way
- share/count.stet is the count. The server closes votes with it, and the page's worked example runs it too.
- src/state.stet is what's saved, src/rules.stet how it may change, and src/access.stet who may see it. src/settling.stet is the only code that moves credits. The files that end in _rules spell out the rules, and privacy.stet and settling's parts hold proofs that never run. Most other files in src/ export what the page calls.
- src/seating.stet is one outing's seats and line, and src/misses.stet works out who has been left behind.
- site/src/ is the page, which starts in app.stet.

The page uses Stet's look, data_table, dialog, toasts, menus, icons and avatar. It leaves out tabs, since each of the committee's sections has its own address, and so is a link. It leaves out combobox's MultiSelect, since outings are easier to pick with their descriptions in view, and tooltips, since many members use a touch screen. The passenger list and the line are numbered lists and not data tables, since each has one column in a fixed order, and a data table draws only a page or a window of its rows.

## Putting it online
Stet's pages are experimental.

For a hosting service, run `stet release --verify --target x86_64-linux-gnu` and then `stet deploy docker`, which adds a Dockerfile and out/backup. Ship everything in out/, and give it these settings. `stet doc DEPLOY BACKUPS` has the rest.
- HOST=0.0.0.0 serves other machines, and PORT is 8080 by default. HOSTS lists the names that people call it by, separated by commas, such as notes.example.com or a router's nas.lan or nas.fritz.box. The server refuses any other, apart from an address or a local name such as localhost.
- STET_BEHIND_PROXY=https says that a proxy in front of it handles TLS. With no proxy, as on a local network, set it to `none`. Passwords and cookies then travel unencrypted.
- DATA is the folder that it saves in, which has to be on a disk that lasts. After the first start, set DATA_THERE=1, so that it won't start empty if that disk is missing. Back it up with `out/backup --from FOLDER --to NEW_FOLDER`, and never with cp.
- ADMIN_EMAIL and ADMIN_PASSWORD add an admin. Use an address that's yours, since its mail can reset the password. If no admin can sign in, a new address adds another.
- SMTP is the mail relay's HOST:PORT, and SMTP_LOGIN is user:password@HOST if it needs a login. MAIL_FROM is the sender's address, and SITE_URL is where a mail's links lead. Without these, nobody can be invited.
