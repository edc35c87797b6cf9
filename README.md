# Everyone's Turn

A senior center's monthly vote on outings, in which those who keep losing get their turn. Members privately tick the outings that they'd enjoy. When the vote closes, each voter gains 100 credits, the outing with the most credit behind it wins, and those who ticked it share its cost. Everyone else saves up, and counts for more next time.

Members also get a statement of their credits, a worked example, a way to suggest outings, and an email when there's news. The committee keeps the list of outings, runs the votes and invites members. NOTES.md has the rules, and the questions that the brief left open.

## Starting it

    ADMIN_EMAIL=you@example.com ADMIN_PASSWORD=a-long-password stet run --watch

That needs Node 22.15 or later. Open http://127.0.0.1:8081 and sign in as that admin. Under Committee, add two outings, invite some members and open a vote. `stet run` prints each invitation's link in place of mailing it. The server also starts with no settings, but nobody can get in until there's an admin.

`stet test` runs the tests, `stet prove` the proofs, and `stet accept` records the saved types after they change.

## What's proved, and what's tested

**Proved for every mutation and job** (src/rules.stet), and checked again as each change is saved:
- I never pay for an outing that I didn't tick, or that didn't win.
- Once a vote is counted, each of its ballots has earned 100 credits, and none has before that.
- Once an outing is canceled, each ballot has had back just what it paid, and none has before that.
- Only I change my ticks, and only while voting is open.
- Only the committee lists outings and runs a vote, apart from its closing on time. One vote is open at most. Its outings, its winner and what each member paid never change.

**Proved for the code that counts and settles** (share/count.stet and src/settling.stet):
- Given the voters' ticks and credits, no outing has more credit behind it than the winner. Its supporters' share is the smallest that covers the cost, and nobody pays more than they hold. Gathering those ticks and credits from the saved rows is only tested, against a plain model. So is breaking a tie.
- Closing adds 100 to each voter's balance, and takes off just what their ballot says they paid. Canceling adds just that back. Neither touches anyone else's.

**Checked on every change, and not proved:** my credits earned equal those spent plus those held, none of those is negative, and they match my ballots. A change that broke this would save nothing.

**Privacy.** Ballots and accounts are private rows. The compiler checks that only settling, the rules and one function can look inside them, and that function is proved to open only the given user's own. That no reply gives another member or an admin my ticks or my balance, beyond what the winner shows, is tested. Whoever runs the server can read its files.

**Only tested:** that groups get turns in proportion to their sizes, closing on time, the statement, email, accounts, races, crashes, lost replies and everything on the page.

The app trusts the committee to invite each member once, and to offer a fair ballot. Admins give roles, and can demote or disable each other.

## Finding your way
- share/count.stet is the count. The server closes votes with it, and the page's worked example runs it too.
- src/state.stet is what's saved, src/rules.stet how it may change, and src/access.stet who may see it. src/settling.stet is the only code that moves credits. Most other files in src/ export what the page calls.
- site/src/ is the page, which starts in app.stet.

The page uses Stet's look, data_table, dialog, toasts, menus, icons and avatar. It leaves out tabs, since each of the committee's sections has its own address, and so is a link. It leaves out combobox's MultiSelect, since outings are easier to pick with their descriptions in view, and tooltips, since many members use a touch screen.

## Putting it online
Stet's pages are experimental.

For a hosting service, run `stet release --verify --target x86_64-linux-gnu` and then `stet deploy docker`, which adds a Dockerfile and out/backup. Ship everything in out/, and give it these settings. `stet doc DEPLOY BACKUPS` has the rest.
- HOST=0.0.0.0 serves other machines, and PORT is 8080 by default. HOSTS lists the names that people call it by, separated by commas, such as notes.example.com or a router's nas.lan or nas.fritz.box. The server refuses any other, apart from an address or a local name such as localhost.
- STET_BEHIND_PROXY=https says that a proxy in front of it handles TLS. With no proxy, as on a local network, set it to `none`. Passwords and cookies then travel unencrypted.
- DATA is the folder that it saves in, which has to be on a disk that lasts. After the first start, set DATA_THERE=1, so that it won't start empty if that disk is missing. Back it up with `out/backup --from FOLDER --to NEW_FOLDER`, and never with cp.
- ADMIN_EMAIL and ADMIN_PASSWORD add an admin. Use an address that's yours, since its mail can reset the password. If no admin can sign in, a new address adds another.
- SMTP is the mail relay's HOST:PORT, and SMTP_LOGIN is user:password@HOST if it needs a login. MAIL_FROM is the sender's address, and SITE_URL is where a mail's links lead. Without these, nobody can be invited.
