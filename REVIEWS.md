# Reviews

## 2027-01-09, at 4038f74

### What I tried
- **The built server,** with 700 members, 30 outings and 500 seats: 16 callers at once ticking, asking, adding companions and giving up, with a kill after each stage. The winner, balances, head count and line were right, and no call took over 30 ms. Strangers and members were refused the committee's lists. To save waiting days, a copy with shorter limits opened the vote and the booking, and the committed build did the rest.
- **Scenes:** double clicks, a lost reply across a restart, late requests, dialogs left open as a vote opens or closes, moving an outing in New York time, bad numbers of seats, control characters in titles, an address invited again in other capitals, signing out and pressing Back, 15 votes in a row, and outages of mail.
- **Chromium:** the line above the ballot on a phone, printing 426 names in dark mode, and what my open page receives while someone else ticks, which is just the new turnout.

### Bugs
One, and it's small.

**1. After a restart, held-up mail invites members to a vote whose deadline has passed.**
- **Input:** On 1 March the mail relay is down, and the committee opens a vote that closes on 5 March at 17:00. A minute later the server stops. It starts again on 6 March at 09:00, with the relay working. In a scene, that's `set_peer("smtp", :down)`, `committee.open(at("03-05 17:00"), at("03-15 09:00"))`, `wait(1m)`, `kill()`, `move_clock` to 6 March, `set_peer("smtp", :ok)` and `start([])`.
- **Right answer:** No invitation goes out. NOTES.md says that a mail that's held up "isn't sent if it would invite them to a vote that has ended", and nobody can tick after the deadline.
- **What it did:** At 09:00 on 6 March, 16 hours after the deadline, it mailed members "Where shall we go next?", with "A new vote is open. Tick each outing that you'd enjoy". The built server did so on each of 5 starts from one saved folder: 4 of 21 members got the invitation, as well as the mail that named the winner.

### For the owner to decide
I saw each of these. None breaks a rule in NOTES.md, but each could hurt a member.
- **Disabling a member takes their seat with no warning.** "Disable their account" asks nothing, and doesn't mention seats. I disabled Bob and enabled him a second later. Dee had his seat, he wasn't even in line, and he got no mail.
- **A companion can cost a waiting pair their trip** (the second open question in NOTES.md). Ann and Bob have 2 of 3 seats, and Cy waits with a companion. Ann adds hers, and then Bob gives up. The bus leaves with a seat empty, and without Cy, who would otherwise have had both.
- **A pair who can never fit hold up everyone.** Five members ask for an outing's one seat, and the first adds a companion. Nobody is seated, and all five get a miss.
- **A full outing offers "Add a companion", and then refuses it** (the first open question). The member can't wait for a second seat without giving up their own.
- **A vote can be opened for an outing that leaves too soon to be booked.** One that closes on 5 March at 17:00 and leaves on 7 March at 09:00 is accepted. Its supporters pay, their card says "Booking isn't open yet", and the committee gets no prompt. Booking is refused until the outing is moved.
- **Mail is dropped after 3 days without a relay,** which NOTES.md doesn't say. After 70 hours, a seated member was still told that her outing was canceled. After 74 hours she never was.
- **Canceling a trip after its day wipes the misses that it gave,** so a member who was left behind loses their turn.
- **My own share can give away everyone's tick.** With 200 credits behind the winner, Ann paid 100, which tells her that every voter ticked it.
