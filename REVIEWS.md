# Reviews

## 2027-01-09, at 4038f74

### What I tried
- **The built server,** with 700 members, 30 outings and 500 seats: 16 callers at once ticking, asking, adding companions and giving up, with a kill after each stage. The winner, balances, head count and line were right, and no call took over 30 ms. Strangers and members were refused the committee's lists. To save waiting days, a copy with shorter limits opened the vote and the booking, and the committed build did the rest.
- **Scenes:** double clicks, a lost reply across a restart, late requests, dialogs left open as a vote opens or closes, moving an outing in New York time, bad numbers of seats, control characters in titles, an address invited again in other capitals, signing out and pressing Back, 15 votes in a row, and outages of mail.
- **Chromium:** the line above the ballot on a phone, printing 426 names in dark mode, and what my open page receives while someone else ticks, which is just the new turnout.

### Bugs
One, and it's small.

**1. After a restart, held-up mail invites members to a vote whose deadline has passed.**
- **Input:** On 1 March the mail relay is down, and the committee opens a vote that closes on 5 March at 17:00. A minute later the server stops. It starts again on 6 March at 09:00, with the relay working. In a scene, that's `set_peer("smtp", :down)`, `committee.open(at("03-05 17:00"), at("03-15 09:00"))`, `wait(1m)`, `kill()`, `move_clock` to 6 March, `set_peer("smtp", :ok)` and `start([])`.
- **Right answer:** No invitation goes out. NOTES.md says that a mail that's held up "isn't sent if it would invite them to a vote that has ended", and nobody can tick after the deadline.
- **What it did:** At 09:00 on 6 March, 16 hours after the deadline, it mailed members "Where shall we go next?", with "A new vote is open. Tick each outing that you'd enjoy". The built server did so on each of 5 starts from one saved folder: 4 of 21 members got the invitation, as well as the mail that named the winner.

### For the owner to decide
I saw each of these. None breaks a rule in NOTES.md, but each could hurt a member.
- **Disabling a member takes their seat with no warning.** "Disable their account" asks nothing, and doesn't mention seats. I disabled Bob and enabled him a second later. Dee had his seat, he wasn't even in line, and he got no mail.
- **A companion can cost a waiting pair their trip** (the second open question in NOTES.md). Ann and Bob have 2 of 3 seats, and Cy waits with a companion. Ann adds hers, and then Bob gives up. The bus leaves with a seat empty, and without Cy, who would otherwise have had both.
- **A pair who can never fit hold up everyone.** Five members ask for an outing's one seat, and the first adds a companion. Nobody is seated, and all five get a miss.
- **A full outing offers "Add a companion", and then refuses it** (the first open question). The member can't wait for a second seat without giving up their own.
- **A vote can be opened for an outing that leaves too soon to be booked.** One that closes on 5 March at 17:00 and leaves on 7 March at 09:00 is accepted. Its supporters pay, their card says "Booking isn't open yet", and the committee gets no prompt. Booking is refused until the outing is moved.
- **Mail is dropped after 3 days without a relay,** which NOTES.md doesn't say. After 70 hours, a seated member was still told that her outing was canceled. After 74 hours she never was.
- **Canceling a trip after its day wipes the misses that it gave,** so a member who was left behind loses their turn.
- **My own share can give away everyone's tick.** With 200 credits behind the winner, Ann paid 100, which tells her that every voter ticked it.

## 2027-01-09, at 2329057
A second review of the same code, which looks where the first didn't.

### What I tried
- **A long history:** 200 members and 40 votes, each with 70 requests for 40 seats, and six outings canceled. Every winner and passenger list matched a model written apart from the code, as did each final balance and count of misses. An uncommitted copy with shorter limits ran the votes, and the committed build read the result.
- **The built server's mail,** through a local relay: odd addresses, titles that look like SMTP, bad recipients among good ones, and a relay that refuses everything for a while. I also started it with no mail settings.
- **Its data folder:** each journal file cut short or removed, a flipped bit, a link to the folder, a missing folder and a second server. It either kept its data or refused to start.
- **Chromium:** ticking on a slow line before the script has come, double clicks and taps, each main screen's width on a 360-pixel phone, and a statement of 28 entries.
- **Scenes:** two members sharing a browser, a session that ends during a tick, a tick that's overtaken by its undoing, a full disk, a page left open through an outage, two people editing the same dates, and times that a clock change skips or repeats.

### Bugs
I found no new one. The code hasn't changed, so the bug above is still open.

### For the owner to decide
I saw each of these. None breaks a rule in NOTES.md, but each could hurt a member.
- **Ticking the favorite too can cost a minority every turn.** Three members tick Garden and two tick Museum, and Museum wins 4 of 10 votes. If the two tick both, it wins none, since they pay for Garden each time and never save up. The page says "Tick every outing that you'd enjoy", and the help answers "Does ticking more outings weaken my vote?" with "No", which is only true within one vote.
- **The mail that opens booking doesn't mention the 48 hours.** Bob asked five minutes after the handout. He was left behind and got no miss, so he has no better chance next time.
- **Nobody is mailed when a vote is called off.** Ann ticked in a vote that was to close on 10 March. The committee called it off, and opened one that closed on 5 March. She got only the usual "A new vote is open", her first screen said nothing of the old vote, and she gained no credits.
- **Inviting a couple at one address drops the first of them, with no warning.** I invited Ann Smith, and then Bob Smith before she had accepted. The page said that his invitation was on its way. Her link stopped working, and his name and role replaced hers.
- **A slow second press on "Ask for one seat" adds a companion.** "Add a companion" appears in the same spot, and asks nothing. A real double click is dropped, but a second press after 0.7 seconds took a second seat, by mouse and by touch. On "Decline", it declines the next member's idea too, which can't be undone.
- **Two bookings at once can leave the same member behind twice** (the rule that a line keeps the misses that it opened with). Garden's booking opened before Museum had left. Ann had the seat on both, and Bob waited for both, though he had a miss by the time Garden was to leave.
- **An outing that's removed and added again wins ties.** Garden had the latest trip, was listed afresh, and then won a tie against Museum, which had waited longer.
- **A member can take another's name.** Bob renamed himself "ann", and the committee's screen then had "ann" both seated and waiting, with nothing to tell them apart.
- **A vote that's counted after its outing's day still charges for it.** The server was down from before the deadline until the day after the outing. Ann paid 100 and was mailed "Museum won the vote". She only gets that back if the committee cancels it within 7 days.
