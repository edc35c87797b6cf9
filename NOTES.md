# Notes

## Open questions
There are none.

## Rules that must always hold

### Who may see and do what
- A **visitor** sees how the vote works, and can sign in. Nobody joins without an invitation.
- A **member** sees each vote's outings, dates, winner and number of voters. They tick outings,
  suggest new ones, ask for seats, and see their own ticks, credits, places and misses. They see how
  many seats are taken, but nobody else's name or misses.
- The **committee** are members too. They also keep the list of outings, open and call off
  votes, change dates, cancel outings, and invite and disable members. They open booking, set the
  number of seats, and see who is seated and who is waiting.
- An **admin** is on the committee, and also gives out roles.
- Inviting someone never changes or ends an invitation under another name.
- The page disables nobody, adds no companion to my place and declines no idea until that's confirmed.
- Nobody but me is shown my ticks, my balance or whether I voted, whatever their role.
- Nobody is shown a total of ticks or credits, not even the committee. In a small group, the credit
  behind an outing can be one person's balance.
- Everyone sees the winner and how many voted. Those, and the size of one's own share, can still give
  ticks away. That's likeliest when few vote, but it can happen at any turnout: if I hold more than
  100 and pay just 100, every voter ticked the winner. The turnout can likewise give away who voted,
  as when everyone has.
- Nobody changes my ticks but me, and I can only do so while voting is open.
- I can only tick an outing that's on the ballot, and it counts once.

### Credits
- A voter is a member who ticked something, or who said "None of these for me". Someone who doesn't
  take part gains nothing from that vote, and keeps what they have.
- When a vote closes, everyone who voted gains the same 100 credits, once.
- The outing with the most credit behind it wins.
- It costs as many credits as the closing handed out, which is 100 for each voter. If its supporters
  hold less than that, it costs all that they hold. The committee sets no price in credits.
- I never pay for an outing that I didn't tick, or for one that didn't win.
- Those who ticked the winner pay the same share, or all that they hold if that's less.
- The credits that I've earned always equal those I've spent plus those I hold.
- My balance is never negative.
- Canceling an outing returns exactly what I paid for it, once.
- Once an outing is final, what I paid for it stays paid.
- Nothing else moves credits. Nobody can give, take or edit them.

### Votes
A day is 24 hours.
- Only one vote is open at a time.
- I can vote until the deadline that I was first shown, unless the vote is called off or my account
  is disabled. Only its deadline closes a vote, and there's no least turnout.
- A deadline is at least 3 days after the vote opens. It can be put later, and never earlier.
- A vote opens with a deadline at least 21 days after the last closing, whether or not that had a
  winner, and even if its outing was canceled. So on a clock that's right, no vote gives me credits
  within 21 days of the last closing. A vote that was called off isn't a closing.
- The outings on a ballot never change once it's open, so a tick means what it meant when it was made.
- A result never changes. The outing can be canceled, but another never takes its place.
- From 7 days after its leaving time or its closing, whichever is later, an outing is final: it can be
  neither canceled nor moved.
- Once a vote's deadline has passed, it can't be extended or called off.
- I'm never mailed an invitation to a vote once voting has ended, which it has from its current
  deadline on, even if it's still to be counted.
- The time of a closing or a cancellation never changes, nor its place in the order. Once a vote has
  ended, the only date that can be moved is that of an outing which is still on.

### Seats
- Booking opens once on a chosen outing, with 1 to 500 seats. Its *handout* is 48 hours later, and
  nobody has a seat before that. The outing leaves after the handout, however it's moved.
- No outing has more seats taken than it has, and I have one place on it at most. A place is for me
  alone, or for me and a companion.
- Only I ask for my place, add or drop my companion, or give up my place. I have one companion at
  most. Asking again changes nothing, and a request after giving up is a new one.
- Adding a companion never costs me my seat or my place in line. My request still dates from when I
  first asked.
- Once I have a seat, I keep it unless I give it up, I'm disabled or the outing is canceled.
- Those with the most misses come first in line, and then those who asked first. A line uses the
  misses as they stood when its booking opened.
- Nobody is given a seat while someone ahead of them waits, and a companion has their member's turn.
  From the handout until booking ends, the first in line never waits if their party fits. A pair is
  never split, or passed over by anyone behind them.
- I have a miss for each outing that left while I was waiting on a request made before its handout. An
  outing that leaves with me seated clears my earlier misses. A canceled outing does neither.
- From the leaving time, or a cancellation, no place or number of seats changes. A move keeps the
  seats and the line. An outing that's moved after its day hasn't left, and booking works again.
- A disabled member loses their place on every outing that's still to leave, and enabling them doesn't
  restore it.
- Booking moves no credits, and never depends on ticks, balances or who voted.

## Other rules
- A tick counts with the voter's whole balance, this closing's 100 included, behind every outing
  that they ticked. They pay if any of those wins, so each screen that advises on ticking says how to
  save up for a favorite, which is to tick only that.
- Shares are rounded up to a whole credit, so that supporters pay alike. An outing can so collect a
  few credits over its cost.
- A ballot lists the outings that have waited longest for a turn first, as of the day that it opens,
  and a tie goes to the one that's listed first. An outing's wait starts from its latest trip, even
  one that's still to come. A canceled outing hasn't had its turn.
- A vote needs at least two outings. Its outing has to leave after its deadline, and within a year.
- The 21 days run from when the last vote was counted, which is after its deadline if the server was
  down. A closing that's dated in the future is passed over for the one before it. If its date comes
  before another vote has closed, the server can't tell that it was wrong, and it counts from then.
- The 3 days and the 21 days are only tested as a vote opens. So a vote that opened before there were
  such limits closes at the deadline that it has, which can be put later by any amount.
- The form that opens a vote rounds the earliest deadline up to a whole minute. It suggests 5 PM a
  week after that, and an outing 11 days later at 10 AM.
- Unticking everything still counts as voting. If nobody ticks anything, nothing wins, and the
  voters still gain their credits.
- A statement lists closings and refunds in the order that they happened, even if the server's clock
  gave one of them a wrong date.
- A vote that's called off is never counted, and moves no credits.
- Until it's final, an outing can be canceled or moved even after its day, and a move starts the 7
  days again. If it's canceled, everyone keeps the credits that its vote gave them.
- If a fast clock dated a closing in the future, its outing isn't final until 7 days after that date.
- A request after the handout takes its place in line by its misses too, so it can go ahead of those
  who are waiting. It never takes a seat from anyone.
- If the handout is late, as after a restart, it's made before any other change to that booking.
- If the server is down from before the handout until the outing has left, nobody is seated, and those
  who asked get a miss. Moving the outing then hands the seats out at once.
- If I have a seat, a companion that I add gets one at once, with no mail. That may be the last seat,
  while a pair who are behind me wait. If the outing is full, or someone ahead of me waits, it's
  refused with the reason, and I keep my seat.
- Adding a companion when I have one changes nothing, even if the outing is full. It's refused if I
  have no place, or booking has ended.
- The question before adding a companion names the outing. If I have no seat yet, it says that I'll
  then need two, and may get none where one was free. Asking for one seat or two takes one press.
- Misses go by the order in which outings left, and not that of their votes. If two leave at the same
  moment, a seat on one doesn't clear a miss on the other.
- Someone who is disabled after an outing left stays on its list. If it's then moved while they're
  still disabled, they lose that place.
- While a vote is open, a line above the ballot says where I stand on each outing that's being booked,
  even if I haven't asked, and leads to its card.
- The committee's first screen starts with a line for each outing on which booking could be opened
  now, which leads to its seats. So it goes 48 hours before the outing leaves, even if nobody acted.
- A canceled outing keeps its lists as they were, for the committee to see.
- I'm not shown my place in line until the handout, since those who ask later may go ahead of me. The
  committee sees the order all along, but nobody's misses.
- The credits chart labels each bar with its month and day.
- An invitation is refused if its address has an unaccepted one under another name, even one that has
  expired or been disabled. The reason names who was invited. Names are compared without regard to
  capitals, spaces at the ends, or whether an accent was typed as a character of its own.
- Inviting the same name again ends the old link and sends a new one. The invitation takes the role
  and the spelling that were given last.
- The question before disabling names the member. It says that they'll be signed out and lose their
  places, and that enabling them won't bring those back. Enabling asks nothing.
- A disabled member keeps their credits, and a ballot that they've already cast still counts.
- A suggestion is seen by its author, and by the committee with the author's name. A member can have
  five waiting for an answer. The question before declining one names it.
- The server's log never says who voted, or how. It says who opened, moved or called off a
  vote, and who canceled an outing.
- A member stays signed in for a year, unless they sign out or stay away for 100 days.
- Members are emailed when a vote opens, and when an outing is chosen, moved or canceled, unless they
  turn that off. Everyone gets the same words. A mail that's held up isn't sent if it would invite
  them to a vote that has ended, or announce an outing that has since been canceled.
- The same choice covers the mail to everyone when booking opens, and to me alone when I get a seat.
  If one is held up, it isn't sent once booking has ended, or if I no longer have a seat.
- A mail counts as sent once the relay has all of it. The relay may deliver it later.
