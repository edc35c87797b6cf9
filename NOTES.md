# Notes

## Open questions
There are none.

## Rules that must always hold
README.md explains *closing*, *final*, *place*, *handout* and *miss*. A day is 24 hours.

### Who may see and do what
- A **visitor** sees how the vote works, and can sign in. Nobody joins without an invitation.
- A **member** sees each vote's outings, dates, winner and number of voters. They tick outings,
  suggest new ones, ask for seats, and see their own ticks, credits, places and misses. They see how
  many seats are taken, but nobody else's name or misses.
- The **committee** are members too. They also keep the list of outings, open and call off votes,
  change dates, cancel outings, and invite and disable members. They open booking, set the number of
  seats, and see who is seated and who is waiting, but nobody's misses.
- An **admin** is on the committee, and also gives out roles.
- Inviting someone never changes or ends an invitation under another name.
- The page needs a yes before it disables a member, adds a companion to my place or drops one, gives
  up my place, declines an idea, removes an outing, calls off a vote or cancels an outing.
- Nobody but me is shown my ticks, my balance or whether I voted, whatever their role, and the log
  never says. Nobody is shown a total of ticks or credits, since that can be one person's.
- The winner, the number of voters and my own share can still give ticks away, at any turnout. If I
  hold more than 100 and pay just 100, every voter ticked the winner. The turnout can likewise give
  away who voted, as when everyone has.
- Only I change my ticks, and only while voting is open. I can only tick an outing that's on the
  ballot, and it counts once.

### Credits
- A voter is a member who ticked something, even if they then unticked it, or who said "None of
  these for me". At the closing, each voter gains the same 100 credits, once, even if nothing wins.
  Anyone else gains nothing, and keeps what they have.
- The outing with the most credit behind it wins. A tick counts with the voter's whole balance, this
  closing's 100 included, behind every outing that they ticked.
- The winner costs 100 credits for each voter, or all that its supporters hold if that's less. They
  pay the same share, rounded up to a whole credit, or all that they hold if that's less.
- I never pay for an outing that I didn't tick, or for one that didn't win.
- The credits that I've earned equal those I've spent plus those I hold, and my balance is never
  negative.
- Canceling an outing returns exactly what I paid for it, once, and I keep what its vote gave me.
- Nothing else moves credits. Nobody can give, take or edit them, and a vote that's called off is
  never counted.

### Votes
- Only one vote is open at a time, and the outings on its ballot never change.
- I can vote until the deadline that I was first shown, unless the vote is called off or I'm
  disabled. Only its deadline closes a vote, and there's no least turnout.
- A deadline is at least 3 days after the vote opens. It can be put later, and never earlier. Once it
  has passed, the vote can't be extended or called off.
- A vote opens with a deadline at least 21 days after the last closing, whether or not that had a
  winner, and even if its outing was canceled. So on a clock that's right, no vote gives me credits
  within 21 days of the last closing. A vote that was called off isn't a closing.
- A result never changes. The outing can be canceled, but another never takes its place.
- A final outing can be neither canceled nor moved, and what I paid for it stays paid.
- The time of a closing or a cancellation never changes, nor its place in the order. Once a vote has
  ended, the only date that can be moved is that of an outing which is still on.
- I'm never mailed that a vote is open once voting has ended, which it has from its current deadline
  on, even if it's still to be counted.

### Seats
- Booking opens once on a chosen outing, with 1 to 500 seats. Its handout is 48 hours later, and
  nobody has a seat before that. The outing leaves after the handout, however it's moved.
- No outing has more seats taken than it has. I have one place on it at most, with one companion at
  most.
- Only I ask for my place, add or drop my companion, or give up my place. Asking or adding again
  changes nothing, and a request after giving up is a new one.
- Once I have a seat, I keep it unless I give it up, I'm disabled or the outing is canceled. Adding a
  companion costs me neither my seat nor my turn, and my request still dates from when I first asked.
- Those with the most misses come first in line, and then those who asked first, even among requests
  made after the handout. A line uses the misses as they stood when its booking opened.
- Nobody is given a seat while someone ahead of them waits, and a companion has their member's turn.
  From the handout until booking ends, the first in line never waits if their party fits. A pair is
  never split, or passed over by anyone behind them, even if they can never fit.
- I have a miss for each outing that left while I was waiting on a request made before its handout. An
  outing that leaves with me seated clears my earlier misses. A canceled outing does neither.
- From the leaving time, or a cancellation, no place or number of seats changes. A move keeps the
  seats and the line. An outing that's moved after its day hasn't left, and booking works again.
- A disabled member loses their place on every outing that's still to leave, and enabling them doesn't
  restore it.
- Booking moves no credits, and never depends on ticks, balances or who voted.

## Other rules

### Votes and dates
- A vote needs at least two outings. Its outing has to leave after its deadline, and within a year.
- A ballot's order is fixed on the day that it opens. An outing's wait starts from its latest trip,
  even one that's still to come. A canceled outing hasn't had its turn.
- The 3 days and the 21 days only apply as a vote opens. So a vote that opened before there were such
  limits closes at the deadline that it has, which can be put later by any amount.
- If a fast clock dated a closing in the future, the 21 days run from the closing before it. If its
  date comes before another vote has closed, they run from then. Its outing isn't final until 7 days
  after that date.
- A statement lists closings and refunds in the order that they happened, even if the server's clock
  gave one of them a wrong date.

### Seats
- If the handout is late, as after a restart, it's made before any other change to that booking. If
  the server is down until the outing has left, nobody is seated, and those who asked get a miss.
  Moving the outing then hands the seats out at once.
- If I have a seat, a companion that I add gets one at once, with no mail. That may be the last seat,
  while a pair who are behind me wait. A new companion is refused, with the reason, if I have no
  place, if booking has ended, or if I'm seated and the outing is full or someone ahead of me waits.
- Misses go by the order in which outings left, and not that of their votes. If two leave at the same
  moment, a seat on one doesn't clear a miss on the other.
- Someone who is disabled after an outing left stays on its list. If it's then moved while they're
  still disabled, they lose that place.
- I'm not shown my number in line until the handout, since those who ask later may go ahead of me.
  The committee sees the order all along, even once the outing is canceled.

### People and ideas
- An invitation is refused if its address has an unaccepted one under another name, even one that has
  expired or been disabled. The reason names who was invited. Names are compared without regard to
  capitals, spaces at the ends, or whether an accent was typed as a character of its own.
- Inviting the same name again ends the old link and sends a new one. The invitation takes the role
  and the spelling that were given last.
- A disabled member keeps their credits, and a ballot that they've already cast still counts.
- A member stays signed in for a year, unless they sign out or stay away for 100 days.
- An idea is seen by its author, and by the committee with the author's name. A member can have five
  waiting for an answer.
- The server's log says who opened, moved or called off a vote, and who canceled an outing.

### Mail
- Every member is emailed the same words when a vote opens, when an outing is chosen, moved or
  canceled, and when booking opens. I alone am emailed when I get a seat. One choice turns all of
  those off. None goes to someone who is disabled, or hasn't accepted their invitation.
- Mail that's held up is dropped if it would announce a vote that has ended, an outing that has since
  been canceled, booking that has ended, or a seat that I no longer have. A mail counts as sent once
  the relay has all of it, and the relay may deliver it later.

### The page
- Each screen that advises on ticking says how to save up for a favorite, which is to tick only that.
- The questions before disabling, declining and adding a companion name the member, the idea or the
  outing. Disabling says that they'll be signed out and lose their places, and that enabling them
  won't bring those back. If I have no seat yet, adding a companion says that I'll then need two, and
  may get none where one was free.
- While a vote is open, a line above the ballot says where I stand on each outing that's being booked,
  even if I haven't asked, and leads to its card.
- The committee's first screen starts with a line for each outing on which booking could be opened
  now, which leads to its seats. So it goes 48 hours before the outing leaves, even if nobody acted.
- The form that opens a vote rounds the earliest deadline up to a whole minute. It suggests 5 PM a
  week after that, and an outing 11 days later at 10 AM.
- The credits chart labels each bar with its month and day.
