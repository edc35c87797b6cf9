# Notes

## Open questions
Each says what the program does today.

- **Should an outing be final if its vote was counted too late for it?** Today it is. If the server is
  down from before a deadline until 7 days after the outing was to leave, the winner's supporters pay
  for a trip that nobody was told of, and it can't be canceled. The alternative is to count the 7 days
  from the closing, where that's later.

## Rules that must always hold

### Who may see and do what
- A **visitor** sees how the vote works, and can sign in. Nobody joins without an invitation.
- A **member** sees each vote's outings, dates, winner and number of voters. They tick outings,
  suggest new ones, and see their own ticks and credits.
- The **committee** are members too. They also keep the list of outings, open and call off
  votes, change dates, cancel outings, and invite and disable members.
- An **admin** is on the committee, and also gives out roles.
- Nobody but me is shown my ticks, my balance or whether I voted, whatever their role.
- Nobody is shown a total of ticks or credits, not even the committee. In a small group, the credit
  behind an outing can be one person's balance.
- Everyone sees the winner and how many voted. Those, and the size of one's own share, can still give
  ticks away. That's likeliest when few vote, but it can happen at any turnout: if I hold more than
  100 and pay just 100, every voter ticked the winner. The turnout can likewise give away who voted,
  as when everyone has.
- Nobody changes my ticks but me, and I can only do so while voting is open.
- I can only tick an outing that's on the ballot, and it counts once.

### Credits
- A voter is a member who ticked something, or who said "None of these for me". Someone who doesn't
  take part gains nothing from that vote, and keeps what they have.
- When a vote closes, everyone who voted gains the same 100 credits, once.
- The outing with the most credit behind it wins.
- It costs as many credits as the closing handed out, which is 100 for each voter. If its supporters
  hold less than that, it costs all that they hold. The committee sets no price in credits.
- I never pay for an outing that I didn't tick, or for one that didn't win.
- Those who ticked the winner pay the same share, or all that they hold if that's less.
- The credits that I've earned always equal those I've spent plus those I hold.
- My balance is never negative.
- Canceling an outing returns exactly what I paid for it, once.
- Once an outing is final, what I paid for it stays paid.
- Nothing else moves credits. Nobody can give, take or edit them.

### Votes
A day is 24 hours.
- Only one vote is open at a time.
- I can vote until the deadline that I was first shown, unless the vote is called off or my account
  is disabled. Only its deadline closes a vote, and there's no least turnout.
- A deadline is at least 3 days after the vote opens. It can be put later, and never earlier.
- A vote opens with a deadline at least 21 days after the last closing, whether or not that had a
  winner, and even if its outing was canceled. So on a clock that's right, no vote gives me credits
  within 21 days of the last closing. A vote that was called off isn't a closing.
- The outings on a ballot never change once it's open, so a tick means what it meant when it was made.
- A result never changes. The outing can be canceled, but another never takes its place.
- From 7 days after its leaving time, an outing is final: it can be neither canceled nor moved.
- Once a vote's deadline has passed, it can't be extended or called off.
- The time of a closing or a cancellation never changes, nor its place in the order. Once a vote has
  ended, the only date that can be moved is that of an outing which is still on.

## Other rules
- A tick counts with the voter's whole balance, this closing's 100 included, behind every outing
  that they ticked.
- Shares are rounded up to a whole credit, so that supporters pay alike. An outing can so collect a
  few credits over its cost.
- A ballot lists the outings that have waited longest for a turn first, as of the day that it opens,
  and a tie goes to the one that's listed first. An outing's wait starts from its latest trip, even
  one that's still to come. A canceled outing hasn't had its turn.
- A vote needs at least two outings. Its outing has to leave after its deadline, and within a year.
- The 21 days run from when the last vote was counted, which is after its deadline if the server was
  down. A closing that's dated in the future is passed over for the one before it. If its date comes
  before another vote has closed, the server can't tell that it was wrong, and it counts from then.
- The 3 days and the 21 days are only tested as a vote opens. So a vote that opened before there were
  such limits closes at the deadline that it has, which can be put later by any amount.
- The form that opens a vote rounds the earliest deadline up to a whole minute. It suggests 5 PM a
  week after that, and an outing 11 days later at 10 AM.
- Unticking everything still counts as voting. If nobody ticks anything, nothing wins, and the
  voters still gain their credits.
- A statement lists closings and refunds in the order that they happened, even if the server's clock
  gave one of them a wrong date.
- A vote that's called off is never counted, and moves no credits.
- Until it's final, an outing can be canceled or moved even after its day, and a move starts the 7
  days again. If it's canceled, everyone keeps the credits that its vote gave them.
- A disabled member keeps their credits, and a ballot that they've already cast still counts.
- A suggestion is seen by its author, and by the committee with the author's name. A member can have
  five waiting for an answer.
- The server's log never says who voted, or how. It says who opened, moved or called off a
  vote, and who canceled an outing.
- A member stays signed in for a year, unless they sign out or stay away for 100 days.
- Members are emailed when a vote opens, and when an outing is chosen, moved or canceled, unless they
  turn that off. Everyone gets the same words. A mail that's held up isn't sent if it would invite
  them to a vote that has ended, or announce an outing that has since been canceled.
