// The parts of a vote that every member may see.
import ./outing { Details }

// These keep the committee from tilting a vote. A day is 24 hours.
pub const least_days_to_vote = 3
pub const least_days_between_closings = 21
pub const days_until_final = 7

// An outing on a ballot, worded as it was when the vote opened.
pub data Choice { key id: Text, details: Details }

// Once the vote has closed, `closes_at` is when it did.
pub data Schedule { closes_at: Moment, leaves_at: Moment }

// A `winner` is the id of one of the vote's choices.
pub type Status =
  | open
  | called_off  // It was never counted.
  | no_winner   // It was counted, but nobody had ticked anything.
  | chosen(winner: Text)
  | canceled(winner: Text, at: Moment)

// The rules and the code that they judge both call these two, so each has a claim of its own.
pub fn Status.winner(self) -> Text? {
  claim (result is not none) == (self is :chosen(_) or self is :canceled(_, _))
  claim if self is :chosen(id) | :canceled(id, _) { result == id }

  match self {
    :chosen(winner) | :canceled(winner, _) => winner
    :open | :called_off | :no_winner => none
  }
}

pub fn Status.is_counted(self) -> Bool {
  claim result == (self is :no_winner or @winner() is not none)

  self is not :open and self is not :called_off
}

pub fn Status.winner_among(self, choices: [Choice]) -> Choice? {
  winner = try @winner()
  choices.first_where(choice => choice.id == winner)
}

// A vote as the page is sent it.
pub data ShownVote { key id: Text, choices: List<Choice>, schedule: Schedule, status: Status }

// This is the outing that won, even if it has since been canceled.
pub fn ShownVote.winning_choice(self) -> Choice? { @status.winner_among(@choices) }
