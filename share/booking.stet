// The limits on booking seats. A form shows the message that follows the `where`.

pub const hours_until_handout = 48

pub type Seats = Int where 1 <= it <= 500, "Give a number of seats from 1 to 500."
