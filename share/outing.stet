// What the committee says about an outing. A form shows the message that follows each `where`.

pub type Title = Text
  where not it.is_blank() and it.char_count() <= 80, "Give it a name of up to 80 characters."

pub type About = Text where it.char_count() <= 400, "Keep this to 400 characters."
pub type Price = Text where it.char_count() <= 40, "Keep this to 40 characters."

pub table Kind | label: Str {
  garden       | "Gardens"
  museum       | "Museums and history"
  show         | "Music and theater"
  meal         | "Food and drink"
  nature       | "Countryside"
  water        | "Boats and seaside"
  shopping     | "Markets and shops"
  other        | "Something else"
}

pub table Walking | label: Str {
  little          | "Little walking"
  moderate        | "Some walking"
  plenty          | "Lots of walking"
}

// `price` is what a place costs in money, such as "$12 with lunch". It has no effect on credits.
pub data Details {
  title: Title,
  about: About = "",
  kind: Kind = :other,
  walking: Walking = :moderate,
  is_step_free: Bool = false,
  price: Price = "",
}
