// The first screen that a member sees.
import ./layout { MemberLayout }

view Home() at "/" in MemberLayout { <h1>"There's no vote open just now"</h1> }
