// What the game tells a new player.

pub const orders = """
  look F4 3    See the week from over F4 at height 3, without going there.
  fly F4 3     Go there. In both, you may leave out the square or the height.
  pay T 14     Offer Thorn 14 crowns a bushel for its grievance.
  sell T 11    Ask Thorn 11 crowns for each bushel that you'll save it this week.
               In both, leave out the price to take the village's terms.
  give T       Let Thorn have this week's shade for nothing, and earn goodwill.
  next         Let the week pass.
  help, quit
  """
