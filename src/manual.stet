// What the game tells a new player.

pub const orders = """
  look F4 3    See the week from over F4 at height 3, without going there.
  fly F4 3     Go there. In both, you may leave out the square or the height.
  next         Let the week pass.
  help, quit
  """
