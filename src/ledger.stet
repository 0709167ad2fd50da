// The bushels that one village has claimed and been paid for, over the whole reign. Advances
// and harvest payments go through the same two totals, so none can repeat another.

pub type Ledger { pub readonly claimed: Int, pub readonly paid: Int }

pub fn Ledger.new() -> Ledger { Ledger { claimed: 0, paid: 0 } }

// `standing_loss` is what the crop that's still in the fields has lost so far.
pub fn Ledger.unpaid(self, standing_loss: Int) -> Int { max(@claimed + standing_loss - @paid, 0) }

// The bushels that were paid for in advance, and then weren't lost after all.
pub fn Ledger.credit(self, standing_loss: Int) -> Int { max(@paid - @claimed - standing_loss, 0) }

// Marks up to `at_most` unpaid bushels as paid for, and returns how many.
pub fn Ledger.pay(edit self, standing_loss: Int, at_most: Int) -> Int {
  require at_most >= 0

  claim result == min((old self).unpaid(standing_loss), at_most)
  claim @paid == old @paid + result and @claimed == old @claimed

  // No payment takes the bushels ever paid for past the bushels ever lost.
  claim result == 0 or (result > 0 and @paid <= @claimed + standing_loss)

  bushels = min(@unpaid(standing_loss), at_most)
  @paid += bushels
  bushels
}

pub fn Ledger.enter_claim(edit self, bushels: Int) { @claimed += bushels }
