// What dawn does about a town's commissions.
import random { Rng }
import ./commissions { Verdict }
import ./state { Town }

// Closes a commission whose last day is ending, and opens one for tomorrow if none is left open.
pub fn renew(edit town: Town, edit rng: Rng) {
  if town.commission is some(commission) {
    if not town.is_judging_day() { return }
    town.last_commission = Verdict { commission }
  }

  town.commission = commissions.invent(edit rng, town.day + 1)
}
