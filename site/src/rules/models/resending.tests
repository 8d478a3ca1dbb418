// Sending a letter again, against a model of when that may be done.
import ../parcels { OwnerId }
import ../register {
  Register, ann, bo, cy, demolition, first_case, march, plan_on, with_booked_porch,
}
import ./clerk { LetterAct, perform }

// This goes by README.md's rule, and shares no code with sending a letter again.
fn could_send_again(register: Register, owner: OwnerId, day: Int) -> Bool {
  case = register.cases[first_case]
  (feet, days) = if case.current.work.has(demolition) { (200, 15) } else { (100, 10) }
  plan_on(register, day).0 == :waiting
    and register.parcels.values().any(it => it.owner == owner and it.outline[0].x - 50 <= feet)
    and case.hearing is some(date)
    and day + days < date.day
}

test "whatever came before, sending again writes one letter or none, and the case stands" (
  acts: List<LetterAct>,
) {
  var register = with_booked_porch(), day = 1
  for act in acts {
    if act is :wait(which) { day = min(day + [1, 2, 3][which], 31) }
    perform(edit register, act, march(day)) catch _ { continue }
    for owner in [ann, bo, cy] {
      var after = copy register
      after.send_again(first_case, owner, march(day)) catch _ {
        expect after == register and not could_send_again(register, owner, day)
        continue
      }

      (was, now) = (register.cases[first_case].mailings, after.cases[first_case].mailings)
      expect could_send_again(register, owner, day) and now[..was.size] == was
      expect now[was.size..].flat_map(it => it.letters.map(letter => letter.owner)) == [owner]
      expect plan_on(after, day) == plan_on(register, day)
    }
  }
}
