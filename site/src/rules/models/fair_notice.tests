// Notice, as a neighbor would judge it from the letters.
import ../cases { Case }
import ../register { Register, demolition, first_case, march, plan_on, with_booked_porch }
import ./clerk { LetterAct, perform }

// This goes by the letters alone, and shares no code with the rules.
fn could_a_neighbor_complain(register: Register, case: Case) -> Bool {
  (feet, days) = if case.current.work.has(demolition) { (200, 15) } else { (100, 10) }
  in_range = register.parcels.values().filter(parcel => parcel.outline[0].x - 50 <= feet)
  fair = case.mailings.filter(
    it => case.hearing == it.notice.hearing
      and it.sent.day + days < it.notice.hearing.day
      and case.current.work.all(work => it.notice.work.has(work))
  )
  told = fair.flat_map(it => it.letters.map(letter => letter.owner))
  in_range.any(parcel => not told.has(parcel.owner))
}

test "whatever the clerk does, a case that's shown as in order has fair notice" (
  acts: List<LetterAct>,
) {
  var register = with_booked_porch(), day = 1
  for act in acts {
    if act is :wait(which) { day = min(day + [1, 3, 5][which], 31) }
    before = copy register
    perform(edit register, act, march(day)) catch _ { expect register == before }
    if plan_on(register, day).0 is :waiting | :to_decide {
      expect not could_a_neighbor_complain(register, register.cases[first_case])
    }
  }
}
