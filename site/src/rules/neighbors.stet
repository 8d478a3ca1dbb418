// The notice list for a case, as the clerk reads it.
import time { Date }
import ./cases { Case, Heard }
import ./edges { Feet }
import ./hearings { Hearing, Request }
import ./notices { Lapse }
import ./outlines
import ./parcels { OwnerId, Parcel }
import ./register { Plan, Register, awaits_committee, owns_land_in_range }

pub type Standing = told(Date) | owed(Lapse) | since_hearing

pub data Holding { parcel: Parcel, feet: Feet }

// `holdings` are the owner's parcels in range, nearest first.
pub data Neighbor { owner: OwnerId, name: Text, holdings: List<Holding>, standing: Standing }

// The list that the page draws has each owner of land in range once, and nobody else. It marks as
// owed a letter just those that the plan counts.
pub proof fn lists_each_owner_once(register: Register, case: Case, today: Date) {
  claim if register.plan(case, today) returns plan and list(register, case, plan) returns listed {
    listed.all_distinct(it => it.owner)
      and (every owner: OwnerId {
        (any neighbor in listed { neighbor.owner == owner })
          == (awaits_committee(register, case) and owns_land_in_range(register, case, owner))
      })
      and every neighbor in listed {
        (neighbor.standing is :owed(_)) == plan.owed.has(neighbor.owner)
      }
  }

  if register.plan(case, today) returns plan and list(register, case, plan) returns listed {
    // The list is the request's owners in another order.
    prove listed.map(it => it.owner).all_distinct(owner => owner)
    prove if plan.request is some(asked) {
      every owner in asked.owners {
        any neighbor in listed { neighbor.owner == owner }
      }
    }

    prove every neighbor in listed {
      plan.request is some(asked) and asked.owners.has(neighbor.owner)
    }
  }
}

// Beside a name are all of that owner's parcels in range and no others, each with its distance.
spec fn has_true_holdings(register: Register, site: Parcel, feet: Feet, listed: Neighbor) -> Bool {
  none_missed = every parcel in register.parcels.values() {
    if parcel.owner == listed.owner and parcel.is_within(feet, site) {
      any holding in listed.holdings { holding.parcel == parcel }
    }
  }

  none_missed and every holding in listed.holdings {
    register.parcels.values().has(holding.parcel)
      and holding.parcel.owner == listed.owner
      and holding.parcel.is_within(feet, site)
      and holding.feet == outlines.distance(site.outline, holding.parcel.outline)
  }
}

// The owners in range, nearest first, and where each stands for the plan's hearing.
pub fn list(register: Register, case: Case, plan: Plan) -> List<Neighbor> {
  spec owners = plan.request?.owners else []
  claim is_permutation(result.map(it => it.owner), owners)
  claim every neighbor in result { register.owners.get(neighbor.owner)?.name == neighbor.name }
  claim every neighbor in result {
    (neighbor.standing is :told(_))
      == (plan.request is some(asked)
        and if plan.heard is some(heard) {
          heard.owners.has(neighbor.owner)
            and notices.latest_to(neighbor.owner, case.mailings) is not none
        } else {
          plan.hearing is some(hearing) and hearings.is_told(asked, neighbor.owner, hearing)
        })
  }

  // Anyone else is owed a letter, unless the hearing has been held.
  claim every neighbor in result {
    if plan.heard is none {
      neighbor.standing != :since_hearing
    } else {
      neighbor.standing is not :owed(_)
    }
  }

  claim if plan.request is some(asked) and register.parcels.get(case.parcel) is some(property) {
    every neighbor in result {
      has_true_holdings(register, property, asked.rule.feet, neighbor)
    }
  }

  request = plan.request else return []
  site = register.site_of(case)
  in_range = register.parcels.values().filter(parcel => parcel.is_within(request.rule.feet, site))
  measured = in_range.map(parcel => Holding {
    parcel,
    feet: outlines.distance(site.outline, parcel.outline),
  })

  neighbors = request.owners.map(owner => Neighbor {
    owner,
    name: register.owners[owner].name,
    holdings: measured.filter(it => it.parcel.owner == owner).sorted_by(it => it.feet),
    standing: match plan.heard {
      some(heard) => standing_after(heard, owner, case)
      none => standing(owner, case, request, plan.hearing)
    },
  })

  neighbors.sorted_by(it => (it.owner != site.owner, it.holdings[0].feet))
}

fn standing(owner: OwnerId, case: Case, request: Request, hearing: Hearing?) -> Standing {
  latest = notices.latest_to(owner, request.mailings)
    else return :owed(earlier_lapse(owner, case, request, hearing))
  due = request.notice_for(hearing else return :owed(:other_hearing))
  match notices.lapse(owner, request.mailings, request.site, due, request.rule.days) {
    some(lapse) => :owed(lapse)
    none => :told(latest.sent)
  }
}

// An owner with no letter that counts may still have had one from before a continuance.
fn earlier_lapse(owner: OwnerId, case: Case, request: Request, hearing: Hearing?) -> Lapse {
  if notices.latest_to(owner, case.mailings) is none { return :never_told }
  due = request.notice_for(hearing else return :other_hearing)
  notices.lapse(owner, case.mailings, request.site, due, request.rule.days) else :other_hearing
}

// Nobody is owed a letter about a hearing that's been properly held.
fn standing_after(heard: Heard, owner: OwnerId, case: Case) -> Standing {
  if heard.owners.has(owner) and notices.latest_to(owner, case.mailings) is some(latest) {
    return :told(latest.sent)
  }

  :since_hearing
}
