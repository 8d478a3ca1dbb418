// The notice list for a case, as the clerk reads it.
import time { Date }
import ./edges { Feet }
import ./hearings { Hearing, Request }
import ./notices { Lapse }
import ./outlines
import ./parcels { OwnerId, Parcel }
import ./register { Register }

pub type Standing = told(Date) | owed(Lapse)

pub data Holding { parcel: Parcel, feet: Feet }

// `holdings` are the owner's parcels in range, nearest first.
pub data Neighbor { owner: OwnerId, name: Text, holdings: List<Holding>, standing: Standing }

// The owners in range, nearest first, and where each stands for this hearing.
pub fn list(
  register: Register,
  site: Parcel,
  request: Request,
  hearing: Hearing?,
) -> List<Neighbor> {
  in_range = register.parcels.values().filter(parcel => parcel.is_within(request.rule.feet, site))
  measured = in_range.map(parcel => Holding {
    parcel,
    feet: outlines.distance(site.outline, parcel.outline),
  })

  neighbors = request.owners.map(owner => Neighbor {
    owner,
    name: register.owners[owner].name,
    holdings: measured.filter(it => it.parcel.owner == owner).sorted_by(it => it.feet),
    standing: standing(owner, request, hearing),
  })

  neighbors.sorted_by(it => (it.owner != site.owner, it.holdings[0].feet))
}

fn standing(owner: OwnerId, request: Request, hearing: Hearing?) -> Standing {
  latest = notices.latest_to(owner, request.mailings) else return :owed(:never_told)
  due = request.notice_for(hearing else return :owed(:other_hearing))
  match notices.lapse(owner, request.mailings, due, request.rule.days) {
    some(lapse) => :owed(lapse)
    none => :told(latest.sent)
  }
}
