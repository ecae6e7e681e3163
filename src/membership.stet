// Finds the days when each pair of companies qualified. Two companies qualify on a day if one's
// stake in the other meets the threshold, or a third company's stakes in both do.
import ./days { Day, Span }
import ./group { CheckedGroup, CompanyId }
import ./ownership { Register }

pub type Membership {
  pub readonly eras: List<Era>,  // They're in order, and cover all of time.
  // A company's circle is all the companies that it qualifies with, itself included. Each circle is
  // listed once, however many companies and eras have it.
  pub readonly circles: List<Set<CompanyId>>,
  circle_ids: List<List<CircleId>>,  // by era, and then by company
}

pub type CircleId = Size

// Days on which nobody joined or left a group. A company's parents are those whose stakes in it
// meet the threshold, and the company itself.
pub type Era { pub readonly days: Span, parents: List<List<CompanyId>> }

pub fn Membership.of(group: CheckedGroup) -> Membership {
  eras = eras_of(group)
  var ids = Map<List<CompanyId>, CircleId>()
  circle_ids = eras.map(era => List.filled_by(group.companies.size, company => {
    next_id: CircleId = ids.size
    CircleId(ids.get_or_insert(era.partners_of(company), next_id))
  }))

  Membership { eras, circles: ids.keys().map(partners => Set.of(partners)), circle_ids }
}

pub fn Membership.circle_of(self, company: CompanyId, day: Day) -> CircleId {
  @circle_ids[@eras.partition_point(era => era.days.last < day)][company]
}

fn eras_of(group: CheckedGroup) -> List<Era> {
  var eras = List<Era>()
  for span in days.all_time.cut_by(group.links.map(link => link.days)) {
    parents = parents_on(group, span.first)
    if eras.last() is some(era) and era.parents == parents {
      eras[eras.size - 1].days = Span { first: era.days.first, last: span.last }
    } else {
      eras.push(Era { days: span, parents })
    }
  }

  eras
}

fn parents_on(group: CheckedGroup, day: Day) -> List<List<CompanyId>> {
  register = Register.on(group, day)
  var parents = List.filled(group.companies.size, List<CompanyId>())
  for owner in 0..group.companies.size {
    for company, stake in register.stakes_of(owner) {
      if company == owner or ownership.meets(stake, group.rules.ownership) {
        parents[company].push(owner)
      }
    }
  }

  parents
}

pub fn Era.qualifies(self, one: CompanyId, other: CompanyId) -> Bool {
  one < @parents.size
    and other < @parents.size
    and @parents[one].any(parent => @parents[other].has(parent))
}

fn Era.partners_of(self, company: CompanyId) -> List<CompanyId> {
  var partners = List<CompanyId>()
  for other in 0..@parents.size {
    if @qualifies(company, other) { partners.push(other) }
  }

  partners
}

pub fn Membership.qualifying_days(self, one: CompanyId, other: CompanyId) -> List<Span> {
  days.merged(@eras.filter_map(era => if era.qualifies(one, other) { era.days } else { none }))
}
