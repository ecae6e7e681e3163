// Finds the days when each pair of companies qualified. Two companies qualify on a day if one's
// stake in the other meets the threshold, or a third company's stakes in both do.
import ./days { Day, Span }
import ./group { CheckedGroup, CompanyId, Link }
import ./ownership { Register }

pub type Membership {
  pub readonly eras: List<Era>,  // They're in order, and cover the days that were asked for.
  // A company's circle is all the companies that it qualifies with, itself included. Each circle is
  // listed once, however many companies and eras have it.
  pub readonly circles: List<Set<CompanyId>>,
  circle_ids: List<List<CircleId>>,  // by era, and then by company
}

pub type CircleId = Size

// Days on which nobody joined or left a group. A company's parents are those whose stakes in it
// meet the threshold, and the company itself.
pub type Era { pub readonly days: Span, parents: List<List<CompanyId>> }

// Whether two companies have a parent in common, when the holdings of just this day are traced.
pub spec fn qualify_on(group: CheckedGroup, one: Int, other: Int, day: Int) -> Bool {
  links = held_on(group, day)
  trace_parents(group, links) returns _ and share_a_parent(trace_parents(group, links), one, other)
}

spec fn held_on(group: CheckedGroup, day: Int) -> [Link] {
  group.links.filter(link => link.days.first <= day <= link.days.last)
}

spec fn share_a_parent(parents: [List<CompanyId>], one: Int, other: Int) -> Bool {
  0 <= one < parents.size
    and 0 <= other < parents.size
    and any parent in parents[one] { parents[other].has(parent) }
}

// Whether tracing any one of an era's days gives the era's parents.
pub spec fn is_traced(group: CheckedGroup, era: Era) -> Bool {
  every day in era.days.first..=era.days.last {
    trace_parents(group, held_on(group, day)) returns _
      and trace_parents(group, held_on(group, day)) == era.parents
  }
}

pub proof fn era_agrees_with_each_day(
  group: CheckedGroup,
  era: Era,
  one: CompanyId,
  other: CompanyId,
  day: Int,
) {
  require is_traced(group, era), era.days.first <= day <= era.days.last

  claim era.qualifies(one, other) == qualify_on(group, one, other, day)
}

// The whole group is traced again for each day in `window` on which a holding begins or ends.
pub fn Membership.of(group: CheckedGroup, window: Span = days.all_time) -> Membership {
  claim every era in result.eras { is_traced(group, era) }

  eras = eras_of(group, window)
  var ids = Map<List<CompanyId>, CircleId>()
  circle_ids = eras.map(era => List.filled_by(group.companies.size, company => {
    next_id: CircleId = ids.size
    CircleId(ids.get_or_insert(era.partners_of(company), next_id))
  }))

  Membership { eras, circles: ids.keys().map(partners => Set.of(partners)), circle_ids }
}

pub fn Membership.circle_of(self, company: CompanyId, day: Day) -> CircleId {
  require @eras[0].days.first <= day

  @circle_ids[@eras.partition_point(era => era.days.last < day)][company]
}

fn eras_of(group: CheckedGroup, window: Span) -> List<Era> {
  claim every era in result { is_traced(group, era) }

  spans = window.cut_by(group.links.map(link => link.days))
  var eras = List<Era>()
  for at, span in spans {
    invariant every era in eras { is_traced(group, era) }
    invariant if at == 0 {
      eras.is_empty()
    } else {
      eras.last() is some(era) and era.days.last == spans[at - 1].last
    }

    parents = trace_parents(group, group.links_on(span.first))
    prove every day in span.first..=span.last {
      held_on(group, day) == held_on(group, span.first)
    } by {
      filter_same(
        group.links,
        link => link.days.first <= day <= link.days.last,
        link => link.days.first <= span.first <= link.days.last,
      )
    }

    prove is_traced(group, Era { days: span, parents })
    if eras.last() is some(era) and era.parents == parents {
      eras[eras.size - 1].days = Span { first: era.days.first, last: span.last }
    } else {
      eras.push(Era { days: span, parents })
    }
  }

  eras
}

// Returns each company's parents, given the holdings of one day.
fn trace_parents(group: CheckedGroup, links: [Link]) -> List<List<CompanyId>> {
  register = Register.of(group.companies.size, links)
  var parents = List.filled(group.companies.size, List<CompanyId>())
  for owner in 0..group.companies.size {
    for company, meets in register.meets_threshold(owner, group.rules.ownership) {
      if company == owner or meets { parents[company].push(owner) }
    }
  }

  parents
}

pub fn Era.qualifies(self, one: CompanyId, other: CompanyId) -> Bool {
  one < @parents.size
    and other < @parents.size
    and @parents[one].any(parent => @parents[other].has(parent))
}

fn Era.partners_of(self, company: CompanyId) -> List<CompanyId> {
  var partners = List<CompanyId>()
  for other in 0..@parents.size {
    if @qualifies(company, other) { partners.push(other) }
  }

  partners
}

pub spec fn Membership.has_together(self, one: CompanyId, other: CompanyId, day: Int) -> Bool {
  any era in @eras { era.days.has(day) and era.qualifies(one, other) }
}

pub fn Membership.qualifying_days(self, one: CompanyId, other: CompanyId) -> List<Span> {
  claim every day: Day {
    if days.includes(result, day) { @has_together(one, other, day) }
  }

  days.merged(@eras.filter_map(era => if era.qualifies(one, other) { era.days } else { none }))
}
