// Traces who owns how much of whom on one day, directly or through other companies.
import graph { Graph }
import ./bounds { Bounds }
import ./days { Day }
import ./fraction { Equation, Fraction }
import ./group { CheckedGroup, CompanyId, Link, Threshold }
import ./money { Percent }

// The shareholdings on one day.
pub type Register {
  shareholders: List<List<Shareholder>>,  // by company
  holds_shares_in: Graph,
  // Companies that hold shares in each other form a ring, and any other company is a ring by
  // itself. Each ring comes after those that own part of it.
  rings: List<List<Int>>,
}

data Shareholder { owner: CompanyId, percent: Percent }

pub fn Register.on(group: CheckedGroup, day: Day) -> Register {
  Register.of(group.companies.size, group.links_on(day))
}

// Takes the holdings of one day.
pub fn Register.of(company_count: Size, links: [Link]) -> Register {
  var shareholders = List.filled(company_count, List<Shareholder>())
  var held = List.filled(company_count, List<Int>())
  for link in links {
    if link.percent == 0 { continue }
    shareholders[link.company].push(Shareholder { owner: link.owner, percent: link.percent })
    held[link.owner].push(link.company)
  }

  holds_shares_in = Graph.of_lists(held)
  rings = holds_shares_in.strongly_connected_components().to_lists().reversed()
  Register { shareholders, holds_shares_in, rings }
}

// Returns whether the owner's stake meets the threshold, in each company that it owns any of.
pub fn Register.meets_threshold(self, owner: CompanyId, threshold: Threshold) -> Map<Int, Bool> {
  @ask_of_stakes(owner, stake => meets(stake, threshold))
}

// Returns the owner's stake, rounded down, in each company that it owns any of.
pub fn Register.percents_of(self, owner: CompanyId) -> Map<Int, Percent> {
  @ask_of_stakes<Percent>(owner, stake => stake.to_percent())
}

// Answers a question just as the owner's exact stakes would, but only works those out if their
// bounds leave it open. An answer that two stakes share has to hold for all between them.
fn Register.ask_of_stakes<T: Equal + Plain>(
  self,
  owner: CompanyId,
  question: fn(Fraction) -> T,
) -> Map<Int, T> {
  rings = @rings_under(owner)
  var stakes = Map<Int, Bounds>()
  stakes[owner] = bounds.everything
  for ring in rings {
    for member in ring { stakes[member] = bounds.unknown }
  }

  // More rounds than this would take more steps than solving the largest ring does.
  most_rounds = (rings.map(ring => ring.size).max() else 1).pow(2)
  for _ in 0..=most_rounds {
    has_narrowed = @narrow(rings, edit stakes)
    if answers_for(stakes, question) is some(answers) { return answers }
    if not has_narrowed { break }
  }

  Map.of_pairs(@stakes_of(owner).map((company, stake) => (company, question(stake))))
}

fn answers_for<T: Equal + Plain>(
  stakes: Map<Int, Bounds>,
  question: fn(Fraction) -> T,
) -> Map<Int, T>? {
  var answers = Map<Int, T>()
  for company, stake in stakes { answers[company] = try stake.answer(question) }
  answers
}

// Works out each company's bounds again from its shareholders', and returns whether any changed. If
// theirs hold the exact stakes, so do the new ones.
fn Register.narrow(self, rings: [List<Int>], edit stakes: Map<Int, Bounds>) -> Bool {
  var has_narrowed = false
  for ring in rings {
    for member in ring {
      var total = bounds.nothing
      for holder in @shareholders[member] {
        if stakes.get(holder.owner) is some(stake) {
          total = total.plus(stake.times(holder.percent))
        }
      }

      if stakes.put(member, total) != total { has_narrowed = true }
    }
  }

  has_narrowed
}

// Returns the rings that `owner` owns any of, in order, and without the owner itself.
fn Register.rings_under(self, owner: CompanyId) -> List<List<Int>> {
  // allow(slow-guard): the list that it checks has one item.
  is_owned = @holds_shares_in.reached([owner])
  @rings.filter_map(ring => if is_owned[ring[0]] {
    ring.filter(member => member != owner)
  } else {
    none
  })
}

// Returns the stake that `owner` has in each company that it owns any of, counting all of itself.
// Shares multiply along a chain of holdings, and separate chains add up.
fn Register.stakes_of(self, owner: CompanyId) -> Map<Int, Fraction> {
  var stakes = Map<Int, Fraction>()
  stakes[owner] = Fraction.one()
  for ring in @rings_under(owner) { @trace_ring(ring, edit stakes) }
  stakes
}

// Adds the stakes in a ring's members, given those in the companies above it. The stake in each
// member, less what comes through the ring, is what comes from above.
fn Register.trace_ring(self, members: [Int], edit stakes: Map<Int, Fraction>) {
  equations = members.map(member => {
    var weights = members.map(other => if other == member { money.whole_units } else { 0 })
    var total = Fraction.zero()
    for holder in @shareholders[member] {
      if members.find(holder.owner) is some(at) {
        weights[at] -= holder.percent.units
      } else if stakes.get(holder.owner) is some(stake) {
        total = total.plus(stake.times(holder.percent.units))
      }
    }

    Equation { weights, total }
  })

  solved = fraction.solve(equations) else panic("part of a traced ring is held from outside it")
  for at, member in members { stakes[member] = solved[at] }
}

fn meets(stake: Fraction, threshold: Threshold) -> Bool {
  match threshold {
    :at_least(percent) => stake.compare(Fraction.of_percent(percent)) >= 0
    :more_than(percent) => stake.compare(Fraction.of_percent(percent)) > 0
  }
}
