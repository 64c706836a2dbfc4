// Explains a blocked source to a developer. Verdicts have no effect on the proposal.
import ./audience { Audience }
import ./patterns { Pattern }
import ./policies { Matcher, Policy }
import ./proposals { Proposal }
import ./reports { Front, Page, Retained }
import ./rulings { Ruling, Subject }
import ./site { Site }
import ./sources { Kind, Source }

pub table Verdict | word: Str {
  needed          | "needed"         // The proposal allows it, so blocking it would break a page.
  rejected        | "rejected"       // A developer has rejected it.
  withheld        | "withheld"       // The proposal would allow it if nothing were rejected.
  not_permitted   | "not-permitted"  // It has the evidence, but would take the owner's permit.
  few_fronts      | "few-fronts"     // Too few fronts vouch for it, or for its wildcard.
  add_on          | "add-on"         // It's an add-on's file, or follows a few browsers everywhere.
  few_browsers    | "few-browsers"   // No front saw enough browsers report it on one page.
}

// What the reports show about one page type, or about the whole site.
pub type Findings {
  pub readonly policy: Policy,  // The proposed one.
  proposed: Matcher,
  unrejected: Matcher,
  rejected: Set<(Kind, Subject)>,
  most_votes: Map<(Kind, Pattern), Int>,  // For each pattern, on its best page.
  add_ons: Set<(Kind, Source)>,           // What some front finds to be one.
}

// `retained` is always the whole site's reports, since an add-on shows only across pages.
pub fn Findings.of(
  retained: [Retained],
  rulings: [Ruling],
  page: Page?,
  fronts: Set<Front>,
  site: Site,
) -> Findings {
  claim identical(result.policy, proposals.propose(retained, rulings, page, fronts, site).policy)

  Proposal { policy, unrejected, votes, .. } =
    proposals.propose(retained, rulings, page, fronts, site)
  var most_votes = Map<(Kind, Pattern), Int>()
  for need, voters in votes {
    if not reports.is_in_scope(need.page, page) { continue }
    edit most = most_votes.get_or_insert((need.kind, need.pattern), 0)
    most = max(most, voters.size)
  }

  // Each front's reports are judged apart, as they are for its ballot.
  var add_ons = Set<(Kind, Source)>()
  for front in Set.of(retained.map(row => row.front)) {
    rows = retained.filter(row => row.front == front)
    audience = Audience.of(rows)
    for key, sightings in rows.group_by(row => (row.report.kind, row.report.source)) {
      if audience.is_add_on(sightings, site.bar) { add_ons.add(key) }
    }
  }

  rejections = rulings.filter(ruling => ruling.decision is :rejected)
  rejected = Set.of(rejections.map(ruling => (ruling.topic.kind, ruling.topic.subject)))
  Findings {
    policy,
    proposed: Matcher.of(policy),
    unrejected: Matcher.of(unrejected),
    rejected,
    most_votes,
    add_ons,
  }
}

pub fn Findings.verdict(self, kind: Kind, source: Source, site: Site) -> Verdict {
  if @proposed.allows(kind, source, site.origin) { return :needed }
  if @rejected.has((kind, :source(source))) { return :rejected }
  if @unrejected.allows(kind, source, site.origin) { return :withheld }
  if source.is_add_on_file() { return :add_on }

  votes = @most_votes.get((kind, patterns.narrowest_for(source))) else 0
  if votes >= site.bar.fronts { return :not_permitted }
  if votes > 0 { return :few_fronts }
  if @add_ons.has((kind, source)) { return :add_on }

  wildcard = site.permits.wildcard_for(kind, source, site.origin) else return :few_browsers
  if @most_votes.has((kind, wildcard)) { :few_fronts } else { :few_browsers }
}
