// What developers have decided about a source, whatever the evidence says.
part withholding

import time
import ./patterns { Origins, Pattern }
import ./policies { Entry }
import ./reports { Page }
import ./site { Site }
import ./sources { Kind, Source }

// A developer's reason, such as a ticket number.
pub type Note = Text where reports.is_label(it)

pub type Subject = source(Source) | wildcard(Origins)

// A topic has at most one ruling. With no page, it's about the whole site.
pub data Topic { kind: Kind, subject: Subject, page: Page? }

pub type Decision = accepted | rejected

pub data Ruling { topic: Topic, decision: Decision, developer: Text, day: time.Date, note: Note }

// What a developer can do about a topic.
pub type Change = decide(Decision, Note) | withdraw

// Reads a source as in a report, or a wildcard as in a permit.
pub fn parse_subject(text: Str) -> Subject? {
  if sources.parse(text) is some(source) { return :source(source) }
  :origins(origins) = try patterns.parse(text) else return none
  if origins is not Origins { protocol: :https, hosts: :subdomains_of(_), port: some(_) } {
    return none
  }

  :wildcard(origins)
}

// Each subject has one spelling, which `parse_subject` reads back.
pub Subject is Shown {
  fn text(self) -> Text {
    match self {
      :source(source) => "{source}"
      :wildcard(origins) => "{Pattern.origins(origins)}"
    }
  }
}

pub fn Subject.pattern(self) -> Pattern {
  match self {
    :source(source) => patterns.narrowest_for(source)
    :wildcard(origins) => :origins(origins)
  }
}

// No page type is spelled `*`.
pub fn Topic.page_word(self) -> Text {
  if @page is some(page) { page } else { "*" }
}

// What an acceptance puts in a policy.
pub fn Ruling.entry(self) -> Entry {
  Entry { kind: @topic.kind, pattern: @topic.subject.pattern() }
}

// Whether this is an acceptance for the proposal of one page type, or with none of the whole site.
pub fn Ruling.accepts_for(self, scope: Page?) -> Bool {
  @decision is :accepted and (@topic.page is none or scope is none or @topic.page == scope)
}

// Whether this is an acceptance that adds nothing for now.
pub fn Ruling.is_idle(self, withheld: Set<Entry>, site: Site) -> Bool {
  entry = @entry()
  @decision is :accepted
    and (withheld.has(entry) or not site.permits.let_in(entry.kind, entry.pattern))
}

// ## What rulings mean

// A developer has accepted this entry, for the whole site or for a page type in the scope.
pub spec fn is_accepted(kind: Kind, pattern: Pattern, scope: Page?, rulings: [Ruling]) -> Bool {
  any ruling in rulings {
    ruling.decision is :accepted
      and ruling.topic.kind == kind
      and (scope is none or ruling.topic.page is none or ruling.topic.page == scope)
      and match ruling.topic.subject {
        :source(source) => pattern == patterns.narrowest_for(source)
        :wildcard(origins) => pattern == :origins(origins)
      }
  }
}
