// What developers have decided about a source, whatever the evidence says.
import time
import ./patterns { Origins, Pattern }
import ./reports { Page }
import ./sources { Kind, Source }

// A developer's reason, such as a ticket number.
pub type Note = Text where reports.is_label(it)

pub type Subject = source(Source) | wildcard(Origins)

// A topic has at most one ruling. With no page, it's about the whole site.
pub data Topic { kind: Kind, subject: Subject, page: Page? }

pub type Decision = accepted | rejected

pub data Ruling { topic: Topic, decision: Decision, developer: Text, day: time.Date, note: Note }

// What a developer can do about a topic.
pub type Change = decide(Decision, Note) | withdraw

// Reads a source as in a report, or a wildcard as in a permit.
pub fn parse_subject(text: Str) -> Subject? {
  if sources.parse(text) is some(source) { return :source(source) }
  :origins(origins) = try patterns.parse(text) else return none
  if origins is not Origins { protocol: :https, hosts: :subdomains_of(_), port: some(_) } {
    return none
  }

  :wildcard(origins)
}

// Each subject has one spelling, which `parse_subject` reads back.
pub Subject is Shown {
  fn text(self) -> Text {
    match self {
      :source(source) => "{source}"
      :wildcard(origins) => "{Pattern.origins(origins)}"
    }
  }
}

// What an acceptance puts in a policy.
pub fn Topic.entry(self) -> Pattern {
  match @subject {
    :source(source) => patterns.narrowest_for(source)
    :wildcard(origins) => :origins(origins)
  }
}

// No page type is spelled `*`.
pub fn Topic.page_word(self) -> Text {
  if @page is some(page) { page } else { "*" }
}
