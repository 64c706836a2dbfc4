// A violation report, as a front server forwards it.
import ./sources { Kind, Source }

// The name of a front server, which its token proves.
pub type Front = Text where is_label(it)

// A page type, such as `booking`. It's never a page's address.
pub type Page = Text where is_label(it)

// An opaque tag that a front server gives to all the reports of one browser.
pub type Browser = Text where is_label(it)

pub data Report { browser: Browser, page: Page, kind: Kind, source: Source }

// A report that a front server sent `count` times on one day.
pub data Retained { front: Front, report: Report, count: Int } where count >= 1

// Why a report wasn't kept.
pub type Refusal = over_quota | malformed

// A `scope` is one page type, or none for the whole site.
pub fn is_in_scope(page: Page, scope: Page?) -> Bool { scope is none or scope == page }

const max_label_size = 64

pub fn is_label(text: Str) -> Bool {
  1 <= text.size <= max_label_size
    and text.bytes.all(c => c is 'a'..='z' | 'A'..='Z' | '0'..='9' | '-' | '_' | '.')
}
