// Parses a line into a request.
import ./reports { Browser, Page, Report }
import ./sources { Kind }

pub type Request = report(Report)

// Why a request was rejected. The client gets "ERR" and the case's name.
pub type Rejection =
  | unknown  // There's no such command.
  | args     // It has the wrong number of arguments.
  | browser  // The browser tag is malformed.
  | page     // The page type is malformed.
  | kind     // The kind isn't script, font or image.
  | source   // The source is malformed.

pub fn parse(line: [u8]) -> Request {
  text = line.utf8_lossy()
  match text.words().list()[..] {
    ["REPORT", browser, page, kind, source] => :report(Report {
      browser: Browser.of(browser) else fail Rejection.browser,
      page: Page.of(page) else fail Rejection.page,
      kind: Kind.from_name(kind) else fail Rejection.kind,
      source: sources.parse(source) else fail Rejection.source,
    })
    ["REPORT", ..] => fail Rejection.args
    else => fail Rejection.unknown
  }
}
