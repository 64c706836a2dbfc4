# Notes

## Open questions about the spec
None.

## Rules that must always hold
1. **Floods.** A flood from one sender, whether a browser or a front server, never earns a source a place in the policy. A sender counts once and is never enough alone, but may be the last that a source needs.
2. **Wildcards.** The proposal never uses a wildcard broader than its owner permits, and no ruling gets past the permits.
3. **Counts.** Testing a policy against the retained reports gives exact blocked and allowed counts, whatever the rulings and `formerly` say. A policy that can't be counted exactly is refused.
4. **Needs.** A source that follows a few browsers everywhere isn't proposed, and one that many browsers need on particular pages is. README.md gives the rule that tells them apart. Only such evidence or a developer's acceptance puts a source in the proposal.
5. **Backing** takes nothing out of the proposal, and adds no wildcard to it.
6. **Rulings** outrank the rule for needs and the bar, and never change what a front vouches for. An acceptance adds its own entry, and changes nothing else unless it replaces a rejection. A rejection is confirmed only if it names something that a proposal could let load. It never lets anything new load, and no proposal lets its source load, unless that has become the site's own.
7. **Renaming.** A renamed front gives the same proposal as if its reports had all been saved under its present name. `formerly` changes nothing that's stored, so taking it out gives the answers that there would have been without it. A name that would belong to two fronts stops the start, even if it has no retained reports.
8. **What's confirmed is kept,** whatever crashes and whoever floods. A report stays until its retention ends. A ruling stays until it's replaced or withdrawn, and outlasts its developer's token.
9. **Refused reports** are each counted exactly once, and never change the proposal or the allowed and blocked counts.
10. **Access.** Only front servers add reports, and only developers read what was found or make rulings.
11. **Privacy.** The path and the query of an address, which could identify a patient, are never stored. Nor is any part of a refused line.

## Other rules
- The server won't start, and exits with code 2, if a front and a developer share a token, if the origin isn't on HTTPS, or if `formerly` is malformed.
- Queries run one at a time. A connection that's silent for five minutes is closed.
- A refused line whose count can't be saved gets `ERR down` in place of its own `ERR`. After `ERR down` or a lost connection, an unconfirmed report or change of ruling may have been saved, or the report counted as refused. Sending a report again can add to the counts of reports or refusals, but not to those of browsers.
- A report is dated when it's saved. A day's reports are removed within about a minute of their retention's end, and count until then. The store's files can hold them for a day longer.
- Nothing older is dropped to make room under a quota, and a repeat of a report that's already kept that day is always accepted.
- A refusal is counted on disk before its `ERR` is sent, and so is each repeat of it. The totals are for all retained days and fronts, including removed ones.
- An IPv4 address is treated as a host name.
- A report whose source reads as the scheme `self`, such as `SELF` or `self:x`, is refused like that word. One that an earlier release saved counts as blocked under `'self'` until it expires, and SEEN shows it.
- A saved ruling stays, and can be withdrawn, even if ACCEPT or REJECT wouldn't take it today. If its source has become the site's own origin, an acceptance still adds its entry beside `'self'`, and a rejection still withholds every other entry over it.
- A vote for a host lets its front back the host's neighbours even if that host is rejected.
- A list in `formerly` may be empty, repeat a name, or hold its own front's present name or a name with no reports, to no effect.
- TEST takes a bare word for a host, as a browser does, and ignores directives about other things, such as `style-src` and `report-uri`. It refuses a directive that it doesn't know, and `script-src-elem`, `script-src-attr`, `sandbox` and `upgrade-insecure-requests`, whose effect the reports don't show.
- `EVIDENCE page=NAME` includes the acceptances for the whole site, with `*` for their page.
- EVIDENCE and SEEN sort a line's fronts by the whole word, so `east2=1/9` comes before `east=1/9`.
- Spaces in a developer's name are printed as `%20`, so that the name is one word.
