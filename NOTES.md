# Notes

## Open questions about the spec
None.

## Rules that must always hold
1. A flood from one sender, whether a browser or a front server, never earns a source a place in the policy. A sender counts once and is never enough alone, but may be the last that a source needs. Two honest votes despite a liar take three fronts and a bar of 3.
2. The proposal never uses a wildcard broader than its owner permits.
3. Testing a policy against the retained reports gives exact blocked and allowed counts. A policy that can't be counted exactly is refused.
4. A source that follows a few browsers everywhere isn't proposed, and one that many browsers need on particular pages is. README.md gives the rule that tells them apart, and where it can be wrong. A developer's ruling outranks that rule and the bar.
5. A report that was confirmed is kept until its retention ends, whatever crashes and whoever floods.
6. Only front servers add reports, and only developers read what was found or make rulings.
7. The path and the query of an address, which could identify a patient, are never stored. Nor is any part of a refused line.
8. Each refused report is counted exactly once, and never changes the proposal or the allowed and blocked counts.
9. Backing takes nothing out of the proposal, and adds no wildcard to it.
10. No proposal lets a rejected source load, unless it has become the site's own. A rejection never lets anything new load.
11. Only evidence or a developer's acceptance puts a source in the proposal, and no ruling gets past the owner's permits. An acceptance adds its own entry, and changes nothing else unless it replaces a rejection.
12. A confirmed ruling survives any crash, until it's replaced or withdrawn. It never expires, and outlasts its developer's token.
13. Rulings never change what a front vouches for, or the counts for a policy given to TEST.
14. A renamed front gives the same proposal as if its reports had all been saved under its present name. A name that would belong to two fronts stops the start, even if it has no retained reports.
15. `formerly` changes nothing that's stored, and no count for a policy given to TEST. Taking it out gives the answers that there would have been without it.
16. A rejection is confirmed only if it names something that a proposal could let load.

## Other rules
- Besides the spec's three fields, a report carries an opaque browser tag, which the front server makes. Browsers are told apart by that alone.
- The proposal always allows `'self'`, whatever was reported, and the site has to be on HTTPS.
- An add-on's own files, such as `chrome-extension`, are never proposed and can't be permitted.
- A front may back a host that it finds to be an add-on. So an add-on under a permitted wildcard can be proposed if one front vouches for it, or if a rejection withholds that wildcard.
- A vote for a host lets its front back the host's neighbours even if that host is rejected.
- A front that's removed from FRONT_TOKENS loses its vote at the next start, unless `formerly` lists its name. Its reports and refusals still count in BLOCKED and TEST, and its reports in SEEN, until they expire.
- A list in `formerly` may repeat a name, or hold its own front's present name, to no effect.
- A report over a quota gets `ERR quota`, and nothing older is dropped to make room. A repeat of one that's already kept that day is always accepted.
- A report is dated when it's saved. A day's reports are removed within about a minute of their retention's end, and count until then. The store's files can hold them for a day longer.
- After `ERR down` or a lost connection, an unconfirmed report may have been saved, or counted as refused. Sending it again can add to the counts of reports or refusals, but not to those of browsers.
- A refused line whose count can't be saved gets `ERR down` in place of its own `ERR`.
- A report whose host a policy couldn't name (one with an underscore, a final dot or an IPv6 address) gets `ERR source`, isn't retained, and counts as `malformed`. An IPv4 address is treated as a host name.
- A report whose source reads as the scheme `self`, such as `SELF` or `self:x`, is refused like that word.
- A report of `self` that's already saved counts as blocked under `'self'` until it expires, and SEEN shows it. A saved rejection that REJECT wouldn't take stays until it's withdrawn.
- A bare word in a policy given to TEST is a host, as it is to a browser.
- TEST ignores directives about other things, such as `style-src` and `report-uri`. It refuses one that it doesn't know, and `script-src-elem`, `script-src-attr`, `sandbox` and `upgrade-insecure-requests`, whose effect the reports don't show.
- A change of ruling that gets `ERR down` may have been saved, and its connection is closed.
- `EVIDENCE page=NAME` includes the acceptances for the whole site, with `*` for their page.
- If a source with a ruling becomes the site's own origin, the ruling stays until it's withdrawn. An acceptance still adds its entry beside `'self'`, and a rejection still withholds every other entry over it.
- SEEN sorts a line's fronts as EVIDENCE does, by the whole word, so `east2=1/9` comes before `east=1/9`.
- Spaces in a developer's name are printed as `%20`, so that the name is one word.
- Rulings have no limit, and a thousand of them don't much slow a query.
- A line is limited to 16 KB, even if the proposal is longer. BLOCKED serves for such a proposal.
- A lying front may slow the queries, within its quota. Page types have no limit.
- Queries run one at a time, and one that has waited a minute gets `ERR busy`. A connection that's silent for five minutes is closed.
- The server refuses to start, with exit code 2, if it has fewer fronts than the bar asks for, or if a front and a developer share a token.
