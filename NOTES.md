# Notes

## Open questions about the spec
- **How are browsers told apart?** The spec strips a report to page type, resource kind and source, but also asks whether a source follows a few browsers. That can't be known from those three, so a report also carries an opaque browser tag, which the front server makes. A visitor who can choose their own tag can pose as many browsers, so it has to come from something that they can't choose, such as a keyed hash of their network address.
- **Who is "one sender"?** It could be a browser or a front server, so both are covered. A browser counts once however much it sends, and a source needs the word of two front servers. A portal with only one front server therefore can't use the collector.

## Rules that must always hold
1. A flood from one sender, whether a browser or a front server, never earns a source a place in the policy.
2. The proposal never uses a wildcard broader than its owner permits.
3. Testing a policy against the retained reports gives exact blocked and allowed counts. A policy that can't be counted exactly is refused.
4. A source that follows a few browsers everywhere isn't proposed, and one that many browsers need on a page is.
5. A report that was confirmed is kept until its retention ends, whatever crashes and whoever floods.
6. Only front servers add reports, and only developers read what was found.
7. The path and the query of an address, which could identify a patient, are never stored.
