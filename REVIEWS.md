# Reviews
Each is as it was written. Bugs 1 to 4 have since been mended, and misspelled keywords are refused.

## 2027-01-08, at 53286c3
I found three bugs, all where an add-on's host is under a permitted wildcard. I found none in renaming, the counts or the store.

### Bugs
Each starts on a fresh server for `https://portal.example`, with the fronts east and west, the default bar and `"permits": {"script": ["https://*.cdn.example"]}`. Every report is of a script. "The site's browsers" each report `https://portal.example` on `home` and on `results`. Bugs 1 and 2 can be derived from README.md's "How it decides", but they break rule 4 of NOTES.md, and neither is under "Where it can be wrong".

**1. Two add-ons earn a wildcard that no page needs.**
- *Input.* Each front has 1,000 of the site's browsers. Of those, 60 also report `https://coupons.cdn.example` on both pages, and 60 others `https://toolbar.cdn.example` on both.
- *Right answer.* The bare policy, and `add-on` for both. Each follows 6% of the browsers everywhere, under the tenth that README.md gives as its limit. That's the answer without the permit, and for coupons before toolbar is reported.
- *What it did.* PROPOSE gave `script-src 'self' https://*.cdn.example`, and BLOCKED `allowed=4480 blocked=0`. EVIDENCE gave `script https://*.cdn.example home east=120/1000 west=120/1000` and the same for `results`, naming neither host. `TEST default-src 'self'` called both `needed`. So any script on that domain may load, with no warning.

**2. An add-on on other pages takes a real need out of the proposal.**
- *Input.* Each front has 2,000 of the site's browsers. Forty of them visit `clinics`, which nobody else does, and report `https://t0.cdn.example` to `https://t3.cdn.example` there, ten for each host. PROPOSE has the wildcard, with `clinics east=40/40 west=40/40`. Then 60 other browsers at each front report `https://coupons.cdn.example` on `home` and `results`. It takes 41, or about 2%.
- *Right answer.* The four hosts can still load. Every visitor of `clinics` needs one, they all leave it behind on two other page types, and no report on `clinics` has changed. If the add-on is `https://coupons.example`, the wildcard stays.
- *What it did.* PROPOSE gave the bare policy, which breaks `clinics` for everyone. BLOCKED called each of the four `few-browsers`. `REJECT script https://coupons.cdn.example x` didn't bring them back.

**3. An add-on is called `few-fronts`, because of other hosts on another page.**
- *Input.* Each front has 1,000 of the site's browsers, and ten of them report `https://coupons.cdn.example` on both pages. BLOCKED calls it `add-on`. Then, at east alone, 40 of the others report the four hosts of bug 2 on `clinics`.
- *Right answer.* Still `add-on`, which README.md gives where "no front vouches for it and at least one finds it to be an add-on". Both fronts do find that, and neither vouches for it or backs it.
- *What it did.* `script https://coupons.cdn.example few-fronts reports=40 browsers=20 pages=2`, the same verdict as the four real hosts. A developer who accepts what lacks only a second front lets it in.

### For the owner to decide
I saw each of these on the built server. README.md or NOTES.md names all but the first.
- **A misspelled keyword is taken without a word.** `REJECT script unsafe-inline x` gets `OK 0` and is listed in RULINGS, but a proposed `'unsafe-inline'` stays. The right word is `inline`, and the spelling that EVIDENCE prints gets `ERR source`. Likewise the server starts with the permit `"data"`, which doesn't permit `data:`.
- **A report over 16 KB leaves no trace.** It gets `ERR long`, and BLOCKED says `allowed=0 blocked=0`, with no `malformed`. A long query in an address is enough. Other refused reports show only as a number, and 100 browser tags can use up a front's day.
- **One machine can get both votes through a renaming.** Twenty tags report a script at east, and again once it's coast. Listing east under west gets the script proposed. So does giving the name east to a new front before those reports expire. The start refuses that while east is in coast's list, but the obvious cure, taking it off, is what does the harm. This bears on the open question in NOTES.md.
- **New tags after a renaming count twice,** so ten browsers meet the bar of 20.
- **Any rejection under a proposed wildcard lowers the bar for its other hosts to two browsers.** The same two tags at both fronts got their host proposed by name. In bug 1, rejecting coupons gets toolbar proposed.
- **One sender can be the last that's needed.** One browser tipped 19 to 20 at both fronts, and one front's made-up hosts gave a wildcard its second vote.
- **The rule's stated limits are real.** An add-on is proposed if a tenth have it, or if its browsers keep to staff pages. A font that 5% choose is called `add-on`, and so is a host that a quiet page needs once an add-on loads from it too. A host with 19 browsers at each front is left out beside a neighbour with 21 and 19.
- **Size.** A proposal of 580 origins is too long for TEST. On a million rows, PROPOSE had its connection reset with STET_MEMORY at 500M, and worked at 1G.

### What else I tried
- **Renaming:** 150 drawn histories, against a second server that was sent the same reports under the present names. The answers were the same, STATUS and TEST's totals didn't change, and taking the setting out restored every answer.
- **Input:** some 30 odd settings and lists of tokens, 27 spellings of a source, 25 odd policies, lines at the 16 KB edge, a line cut short, lines split across packets, silent callers, strangers and tokens for the wrong role.
- **Storage:** ten kills and shutdowns while six connections sent 8 million reports, with none lost that was confirmed. Also a second server on the same folder, a link to it, the folder moved or removed while in use, and each file cut short or removed. The server kept the data, or refused to start or to confirm.
- **Load:** BLOCKED took 6 s on a million rows from three fronts, 10 s from 200 fronts, and 24 s on 3.5 million rows. Reports were confirmed within 60 ms meanwhile. My crafted week from a lying front took 5 s, so I didn't reach README.md's 33 s.
- **Not tried:** expiry and the change of day, which I only read, and a real browser's matching.

## 2027-01-08, at e5ad630
I looked where the review above didn't, and found one bug: a service's host is blocked when the visitors spread over its hosts almost evenly. I found none in expiry, the store or rulings. The code hasn't changed, so the three bugs above are still open.

Each case here starts on a fresh server for `https://portal.example`, with the fronts east and west and the default bar. In the cases with tiles, `https://*.tiles.example` is permitted for images, and "a=19" means that 19 browsers each report only the image `https://a.tiles.example`, on `clinics`.

### Bug
**4. One more visitor takes half of the map out of the proposal, though a front vouches for it.**
- *Input.* East has a=500 and b=500, and west has a=19 and b=19. Both hosts are proposed. Then one more browser reports a at west.
- *Right answer.* Both hosts can still load. Half of the page's visitors at each front need b, so rule 4 of NOTES.md asks for it, and README.md says that a service whose visitors spread evenly over its hosts can load. The limit that the owner accepted is for "a host that no front vouches for", but east vouches for b. The fault that the owner had mended, "More evidence takes the map out of the policy", is still there.
- *What it did.* PROPOSE gave `img-src 'self' https://a.tiles.example`. BLOCKED gave `allowed=539 blocked=519` and `image https://b.tiles.example few-fronts reports=519 browsers=519 pages=1`. SEEN gave `clinics east=500/1000 west=19/39` for b.
- *It's common.* I had each visitor pick a host at random, in 100 draws for each size. A host was blocked in 70 of them with two hosts and 400 and 42 visitors, in 33 with four hosts and 400 and 100, and in 58 with eight hosts and 400 and 200. Some of those draws may fall under the accepted limit, but none with two hosts. Busy fronts don't escape it: with ten hosts of 100 browsers each at both fronts, but 99 for one host at west, that host is blocked. The drawn test behind README.md's sentence gives all of a front's hosts exactly the same number.

### For the owner to decide
I saw each of these on the built server.
- **One stray report can take out a need that's near no threshold.** Each front has 2,000 browsers on `home` and 500 others on `search`, which report the site's own script. Of those on `search`, 40 load the image `https://maps.example` there and on `clinics`, and 60 more load it on `clinics` alone. It's proposed, at `100/100`. One report of it on `home`, at east, makes the proposal bare, and the same at west makes it an `add-on`. That follows the rule's "quarter", but README.md only warns that one browser can tip a source that's right at a threshold.
- **A service that gives each front's region its own hosts loses its wildcard as traffic grows.** With a=19 and b=19 at east, and c=19 and d=19 at west, the wildcard is proposed. With 500 each, the proposal is bare. "Where it can be wrong" doesn't name this.
- **Lowering `percent` lets add-ons in.** It's also the share under which an add-on's browsers are few, and README.md doesn't say so. An add-on that follows 6% of the browsers is `add-on` by default, and is proposed at `"percent": 5`.
- **A front has to clean the `blocked-uri`, and README.md doesn't say so.** Any visitor can post a report. If a front passes one on with its line breaks, the visitor picks the tags: one such report through each front got `https://evil.example` proposed for scripts.
- **A misspelled page type looks like all is well.** `TEST page=Home default-src 'none'` gives `allowed=0 blocked=0` when the reports are for `home`.
- **A front that was removed for lying still decides verdicts.** With 24 reports, it changed a payment script's from `few-browsers` to `add-on`, until they expire.
- **One start with the clock a year ahead removes every report,** and logs nothing about it. The reports that are saved meanwhile still counted a month after the clock was put right.
- **Size.** A week of two fronts' quotas, each row with a different long host, took BLOCKED to 2.1 GB, above README.md's 1.5 GB. Twenty such queries whose callers had hung up still ran, so the next developer got `ERR busy`. With memory full, REJECT gets `ERR down` too, until a day expires.

### What else I tried
- **Time,** by shifting the built server's own clock: midnight and a new year in another time zone, quotas on a new day, the minutes around expiry, 600,000 rows expiring with a kill partway, and huge retentions. An expired report left the files within a day, even with a kill or a restart every 12 hours.
- **Memory and disk:** queries stopped at limits from 90M to 500M while fronts reported and days expired, a store that filled its memory, and a failed write. No confirmed report was lost, and expiry went on.
- **Upgrades:** the first release's data opens with the same answers, and that release refuses today's. Four takeovers by a new process under load lost no report or ruling.
- **Rulings:** 1,908 drawn changes on 200 drawn histories, with nested wildcards, ports and HTTP twins. I checked the printed proposal with a matcher of my own, against the counts, EVIDENCE, and rules 2, 10 and 11.
- **Connections:** half-closed ones, 45 s of lines cut midway, a developer who doesn't read, a shutdown during a query, and nine odd kinds of space in a policy.
- **Not tried:** a real browser's matching.
