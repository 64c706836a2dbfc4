# Reviews

## 2027-01-08, at 53286c3
I found three bugs, all where an add-on's host is under a permitted wildcard. I found none in renaming, the counts or the store.

### Bugs
Each starts on a fresh server for `https://portal.example`, with the fronts east and west, the default bar and `"permits": {"script": ["https://*.cdn.example"]}`. Every report is of a script. "The site's browsers" each report `https://portal.example` on `home` and on `results`. Bugs 1 and 2 can be derived from README.md's "How it decides", but they break rule 4 of NOTES.md, and neither is under "Where it can be wrong".

**1. Two add-ons earn a wildcard that no page needs.**
- *Input.* Each front has 1,000 of the site's browsers. Of those, 60 also report `https://coupons.cdn.example` on both pages, and 60 others `https://toolbar.cdn.example` on both.
- *Right answer.* The bare policy, and `add-on` for both. Each follows 6% of the browsers everywhere, under the tenth that README.md gives as its limit. That's the answer without the permit, and for coupons before toolbar is reported.
- *What it did.* PROPOSE gave `script-src 'self' https://*.cdn.example`, and BLOCKED `allowed=4480 blocked=0`. EVIDENCE gave `script https://*.cdn.example home east=120/1000 west=120/1000` and the same for `results`, naming neither host. `TEST default-src 'self'` called both `needed`. So any script on that domain may load, with no warning.

**2. An add-on on other pages takes a real need out of the proposal.**
- *Input.* Each front has 2,000 of the site's browsers. Forty of them visit `clinics`, which nobody else does, and report `https://t0.cdn.example` to `https://t3.cdn.example` there, ten for each host. PROPOSE has the wildcard, with `clinics east=40/40 west=40/40`. Then 60 other browsers at each front report `https://coupons.cdn.example` on `home` and `results`. It takes 41, or about 2%.
- *Right answer.* The four hosts can still load. Every visitor of `clinics` needs one, they all leave it behind on two other page types, and no report on `clinics` has changed. If the add-on is `https://coupons.example`, the wildcard stays.
- *What it did.* PROPOSE gave the bare policy, which breaks `clinics` for everyone. BLOCKED called each of the four `few-browsers`. `REJECT script https://coupons.cdn.example x` didn't bring them back.

**3. An add-on is called `few-fronts`, because of other hosts on another page.**
- *Input.* Each front has 1,000 of the site's browsers, and ten of them report `https://coupons.cdn.example` on both pages. BLOCKED calls it `add-on`. Then, at east alone, 40 of the others report the four hosts of bug 2 on `clinics`.
- *Right answer.* Still `add-on`, which README.md gives where "no front vouches for it and at least one finds it to be an add-on". Both fronts do find that, and neither vouches for it or backs it.
- *What it did.* `script https://coupons.cdn.example few-fronts reports=40 browsers=20 pages=2`, the same verdict as the four real hosts. A developer who accepts what lacks only a second front lets it in.

### For the owner to decide
I saw each of these on the built server. README.md or NOTES.md names all but the first.
- **A misspelled keyword is taken without a word.** `REJECT script unsafe-inline x` gets `OK 0` and is listed in RULINGS, but a proposed `'unsafe-inline'` stays. The right word is `inline`, and the spelling that EVIDENCE prints gets `ERR source`. Likewise the server starts with the permit `"data"`, which doesn't permit `data:`.
- **A report over 16 KB leaves no trace.** It gets `ERR long`, and BLOCKED says `allowed=0 blocked=0`, with no `malformed`. A long query in an address is enough. Other refused reports show only as a number, and 100 browser tags can use up a front's day.
- **One machine can get both votes through a renaming.** Twenty tags report a script at east, and again once it's coast. Listing east under west gets the script proposed. So does giving the name east to a new front before those reports expire. The start refuses that while east is in coast's list, but the obvious cure, taking it off, is what does the harm. This bears on the open question in NOTES.md.
- **New tags after a renaming count twice,** so ten browsers meet the bar of 20.
- **Any rejection under a proposed wildcard lowers the bar for its other hosts to two browsers.** The same two tags at both fronts got their host proposed by name. In bug 1, rejecting coupons gets toolbar proposed.
- **One sender can be the last that's needed.** One browser tipped 19 to 20 at both fronts, and one front's made-up hosts gave a wildcard its second vote.
- **The rule's stated limits are real.** An add-on is proposed if a tenth have it, or if its browsers keep to staff pages. A font that 5% choose is called `add-on`, and so is a host that a quiet page needs once an add-on loads from it too. A host with 19 browsers at each front is left out beside a neighbour with 21 and 19.
- **Size.** A proposal of 580 origins is too long for TEST. On a million rows, PROPOSE had its connection reset with STET_MEMORY at 500M, and worked at 1G.

### What else I tried
- **Renaming:** 150 drawn histories, against a second server that was sent the same reports under the present names. The answers were the same, STATUS and TEST's totals didn't change, and taking the setting out restored every answer.
- **Input:** some 30 odd settings and lists of tokens, 27 spellings of a source, 25 odd policies, lines at the 16 KB edge, a line cut short, lines split across packets, silent callers, strangers and tokens for the wrong role.
- **Storage:** ten kills and shutdowns while six connections sent 8 million reports, with none lost that was confirmed. Also a second server on the same folder, a link to it, the folder moved or removed while in use, and each file cut short or removed. The server kept the data, or refused to start or to confirm.
- **Load:** BLOCKED took 6 s on a million rows from three fronts, 10 s from 200 fronts, and 24 s on 3.5 million rows. Reports were confirmed within 60 ms meanwhile. My crafted week from a lying front took 5 s, so I didn't reach README.md's 33 s.
- **Not tried:** expiry and the change of day, which I only read, and a real browser's matching.
