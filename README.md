# What the Page Policy Blocks

A TCP server that collects a site's Content Security Policy violation reports, tells what its pages need from what browser add-ons inject, and proposes a narrow policy for scripts, fonts and images. Developers can read the evidence, see what the proposal would still block, test policies of their own, and look into a source and accept or reject it.

## Try it
Build it with `stet build`, and then run this in bash:

```bash
echo '{"origin": "https://portal.example"}' > tmp/site.json
FRONT_TOKENS=east:east-0123456789abcdef,west:west-0123456789abcdef \
DEVELOPER_TOKENS=dana:dana-0123456789abcdef \
  tmp/main --listen 127.0.0.1:7400 --config tmp/site.json --data tmp/data &
sleep 1

# Sends standard input to the collector, and prints a second's worth of replies.
talk() { (exec 3<> /dev/tcp/127.0.0.1/7400; cat >&3; timeout 1 cat <&3); }

for front in east west; do
  {
    echo "FRONT $front-0123456789abcdef"
    for n in {1..50}; do echo "REPORT $front$n clinics image https://maps.example"; done
    for page in home clinics; do echo "REPORT ${front}7 $page script https://coupons.example"; done
  } | talk > /dev/null
done
printf '%s\n' 'DEVELOPER dana-0123456789abcdef' PROPOSE EVIDENCE BLOCKED | talk
kill $!
```
```text
OK
OK 1
script-src 'self'; font-src 'self'; img-src 'self' https://maps.example
OK 1
image https://maps.example clinics east=50/50 west=50/50
OK 2
allowed=100 blocked=4
script https://coupons.example add-on reports=4 browsers=2 pages=2
```

## How it decides
Each front server's reports are judged apart from the others'. A front *vouches* for a source on a page type when all of these hold:
- At least 20 different browsers reported it there. Repeats don't count.
- They're at least 10% of the browsers that reported anything there.
- It isn't an add-on.

**A source is an add-on if it follows its browsers, and they're few.**
- *It follows them* if, of those that were seen on two or more page types, more than half reported it on every one.
- *They're few* if they're under 10% of all the browsers seen on the page types where it was reported. Stray reports don't bring a page type into that count: it takes two browsers with the source, and 10% of that page type's. But all of its page types count if a quarter of its browsers reported it where it's under 10%.

A source is proposed once two fronts vouch for it on the same page type. Anything but a single HTTPS origin also takes the owner's permit. A permitted wildcard is used only if the hosts under it that don't pass by themselves do pass together, and each host but the site's own counts toward the narrowest wildcard that covers it.

**An add-on is left out when its wildcard is judged, unless it keeps to page types that the wildcard serves.** Each of a service's many hosts can look like an add-on, but together they reach most of their pages' visitors.
- The wildcard *serves* a page type if at least half of the browsers there reported one of its hosts. A host that half of them reported by itself doesn't count.
- The add-on *keeps to them* if at least half of its browsers reported it nowhere else.

A busy front can vouch for a service's hosts while a quiet one vouches for their wildcard, or for just some of them. So a front *backs* a host on a page type if at least two of its browsers reported the host there, for that kind, and one of these holds:
- It vouches there for that host's wildcard.
- It vouches there for a different host that counts toward the same wildcard, and some other front vouches there for this host.

A host is also proposed once two fronts vouch for it or back it on the same page type, and each front counts once. Backing counts for nothing on a page type where the wildcard is itself proposed by their votes, and a vote for a host never counts toward a wildcard.

### Rulings
A developer's *ruling* outranks the bar and the rule for add-ons and needs, but not the owner's permits. It needs no reports and never expires, and it doesn't change what a front vouches for.

**An acceptance** is for one page type or for every one. It adds the source's own entry to their proposals and the whole site's, and changes nothing else. Anything but one HTTPS origin needs that very entry among the kind's permits.

**A rejection** is for the whole site. A policy can't name exceptions, so every entry but `'self'` that would let the source load is *withheld*, whether earned or accepted. That includes a wildcard over it, its `http://` twin, and `'unsafe-eval'` over `wasm-eval`. A withheld wildcard isn't proposed, so backing counts, and its other hosts are proposed where enough fronts vouch for them or back them, even if all only back them. **Its rarer hosts are blocked, so read BLOCKED after a rejection,** and accept those that you need.

An acceptance is *idle*, and adds nothing, while its entry is withheld or its permit is gone.

### Where it can be wrong
Reports can't always settle what a source is, so read the evidence before you enforce a policy, and correct it with rulings. An add-on may be proposed if:
- A tenth of all visitors have it, which looks like a need of the whole site. Two fronts can also see a tenth by chance, if it's a little rarer or they see few browsers.
- Its browsers mostly keep to page types where a tenth have it, such as staff who see only staff pages.
- It isn't seen to follow them, because it runs on only some pages, or because a front sees hardly any of them on a second page type.
- It's under a permitted wildcard, one front takes it for a need, and another backs it. Where the page needs that wildcard or another of its hosts, backing takes just two browsers, even if it follows them. If a rejection withholds that wildcard, backing alone is enough.

A wildcard that a page needs lets every add-on under it load too, until you reject one. Add-ons can also earn a wildcard together, and BLOCKED then shows none of them, if:
- They keep to page types that it serves, because half of the visitors there have one of them, or use a real service's hosts.
- They aren't seen to be add-ons host by host, as when a host has just a browser or two, and those saw one page type.

A real need may be left out, and called an add-on, if its browsers seldom see a page without it and:
- Under a tenth of its pages' visitors use it, such as a font for a language that few choose.
- It's needed on quiet pages, but a quarter of its browsers also load it on a busy one where it's rare.
- It's spread over a wildcard's hosts, which each have under a tenth of its pages' visitors, and the wildcard doesn't serve those pages. That's so if under half of their visitors use the service, or if one host has most of them. The reports look just like several add-ons', so accept the wildcard.

A real need may also be left out with no such verdict:
- An add-on that isn't left out can outnumber a quiet page's service under the same wildcard, and make the whole look like an add-on. One that changes its host from page to page isn't left out. Rejecting it doesn't help, so accept the service's hosts.
- A host that no front vouches for can be left out beside its neighbours. If one front has 21 browsers for one host and 19 for another, and a second front has 19 for each, only the first host is proposed.
- **A refused report is in neither `allowed` nor `blocked`, so don't trust `blocked=0` beside `over-quota` or `malformed`.** Only their number is kept, so have the fronts log every `ERR`. A front that has used up its quota gets `ERR quota` for anything new that day. A host that a policy can't spell (one with an underscore, a final dot or an IPv6 address) gets `ERR source`, and counts as `malformed`.

A browser counts once however much it sends, but one can still tip a source that's right at one of these thresholds, and can do so on many quiet page types at once. Likewise a front has one vote, which can be the last that a source needs, and the other may be just a backing. For two honest votes despite a lying front, run three fronts and set the bar's `fronts` to 3.

## Setting it up
Serve the pages with `Content-Security-Policy-Report-Only: script-src 'none'; font-src 'none'; img-src 'none'` and a reporting address. With `'none'`, every visit is reported. A looser trial hides the visitors who have no add-ons, which makes add-ons look common.

A portal needs at least two front servers, since neither one browser nor one front is believed alone. Each needs its own name and a token made from 16 random bytes, in FRONT_TOKENS. A front should send all of a page view's reports itself, and tag each browser with something that a visitor can't choose, such as a keyed hash of their IPv4 address, or of the first 48 bits of an IPv6 one. A visitor can choose the rest of an IPv6 address, and whoever has 20 tags can get a source proposed for a page type with 200 browsers or fewer. To send fewer reports, sample whole browsers. There's no TLS, so keep the collector on a private network.

In the file that `--config` names, only `origin` is required. There are no permits or former names by default, and these numbers are the defaults:

```json
{
  "origin": "https://portal.example",
  "permits": {"script": [], "font": ["data:"], "image": ["https://*.tiles.example"]},
  "formerly": {"coast": ["east"]},
  "bar": {"browsers": 20, "percent": 10, "fronts": 2},
  "retention": {"days": 7, "rows_per_front": 50000, "rows_per_browser": 500}
}
```
A permit is `https://*.DOMAIN`, an HTTP origin, `data:`, `blob:`, `'unsafe-inline'`, `'unsafe-eval'` or `'wasm-unsafe-eval'`. A bare word, with no dot, colon or quotes, stops the start with exit code 2. `browsers` and `fronts` can't be under 2. The two quotas are for a day in UTC, and a row holds all of that day's repeats of one report. A million rows, a third of them as long as is allowed, took 1.5 GB of memory at the peak, 3 s for PROPOSE and 4 s for BLOCKED. Split votes at every front add about 2 s, and so does withholding a wildcard that they vouch for. With every row under a permitted wildcard, it took up to 1.9 GB, 8 s and 12 s. A thousand other rulings made no difference that showed. A query that reaches the limit in STET_MEMORY has its connection reset.

A lying front can slow the queries, within its quota, since page types have no limit. A week of crafted reports made PROPOSE take about 15 s and BLOCKED 33 s. Removing the front restores PROPOSE at once, but BLOCKED and TEST stay slow until its reports expire.

### Renaming a front
Only the fronts in FRONT_TOKENS vote, so a new name alone loses a front's evidence. To rename `east` to `coast`, change its name in FRONT_TOKENS, add `"formerly": {"coast": ["east"]}` to the settings, and restart. If it later becomes `shore`, list both: `{"shore": ["east", "coast"]}`.

Reports saved under those names then count as that front's own, in the proposal and the verdicts, and EVIDENCE and SEEN show them under its present name. A browser seen under several of them counts once, so have the new machine tag browsers as the old one did. STATUS and the quotas go by the name that a report was saved under, and new reports are saved under the present one. The setting changes nothing that's stored, so you can add it late or take it out again.

A list may be empty, or have a name with no retained reports. The server exits with code 2 if the setting is malformed, if a key isn't in FRONT_TOKENS, or if a name would belong to two fronts, because it's in two lists or is another front's present name. That would give one sender two votes. So before you reuse a name for another front, let its reports expire, and take it off its list.

**List a name only under the front that had it.** The server can't tell who did. A sender whose old name is in another front's list has a say in two votes, and a front that you removed for lying is believed again if you list it.

## The protocol
A request is one line of words, of up to 16 KB. The first is `FRONT token` or `DEVELOPER token`, and gets `OK`. A longer line gets `ERR long`, and isn't counted as a refused report. So a proposal of more than some 500 origins can't be given to TEST, but BLOCKED still counts it.

A front then sends `REPORT browser page kind source`, and gets `OK` once that's on disk. It needn't wait before it sends the next, as long as it keeps reading the replies. The browser tag and the page type are 1 to 64 letters, digits or `-_.`, and the kind is `script`, `font` or `image`. The source is the report's `blocked-uri`: a URL, of which only the origin is kept, a scheme such as `data`, or `inline`, `eval` or `wasm-eval`. The word `self`, which older browsers send, doesn't say what was blocked, so it gets `ERR source`.

A developer's query gets `OK n` and then n lines. To ask about one page type, put `page=NAME` right after any command but STATUS and RULINGS.

| Query | Its lines |
|-|-|
| `PROPOSE` | The proposed policy, as a header's value |
| `EVIDENCE` | Each proposed source and page type, with each vouching front's browsers, out of all that it saw there. An acceptance that isn't idle has the line `kind entry page accepted-by=developer`, and a withheld entry has none |
| `BLOCKED` | How many reports the proposal allows and blocks, and then each blocked source, those with the most browsers first |
| `TEST policy` | The same for a policy of yours, such as `TEST default-src 'self' *.cdn.example` |
| `STATUS` | How many reports and rows are retained for each day and front, and how many reports were refused |
| `SEEN kind source` | Each page type where the source was reported, as in `login east=3/60 west=2/41`. Each front that saw it there, even a removed one, has its browsers for it, out of all that it saw there |
| `RULINGS` | Each ruling, as `kind source page accepted\|rejected developer day note`, and then ` idle` if it is. The page is `*` for the whole site |

A developer's change gets `OK 0` once it's on disk, or else `ERR down`.

| Change | What it does |
|-|-|
| `ACCEPT [page=NAME] kind source note` | Accepts the source for that page type, or else for every one |
| `REJECT kind source note` | Rejects it for the whole site |
| `WITHDRAW [page=NAME] kind source` | Removes just that ruling, or gets `ERR ruling` if there's none |

A ruling replaces any with the same kind, source and page. A source is read as in REPORT, and ACCEPT and WITHDRAW also take `https://*.DOMAIN`, spelled as a permit is. REJECT takes only what a proposal could let load: an HTTP or HTTPS address, `data`, `blob`, `inline`, `eval` or `wasm-eval`. A misspelled host is still an address, so read PROPOSE afterward. The site's own origin can't be accepted or rejected. A note, such as a ticket number, is spelled like a page type. A bad change or SEEN gets the first error that applies, of `args`, `page`, `kind`, `source`, `note` and `permit`.

Each line of STATUS ends with ` over-quota=N` and then ` malformed=N`, each left out where N is 0. The first counts the REPORT lines that got `ERR quota`, and the second those that got `ERR args`, `browser`, `page`, `kind` or `source`, with their repeats. The first line of BLOCKED and of TEST ends in the same way, with the whole site's totals for all retained days and fronts, even with `page=`. A refusal is counted on disk before its `ERR` is sent, uses no quota, and expires with that day's reports. No part of its line is stored.

Each blocked source has a verdict: `rejected`, `withheld` (the proposal would allow it if nothing were rejected), `add-on`, `few-browsers`, `few-fronts`, `not-permitted` (it has the evidence but no permit), or `needed` (the proposal allows it, and your policy doesn't). `needed` comes before all the others, and then `rejected` and `withheld`. `add-on` means that it's an add-on's own file, or that no front vouches for it and at least one finds it to be an add-on by the rule above, even if a front vouches for its wildcard. So while too few fronts vouch for a service's wildcard, its hosts are called `add-on` if each follows a few browsers.

A bad request gets `ERR word`, and src/protocol.stet explains each word. `ERR policy word` names the part of a policy that's malformed, or that can't be counted exactly from the reports, such as a path, a nonce, a hash or `'strict-dynamic'`.

## What's proved
These hold for any reports, rulings and settings. They're about calls that finish, and take the store's tables and the token check at their word. `stet prove --list-claims` prints the claims.

Three gaps apply throughout:
- **What an entry allows is only partly proved.** Below, "allows" and "can load" mean by this program's matching, and "Matching" says how much of that is proved.
- **Most reading and printing is only tested.** That covers the settings, which ruling a line or a stored row spells, every request line but TEST's, and every answer but the first line of TEST and BLOCKED. So the rules for the proposal are proved of what's worked out. That PROPOSE and EVIDENCE work it out from the right reports, former names, rulings and page type, and print it correctly, is only tested.
- **The rule is proved to be followed, and not to be right.** Whether it tells real needs from add-ons is only tested. See "Where it can be wrong".

**The proposal**
- **Floods.** Whichever browser and whichever front you suspect, each entry besides `'self'` was accepted by a developer, or allows something that another browser reported through another front. One sender can still be the last that's needed, as above.
- **Repeats.** The proposal has the same entries however often a front repeats a report, on however many days and in whatever order.
- **Other fronts.** What a front vouches for doesn't depend on other fronts' reports, or on rulings.
- **The bar.** A front vouches for a source or backs a host exactly when "How it decides" says so, and its two numbers are exact. The site's own origin and an add-on's own files get no votes.
- **Entries.** Besides `'self'`, an entry is proposed exactly when all three of these hold: enough configured fronts vouch for it or back it by that rule, or it was accepted for that page type; it has any permit that it needs; and it isn't withheld.
- **Split votes.** An HTTPS origin that isn't rejected is allowed, by name or by its wildcard, if enough fronts vouch for it or back it on one page type. Backing takes no entry away, and adds no wildcard. It adds only hosts that some front vouches for, or whose wildcard is withheld.
- **Plain needs.** An HTTPS origin that isn't rejected is allowed if enough fronts see it on the same page type and on no other, with the bar's number and share of browsers there.
- **Wildcards.** The proposal restricts all three kinds, and each entry is `'self'`, one HTTPS origin, or something that the owner listed for that kind. So whatever it lets load is the site's own, is covered by a permit, or was itself reported or accepted.
- **Rejections.** A rejected source can't load, unless it's the site's own. A rejection lets nothing new load. Recognizing every wildcard and `http://` entry that covers the source is only tested.
- **Acceptances.** Accepting one entry neither adds nor removes any other, unless it replaces a rejection.
- **Renamed fronts.** The proposal has the same entries as if each front's reports had all been saved under its present name. The rule on floods holds for a front under all of its listed names. Renaming loses no report, and changes nothing in one but a listed name.
- **Former names.** The start refuses a well-formed `formerly` exactly when a key isn't a configured front, or a name belongs to two fronts. Nobody is served before that check.

**The counts**
- TEST takes the page type and the policy that its line spells. Each kind goes by its first directive, or else by the first `default-src`, and no word there is skipped but `'none'` and `'report-sample'`. A header with a comma or an unknown directive is never counted.
- The first line of TEST and of BLOCKED counts each stored report of that page type once, with its repeats, as allowed or as blocked, whatever `formerly` says.
- That line ends with the exact totals of the stored counts of refusals, whatever the page type.
- Given that page type's reports, each blocked source's three numbers are exact, and the sources' reports add up to the blocked total.

Which directives are ignored, and which entries are refused as impossible to count, is only tested. So is that a valid policy isn't refused.

**Matching**
- `'self'`, `data:`, `blob:` and one HTTPS origin each match themselves and nothing else, and `*` matches every HTTP and HTTPS origin and nothing else. Inline code and eval take their keywords.
- `*.a.example` matches only hosts that end in `.a.example`. That it matches all of them is only tested.
- An origin or a wildcard reads back as it's printed. Reading and printing any other entry, even `'self'`, is only tested.

The other matching rules, such as that an `http://` entry allows its HTTPS twin, are only tested. Matching was written from the CSP Level 3 rules, and hasn't been compared with a real browser.

**The reports and rulings**
- Adding a report counts it once and lowers no other count. It's refused only if it needs a new row and its own front or browser has used up that day's quota. That each report which gets `OK` was added, and is on disk, is only tested.
- Each line that's refused as over a quota or malformed is counted once, for its own day and front, and no other line is. Counting a refusal changes no stored report. That the count is on disk before the `ERR` is sent is only tested.
- A path, query or fragment after an origin is dropped, and a stored source reads back as the same source. An address that spells out its default port, or pads its port with zeros, isn't covered.
- Reports are saved only under the name of the front whose token was accepted. Only a developer who has signed in gets an answer to a query, or changes a ruling.
- A line is read as a rejection only if it names one source that a single origin or a possible permit would let load. That each such source can be rejected is only tested.
- Making or withdrawing a ruling changes one stored row at most, and no report or count of refusals. That different rulings never share a row is only tested. Adding a report, counting a refusal and expiry change no ruling.
- A reply is flushed before the next save or query begins.
- The cutoff for expiry is the right day. Removing just the rows before it is only tested.

## What's only tested
- Every line of PROPOSE, EVIDENCE, BLOCKED, TEST, SEEN and RULINGS is compared with a plain model, on drawn reports, rulings, bars, permits, former names and policies. On such draws the printed proposal, given to TEST, gets BLOCKED's answer, and no permit changes which blocked sources are called add-ons.
- On drawn traffic with known needs and a known add-on, the needs are proposed and the add-on isn't.
- A service whose visitors spread evenly over its hosts can load, at drawn sizes of each front. So can one whose visitors pick a host at random, if one front vouches for every host and each other front has 20 visitors, with two for each host.
- Under a permitted wildcard, up to five drawn add-ons can't load, and a service that's spread evenly over its hosts can, whatever they and one browser report on other pages.
- A script that all of its pages' visitors load stays in the proposal under one browser's drawn floods.
- Queries stay within a limit on work, given 20,000 rows and a policy with thousands of entries, or thousands of rulings or former names.
- Quotas and expiry are compared with a plain list.
- Former names change no stored report, no quota, no line of STATUS, and no number in the lines of TEST.
- Over drawn lines, power losses and days, STATUS, BLOCKED and TEST account for each report that was confirmed or refused.
- Confirmed reports survive simulated crashes, power losses and disk faults, including during expiry and when fronts send at once. So does the count of a refusal that a front was told of, and a confirmed change of ruling.
- Examples cover STATUS, errors and their order, a ruling's developer and day, developers who act at once, settings, which schemes are an add-on's, that no path reaches the disk, and that an expired report leaves it.

As a query reads a stored row, it checks that the kind and the source, and a ruling's page, are well formed, and fails if they aren't.
