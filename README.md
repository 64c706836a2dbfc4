# What the Page Policy Blocks

This server helps a site to write a Content Security Policy for its scripts, fonts and images. The site's front servers forward browsers' violation reports to it over TCP. It tells what the pages need from what browser add-ons inject, and proposes a narrow policy. Developers read that proposal, see what it would still block, and correct it.

## Try it
Build it with `stet build`, and then run this in bash. Two fronts each report 50 visitors who load a map, one who opens a chat, and one who has an add-on.

```bash
folder=$(mktemp -d)
echo '{"origin": "https://portal.example"}' > "$folder/site.json"
FRONT_TOKENS=east:east-0123456789abcdef,west:west-0123456789abcdef \
DEVELOPER_TOKENS=dana:dana-0123456789abcdef \
  tmp/main --listen 127.0.0.1:7400 --config "$folder/site.json" --data "$folder/data" \
  > "$folder/log" 2>&1 &
server=$!
until grep -qs '^listening' "$folder/log" || ! kill -0 $server; do sleep 0.1; done

# Sends a line, and prints it with its reply. After "OK n" come n more lines.
say() {
  echo "> $*"
  echo "$*" >&3
  read -r word count <&3
  echo $word $count
  while ((count-- > 0)); do read -r line <&3; echo "$line"; done
}
sign_in() { exec 3<> /dev/tcp/127.0.0.1/7400; say "$@" > /dev/null; }

for front in east west; do
  sign_in FRONT $front-0123456789abcdef
  for n in {1..50}; do say REPORT $front$n clinics image https://maps.example; done
  say REPORT ${front}3 clinics script https://chat.example
  for page in home clinics; do say REPORT ${front}7 $page script https://coupons.example; done
done > /dev/null

sign_in DEVELOPER dana-0123456789abcdef
say PROPOSE
say EVIDENCE
say BLOCKED
say ACCEPT script https://chat.example WEB-412
say PROPOSE

exec 3>&-
kill $server; wait $server; rm -r "$folder"
```
```text
> PROPOSE
OK 1
script-src 'self'; font-src 'self'; img-src 'self' https://maps.example
> EVIDENCE
OK 1
image https://maps.example clinics east=50/50 west=50/50
> BLOCKED
OK 3
allowed=100 blocked=6
script https://chat.example few-browsers reports=2 browsers=2 pages=1
script https://coupons.example add-on reports=4 browsers=2 pages=2
> ACCEPT script https://chat.example WEB-412
OK 0
> PROPOSE
OK 1
script-src 'self' https://chat.example; font-src 'self'; img-src 'self' https://maps.example
```

## Making a policy for your site

### 1. Start the collector
Start it as above, with your site's HTTPS origin and a lasting folder for `--data`. FRONT_TOKENS and DEVELOPER_TOKENS hold `name:token` pairs. Give each front and each developer a different token, made from 16 random bytes. You need at least two fronts, since neither one browser nor one front is believed alone. There's no TLS, so keep the collector on a private network.

### 2. Set up the fronts
Serve the pages with `Content-Security-Policy-Report-Only: script-src 'none'; font-src 'none'; img-src 'none'` and a reporting address. With `'none'`, every visit is reported. A looser trial hides the visitors who have no add-ons, which makes add-ons look common.

A front connects and sends `FRONT token`. For each violation it then sends `REPORT browser page kind source`, and gets `OK` once that's on disk. Have it log every `ERR`.

- **`browser`** is a tag, and browsers are told apart by that alone. Make it from something that a visitor can't choose, such as a keyed hash of their IPv4 address, or of the first 48 bits of an IPv6 one. Whoever has 20 tags can get a source proposed for a page type with 200 browsers or fewer.
- **`page`** is the type of page, such as `booking`, and never its address. Like a tag, it's 1 to 64 letters, digits or `-_.`.
- **`kind`** is `script`, `font` or `image`.
- **`source`** is the report's `blocked-uri`. It's a URL, of which only the origin is kept, a scheme such as `data`, or `inline`, `eval` or `wasm-eval`.

**Remove all spaces and line breaks from `blocked-uri` before you send it.** Any visitor can post a report, and a line break lets them add REPORT lines with tags of their own. One visitor could then get any host proposed.

One front should send all of a page view's reports. To send fewer reports, sample whole browsers.

### 3. Read the proposal and BLOCKED
A developer connects and sends `DEVELOPER token`. `PROPOSE` gives the policy, and `EVIDENCE` says why each entry is in it. The policy always allows `'self'`. By default it adds a source once two fronts *vouch* for it, because each saw at least 20 browsers, and a tenth of a page type's, report it there, and found it not to be an add-on. Anything but a single HTTPS origin also takes the owner's *permit*, in the settings.

`BLOCKED` counts the reports that the proposal would allow and block, and gives each blocked source a verdict. `TEST` does the same for a policy of your own.

| Verdict | What it means |
|-|-|
| `needed` | The proposal allows it, and your policy doesn't. |
| `rejected` | A developer has rejected it. |
| `withheld` | The proposal would allow it if nothing were rejected. |
| `not-permitted` | It has the evidence, but no permit. |
| `add-on` | It's an add-on's own file, such as `chrome-extension`, which can't be proposed or permitted. Or no front vouches for it, and at least one finds it to be an add-on, even if a front vouches for its wildcard. |
| `few-fronts` | Some fronts vouch for it or for its wildcard, but too few. |
| `few-browsers` | No front saw enough browsers report it on one page type. |

The first that applies is given. **Don't trust `blocked=0` beside `over-quota=` or `malformed=`.** Those count refused reports, which are neither allowed nor blocked. A misspelled page type also looks as if nothing is blocked: `BLOCKED page=Home` gives `allowed=0 blocked=0` when the reports are for `home`.

### 4. Correct it with rulings
Reports can't always settle what a source is, so read "Where it can be wrong" before you enforce a policy. `SEEN kind source` shows where a source was reported. You can then make a *ruling* on it, which outranks the evidence but not the owner's permits. A ruling needs no reports and never expires, and `WITHDRAW` removes it.

**`ACCEPT kind source note`** adds the source's own entry to the proposal, and changes nothing else. With `page=NAME`, it's for that page type's proposal and the whole site's. Anything but one HTTPS origin needs that very entry among the kind's permits. An acceptance is *idle*, and adds nothing, while its entry is withheld or its permit is gone.

**`REJECT kind source note`** keeps the source from loading anywhere on the site. A policy can't name exceptions, so every entry but `'self'` that would let it load is *withheld*, whether earned or accepted. That includes a wildcard over it, its `http://` twin, and `'unsafe-eval'` over `wasm-eval`. A withheld wildcard gives way to those of its hosts that have enough evidence of their own. **Its rarer hosts are blocked, so read BLOCKED after a rejection,** and accept those that you need. Read PROPOSE too, since a misspelled host is rejected without complaint.

## Running it

### Settings
In the file that `--config` names, only `origin` is required. There are no permits or former names by default, and these numbers are the defaults:

```json
{
  "origin": "https://portal.example",
  "permits": {"script": [], "font": ["data:"], "image": ["https://*.tiles.example"]},
  "formerly": {"coast": ["east"]},
  "bar": {"browsers": 20, "percent": 10, "fronts": 2},
  "retention": {"days": 7, "rows_per_front": 50000, "rows_per_browser": 500}
}
```
- **`permits`** are each `https://*.DOMAIN`, an HTTP origin, `data:`, `blob:`, `'unsafe-inline'`, `'unsafe-eval'` or `'wasm-unsafe-eval'`. A bare word, with no dot, colon or quotes, stops the start.
- **`bar`** is the evidence that a source needs. `browsers` and `fronts` can't be under 2. **Lowering `percent` lets add-ons in,** since it's also the share under which an add-on's browsers are few. One that 6% of visitors have is proposed at `"percent": 5`.
- **`retention`** has two quotas, which are for a day in UTC. A row holds all of that day's repeats of one report. Expiry trusts the machine's clock, so **a start with the clock far ahead removes every report.**

### Exit codes
| Code | Why it stopped |
|-|-|
| 0 | It was asked to, by SIGTERM or SIGINT. If that interrupted a write, the code is 143. |
| 1 | It couldn't listen, or failed in a way that has no other code. |
| 2 | An argument, a setting or a token is bad, there are fewer fronts than the bar asks for, or a newer release wrote the data. |
| 3 | Another process is using the data. |
| 4 | The data is damaged. |
| 101, 102 | It hit a bug, or ran out of memory. |

### Memory and time
A million rows, a third of them as long as is allowed, took 1.5 GB of memory at the peak, 4 s for PROPOSE and 8 s for BLOCKED. With every row under a permitted wildcard, that was up to 1.9 GB, 8 s and 12 s. **Memory can pass those figures.** With 700,000 of the longest rows, each for a different host, it was 2.4 GB after BLOCKED. A query that reaches the limit in STET_MEMORY has its connection reset.

Rulings and page types have no limit. A thousand rulings made no difference that showed, but a lying front can slow the queries, within its quota. A week of crafted reports made PROPOSE take about 15 s and BLOCKED 33 s.

### Removing or renaming a front
Only the fronts in FRONT_TOKENS vote, so a front that you take out loses its vote at the next start. Its reports still count in BLOCKED, TEST and SEEN until they expire, and can still slow them. **They also still decide verdicts,** so a front that was removed for lying can get a real need called `add-on`.

To rename `east` to `coast` and keep its evidence, change its name in FRONT_TOKENS, add `"formerly": {"coast": ["east"]}` to the settings, and restart. If it later becomes `shore`, list both: `{"shore": ["east", "coast"]}`. The setting changes nothing that's stored, so you can add it late or take it out again.

Reports saved under those names then count as that front's own, and are shown under its present name. Only STATUS and the quotas go by the name that a report was saved under. A browser seen under several of the names counts once, so have the new machine tag browsers as the old one did.

The server won't start if a key of `formerly` isn't in FRONT_TOKENS, or if a name would belong to two fronts, because it's in two lists or is another front's present name. So before you reuse a name, let its reports expire, and take it off its list. **List a name only under the front that had it.** The server can't tell who did, so a mistake can give one sender a say in two votes, or bring back a front that you removed for lying.

## The protocol
A request is one line of words, of up to 16 KB. The first is `FRONT token` or `DEVELOPER token`, and gets `OK`. A front needn't wait for one reply before it sends the next report, as long as it keeps reading the replies.

A developer's query gets `OK n` and then n lines. To ask about one page type, put `page=NAME` right after any command but STATUS and RULINGS.

| Query | Its lines |
|-|-|
| `PROPOSE` | The proposed policy, as a header's value |
| `EVIDENCE` | Each proposed source and page type, with each vouching front's browsers, out of all that it saw there. An acceptance that isn't idle has the line `kind entry page accepted-by=developer`, and a withheld entry has none |
| `BLOCKED` | How many reports the proposal allows and blocks, and then each blocked source, those with the most browsers first |
| `TEST policy` | The same for a policy of yours, such as `TEST default-src 'self' *.cdn.example` |
| `STATUS` | How many reports and rows are retained for each day and front, and how many reports were refused |
| `SEEN kind source` | Each page type where the source was reported, as in `login east=3/60 west=2/41`. Each front that saw it there, even a removed one, has its browsers for it, out of all that it saw there |
| `RULINGS` | Each ruling, as `kind source page accepted\|rejected developer day note`, and then ` idle` if it is. The page is `*` for the whole site |

A developer's change gets `OK 0` once it's on disk, or else `ERR down`.

| Change | What it does |
|-|-|
| `ACCEPT [page=NAME] kind source note` | Accepts the source for that page type, or else for every one |
| `REJECT kind source note` | Rejects it for the whole site |
| `WITHDRAW [page=NAME] kind source` | Removes just that ruling, or gets `ERR ruling` if there's none |

A ruling replaces any with the same kind, source and page. Its note, such as a ticket number, is spelled like a page type. A source is read as in REPORT, and ACCEPT and WITHDRAW also take `https://*.DOMAIN`, spelled as a permit is.

Each line of STATUS ends with ` over-quota=N` and then ` malformed=N`, each left out where N is 0. The first counts the REPORT lines that got `ERR quota`, and the second those that got `ERR args`, `browser`, `page`, `kind` or `source`. The first line of BLOCKED and of TEST ends in the same way, with the whole site's totals even if you give `page=`. These counts use no quota, and expire with their day's reports.

### Errors
A request that fails gets `ERR` and one of these words. The first five close the connection. From `args` to `permit`, the first that applies is given.

| Word | What it means |
|-|-|
| `denied` | The first line isn't a sign-in with a valid token. |
| `busy` | The server is full, this address has sent too many bad tokens, or the query waited a minute behind others. Try again later. |
| `down` | The report, the count of its refusal or the ruling couldn't be saved. |
| `long` | The line is over 16 KB. It isn't counted as a refused report. A proposal of over some 500 origins is too long for TEST, but BLOCKED still counts it. |
| `unknown` | There's no such command for this client. Fronts can only report, and developers can't. |
| `args` | The command has the wrong number of words. |
| `browser`, `page`, `kind` | That word is malformed. |
| `source` | The source is malformed, or has a host that a policy can't spell (one with an underscore, a final dot or an IPv6 address). REPORT also refuses the word `self`, which older browsers send. ACCEPT and REJECT refuse the site's own origin, and REJECT takes only an HTTP or HTTPS address, `data`, `blob`, `inline`, `eval` or `wasm-eval`. |
| `note` | The ruling's note is malformed. |
| `permit` | Accepting this would take a permit that the owner hasn't given. |
| `ruling` | There's no such ruling to withdraw. |
| `quota` | The report needs a new row, and its front or its browser has used up today's. |
| `policy WORD` | That word of TEST's policy is malformed, or can't be counted exactly from the reports, as with a path, a nonce, a hash or `'strict-dynamic'`. |

## How it decides
Each front server's reports are judged apart from the others'. A front *vouches* for a source on a page type when all of these hold:
- At least 20 different browsers reported it there. Repeats don't count.
- They're at least 10% of the browsers that reported anything there.
- It isn't an add-on.

**A source is an add-on if it follows its browsers, and they're few.**
- *It follows them* if, of those that were seen on two or more page types, more than half reported it on every one.
- *They're few* if they're under 10% of all the browsers seen on the page types where it was reported. Stray reports don't bring a page type into that count: it takes two browsers with the source, and 10% of that page type's. But all of its page types count if a quarter of its browsers reported it where it's under 10%.

A source is proposed once two fronts vouch for it on the same page type, and it has any permit that it needs. Rulings don't change what a front vouches for.

### Under a permitted wildcard
A permitted wildcard is used only if the hosts under it that don't pass by themselves do pass together, and each host but the site's own counts toward the narrowest wildcard that covers it.

**An add-on is left out when its wildcard is judged, unless it keeps to page types that the wildcard serves.** Each of a service's many hosts can look like an add-on, but together they reach most of their pages' visitors.
- The wildcard *serves* a page type if at least half of the browsers there reported one of its hosts. A host that half of them reported by itself doesn't count.
- The add-on *keeps to them* if at least half of its browsers reported it nowhere else.

A busy front can vouch for a service's hosts while a quiet one vouches for their wildcard, or for just some of them. So a front *backs* a host on a page type if at least two of its browsers reported the host there, for that kind, and one of these holds:
- It vouches there for that host's wildcard.
- It vouches there for a different host that counts toward the same wildcard, and some other front vouches there for this host.

A host is also proposed once two fronts vouch for it or back it on the same page type, and each front counts once. Backing counts for nothing on a page type where the wildcard is itself proposed by their votes, and a vote for a host never counts toward a wildcard. A withheld wildcard isn't proposed, so its hosts can be proposed on backing alone.

## Where it can be wrong
An add-on may be proposed if:
- A tenth of all visitors have it, which looks like a need of the whole site. Two fronts can also see a tenth by chance, if it's a little rarer or they see few browsers.
- Its browsers mostly keep to page types where a tenth have it, such as staff who see only staff pages.
- It isn't seen to follow them, because it runs on only some pages, or because a front sees hardly any of them on a second page type.
- It's under a permitted wildcard, one front takes it for a need, and another backs it. Where the page needs that wildcard or another of its hosts, backing takes just two browsers, even if it follows them. If a rejection withholds that wildcard, backing alone is enough.

A wildcard that a page needs lets every add-on under it load too, until you reject one. Add-ons can also earn a wildcard together, and BLOCKED then shows none of them, if:
- They keep to page types that it serves, because half of the visitors there have one of them, or use a real service's hosts.
- They aren't seen to be add-ons host by host, as when a host has just a browser or two, and those saw one page type.

A real need may be left out, and called an add-on, if its browsers seldom see a page without it and:
- Under a tenth of its pages' visitors use it, such as a font for a language that few choose.
- It's needed on quiet pages, but a quarter of its browsers also load it on a busy one where it's rare.
- It's spread over a wildcard's hosts, which each have under a tenth of its pages' visitors, and the wildcard doesn't serve those pages. That's so if under half of their visitors use the service, or if one host has most of them. The reports look just like several add-ons', so accept the wildcard.
- It's spread over a wildcard's hosts, which each follow a few browsers, and too few fronts vouch for that wildcard.

A real need may also be left out with no such verdict:
- An add-on that isn't left out can outnumber a quiet page's service under the same wildcard, and make the whole look like an add-on. One that changes its host from page to page isn't left out. Rejecting it doesn't help, so accept the service's hosts.
- A host that no front vouches for can be left out beside its neighbours. If one front has 21 browsers for one host and 19 for another, and a second front has 19 for each, only the first host is proposed.
- A service that gives each front its own hosts can lose its wildcard as traffic grows. With 19 browsers for each host, both fronts vouch for the wildcard. With 20, each vouches for just its own hosts, and nothing is proposed. Accept the wildcard.
- One stray report can take out a need that seems near no threshold. If a quarter of its browsers load it on a page type where it's rare, all of its page types count. One report on a busy page can then make its browsers few, though every visitor of a quiet page needs it.

A browser counts once however much it sends, but one can still tip a source that's right at one of these thresholds, and can do so on many quiet page types at once. Likewise a front has one vote, which can be the last that a source needs, and the other may be just a backing. For two honest votes despite a lying front, run three fronts and set the bar's `fronts` to 3.

## What's proved
These hold for any reports, rulings and settings. They're about calls that finish, and take the store's tables and the token check at their word. `stet prove --list-claims` prints the claims. Three gaps apply throughout:
- **The rule is proved to be followed, and not to be right.** Whether it tells real needs from add-ons is only tested.
- **Most reading and printing is only tested.** That covers the settings, stored rulings, every request line but TEST's, and every answer but the first line of TEST and BLOCKED. So the proposal is proved as it's worked out, and that PROPOSE and EVIDENCE show the right one is only tested.
- **What an entry allows is only partly proved,** and "allows" and "can load" below mean by this program's matching. `'self'`, `*`, `data:`, `blob:` and one HTTPS origin are proved to match just what they should, and inline code and eval to take their keywords. `*.a.example` is proved to match only hosts that end in `.a.example`. The rest is only tested, such as that it matches all of them. Matching follows CSP Level 3, and hasn't been compared with a real browser.

**The proposal**
- **Floods.** Whichever browser and front you suspect, each entry besides `'self'` was accepted by a developer, or allows something that another browser reported through another front. Repeating or reordering reports changes no entry.
- **Votes.** A front vouches for a source or backs a host exactly when "How it decides" says so, and its two numbers are exact. What it vouches for doesn't depend on other fronts or on rulings, and takes the bar's number of browsers that really reported something which the entry allows.
- **Entries.** Besides `'self'`, an entry is proposed exactly when enough configured fronts vouch for it or back it, or it was accepted, so long as it has any permit that it needs and isn't withheld.
- **Wildcards.** The proposal restricts all three kinds, and each entry is `'self'`, one HTTPS origin, or something that the owner listed for that kind.
- **Needs.** An HTTPS origin that isn't rejected can load if enough fronts vouch for it or back it on one page type. So can one that enough fronts see on the same page type and no other, with the bar's number and share of browsers.
- **Backing** takes no entry away, and adds no wildcard. It adds only hosts that some front vouches for, or whose wildcard is withheld.
- **Rulings.** A rejected source can't load, unless it's the site's own, and a rejection lets nothing new load. Accepting one entry neither adds nor removes any other, unless it replaces a rejection.
- **Renamed fronts.** The proposal has the same entries as if each front's reports had all been saved under its present name, and the rule on floods holds for a front under all of its listed names. Nobody is served if a key of `formerly` isn't a front, or a name belongs to two.

**The counts**
- TEST takes the page type and the policy that its line spells. Each kind goes by its first directive, or else by the first `default-src`. Which directives are ignored, and which policies are refused, is only tested.
- The first line of TEST and of BLOCKED counts each stored report of that page type once, with its repeats, as allowed or as blocked, and ends with the exact totals of the stored refusals.
- Given that page type's reports, each blocked source's three numbers are exact.

**The reports and rulings**
- Adding a report counts it once and lowers no other count. It's refused only if it needs a new row and its own front or browser has used up that day's quota. That each report which gets `OK` was added is only tested.
- Each line that's refused as over a quota or malformed is counted once, for its own day and front, and no other line is.
- A path, query or fragment after an origin is dropped. An address that spells out its default port, or pads its port with zeros, isn't covered.
- Reports are saved only under the name of the front whose token was accepted. Only a developer who has signed in gets an answer to a query, or changes a ruling.
- A line is read as a rejection only if it names one source that a single origin or a possible permit would let load.
- Changing a ruling changes one stored row at most, and no report. Reports and expiry change no ruling.
- The cutoff for expiry is the right day. Removing just the rows before it is only tested.

## What's only tested
- **Answers.** Every line of PROPOSE, EVIDENCE, BLOCKED, TEST, SEEN and RULINGS, with its verdict, is compared with a plain model, on drawn reports, rulings, settings and policies. Quotas and expiry are compared with a plain list.
- **The rule.** On drawn traffic with known needs and known add-ons, the needs can load and the add-ons can't. That includes services and add-ons under a permitted wildcard, and one browser's floods.
- **Durability.** Whatever was confirmed or counted as refused survives simulated crashes, power losses and disk faults, including during expiry and when several fronts send at once.
- **Cost.** Queries stay within a limit on work, given 20,000 rows and thousands of entries, rulings or former names.
- **Examples** cover STATUS, the errors and their order, developers who act at once, bad settings, which schemes are an add-on's, and that no path reaches the disk. "Try it" is run as it's shown.

As a query reads a stored row, it checks that the kind and the source, and a ruling's page, are well formed, and fails if they aren't.
