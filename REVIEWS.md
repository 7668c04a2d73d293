# Reviews

Each is of the code as it was then. Bugs 1, 2 and 4 have been fixed since, as have text with no quotes and a lost indent before IN and a type. README.md says what holds today.

## January 9, 2027, of 237659e

I read the rules, the claims and the screens, and tried the page in Chromium and the simulated browser: second pastes, two tabs, corrections, links, delete and Undo, full storage and random clicks. I read 25 odd pastes, and timed the built page with up to 200 names. Of 12,000 drawn zones, about 6,400 got a plan, and each of those could be ticked to its end with late steps and corrections. I found no fault in a correction of the addresses, and no claim that's false.

Unless a case says otherwise, it's Monday, March 1, 2027 at 9:00 AM UTC, the domain is rosa.test, the new server is 203.0.113.80, and the DNS is somewhere else. *The usual zone* is:

    $TTL 3600
    @ 86400 NS ns1.oldhost.test.
    @ 86400 NS ns2.oldhost.test.
    @ A 192.0.2.10
    www CNAME @
    mail A 192.0.2.10
    @ MX 10 mail
    @ TXT "v=spf1 +a +mx ~all"

### Bugs

**1. The account is closed, with an all clear, while a subdomain still uses the old name servers.**

- *Input:* the usual zone with `shop NS ns1.oldhost.test.` and `shop NS ns2.oldhost.test.`, as when a subdomain has a zone of its own at the same host. Everything moves, and the DNS moves too, to ns1.newhost.test and ns2.newhost.test, with no DS record.
- *Right answer:* no all clear, and at least a warning that names shop.rosa.test. Both lines go into the copy, so every lookup under shop goes on asking the old name servers for good, and fails once they're off. Rule 8 says that they stay on while any cache may ask them, and rule 5 forbids the all clear.
- *What it did:* it asked nothing about shop, and gave no warning. It said to close the account on Wednesday at 9:01 AM, with "No cached record can send anyone there any more." The chart says that the old name servers are then "No longer asked".

**2. A second paste shortens how long "no such record" is remembered, so staying mail can go to the new server.**

- *Input:* the website moves and the mail stays. Paste this, and answer "There's none" for the MX record. The plan adds one, waits a day, and switches on Tuesday at 9:01 AM. Then paste the same again with the SOA's last number lowered to 300, as when the customer has just lowered it for the move.

      $TTL 3600
      @ 86400 SOA ns1.oldhost.test. root.oldhost.test. 1 1h 15m 1w 86400
      @ A 192.0.2.10
      www CNAME @
      mail A 192.0.2.10

- *Right answer:* the switch is still on Tuesday. SPEC.md says that shortening a lifetime takes effect only after the previous one has passed, and a second paste keeps the longer lifetime of an address, an alias or an MX record for that reason. A sender who asked this morning remembers for a day that there's no MX record, and delivers to the website's address.
- *What it did:* it moved the switch to Monday at 10:01 AM, with no warning. For about 23 hours, such a sender's mail would go to the new server.

**3. A second tab's fields go on showing answers that have been replaced.** This one is small, and the plan itself is right.

- *Input:* with the usual zone and the DNS moving, open the New server stage in two tabs. In the first, change the address to 203.0.113.81 and the new name servers to ns1.right.test.
- *Right answer:* the second tab's fields show the saved answers, as its map does. Staff read those fields to check a move.
- *What it did:* its address field said 203.0.113.80, beside a map that said 203.0.113.81. Its name servers were the earlier ones too, and stayed so after a tick had fixed the answers. On the plan screen, "Not before" stayed empty after the other tab had chosen an hour.

### For the owner to decide

I saw each of these, and each could hurt a customer. README.md names several of them.

These give no warning:

- **A second paste forgets the earlier answer.** With `mail 86400 CNAME @` and staying mail, the switch waits a day for that alias to expire. Paste `mail 86400 A 192.0.2.10`, and it's in an hour. That's right if the first paste was mistaken. If the record has just been changed, cached aliases take the mail to the new server.
- **SPF and SRV lines aren't followed.** With the mail staying, `@ TXT "v=spf1 a -all"` stops covering the old server at the switch, and `_imaps._tcp SRV 0 0 993 rosa.test.` follows the website. An SRV line or an underscore alias that names the old host doesn't stop the all clear.
- **Giving an alias its own address changes where its mail goes.** With `news CNAME @` staying and `@ MX 10 in.post.test.`, mail for news.rosa.test goes to in.post.test today. After that step the name has no MX record, so it would go to 192.0.2.10.
- **The copy can differ from the zone.** `TXT v=spf1 mx -all` is copied with no quotes, which a name server reads as three strings. `TXT v=DMARC1 ; p=reject` becomes `v=DMARC1`. `_acme-challenge CNAME _acme-challenge.acme`, where acme has only an NS line, points to `_acme-challenge.acme.`, outside the domain. A subdomain's DS line is left out.
- **A pasted DS line's lifetime isn't used.** After `@ 172800 DS …`, the wait is still 1 day unless staff type 2.
- **The all clear covers only what was given.** It's given with `ftp A 192.0.2.11`, which may be the old server's second address, and with `shop CNAME store` and no record for store.

These are told, or are only a nuisance:

- **A wildcard's answer can be entered as a name's own record,** though the form warns against it. With `* CNAME @` and that done for mail, the page says "Nothing that's staying depends on a name that's moving", and the mail would follow the website.
- **A correction is refused once "Create mx.rosa.test" is ticked,** which the ticket doesn't list. Unticking that step after 23 hours, on purpose or by one stray click, put the switch off by 23 hours, and there's no Undo.
- **A link from before a correction opens as a second move,** and the list of moves doesn't show which has the right address.
- **A null MX, as in `www MX 0 .`, stops a paste** with "Enter a name such as mail.rosa.test", so it can't get into the copy.
- **Many staying aliases beside many moving names are slow.** With about 100 of each, the plan screen took 7 seconds and a tick 13. With 100 names in all, each took under 2.

## January 9, 2027, of 865c298

A second review, of what the one above left out. Its three bugs are still open, since no code has changed. In Chromium I tried zones as they arrive by mail or with another domain's lines, name servers under the domain, odd new addresses, printing to PDF, double clicks, refused entries, odd page addresses, storage cut short, three other languages, a chosen hour at a change of the clocks, a clock set back, and lifetimes of 0 and of the maximum. With 100 moving names ticked a minute apart, a tick took 0.3 seconds. With 1,000 other records, a paste took up to 3 seconds and a tick up to 1.3. I found no claim that's false.

The date, the addresses and the usual zone are as above. Everything moves, unless a case says otherwise.

### Bugs

**4. A line that's indented with no-break spaces is given to the wrong name, and the account is closed with an all clear.**

- *Input:* paste this, where each `·` is a no-break space (U+00A0), which is how a mail or a web page often keeps an indent.

      $TTL 3600
      @ IN MX 10 mail
      @ IN A 192.0.2.10
      ····IN AAAA 2001:db8::10
      www IN CNAME @
      mail IN A 192.0.2.10

- *Right answer:* the AAAA line is rosa.test's and the switch removes it, as it does with plain spaces. Or else the paste is refused. The two pastes look the same, and between a line's words the page does read that character as a space.
- *What it did:* it accepted the paste, and listed the line as a record of `in.rosa.test`. It asked nothing and gave no warning. No step removes rosa.test's AAAA line, so visitors on IPv6 go to the old server for good. It said to close the account at 10:06 AM, with "No cached record can send anyone there any more." That breaks rules 1 and 5.
- *If the DNS moves too,* rule 9 is broken. With `····IN TXT "v=spf1 mx -all"` under the AAAA line, the copy has `in.rosa.test. 3600 TXT "v=spf1 mx -all"`. The domain loses its SPF line, and there's no warning about SPF.

**5. A line that lacks a field is kept, and goes into the copy.** This one is small.

- *Input:* the usual zone with `@ CAA 0 issue` and `_25._tcp.mail TLSA 3 1 1`, as when long lines are cut off. The DNS moves too.
- *Right answer:* README.md says that the whole paste is refused "if a line to be kept lacks a field".
- *What it did:* it accepted both, and the copy has `rosa.test. 3600 CAA 0 issue` and `_25._tcp.mail.rosa.test. 3600 TLSA 3 1 1`, which aren't valid records. It accepted `@ CAA 0` and `@ SSHFP 1` too.

**6. The Records stage says that staying mail doesn't depend on the website, when it does by way of a wildcard.** This one is small too, since there's no plan.

- *Input:* the mail stays, and the usual zone has `* CNAME @` in place of its line for mail. Answer "There's none" for mail.rosa.test, as the form says to.
- *Right answer:* no such assurance. The mail is found through the website's address, which is the trap that SPEC.md describes.
- *What it did:* it said, in green, "Nothing that's staying depends on a name that's moving." Under that, it rightly asked for mail.rosa.test to be given a record.

### For the owner to decide

I saw each of these, and the page warns of none.

- **The domain's own name servers can be moved like any other name.** Take the usual zone with ns1.rosa.test and ns2.rosa.test as its name servers, both at 192.0.2.10. The page asks about them without saying what they are, and "All that remain: Moving" points both at the new server. With the mail and the DNS staying, the last step then turns them off at the old host. With the DNS said to be somewhere else, which those records contradict, the account closes at 10:06 AM with the all clear.
- **"There's no DS record" is believed after a paste that has one.** With `@ DS …` and `@ DNSKEY …` pasted, the name servers are changed at 9:01 AM. If the paste is right, resolvers that check DNSSEC would refuse the whole domain.
- **A new server with only an IPv6 address is accepted.** With `2001:db8::80`, the switches remove every A line and add none, so nobody with only IPv4 can reach the website or the mail. `127.0.0.1, 0.0.0.0` gets a plan too.
- **Another domain's mail can follow the website.** With the mail staying and `bakery.test. MX 10 rosa.test.` pasted, the page says that nothing staying depends on a moving name, and the note never names bakery.test. An outside name is named only if it's left at the old server.
- **Another domain's zone replaces this one's records.** Paste a zone that has bakery.test's SOA line, no `$ORIGIN`, and `www CNAME bakery.test.`, and that becomes the record of www.rosa.test. A line that has lost its indent, such as `IN AAAA 2001:db8::10`, goes to in.rosa.test. A name server would read both that way, but staff wouldn't mean it.
- **The spare name can be one that's delegated.** With `mx NS ns.other.test.`, and an MX host that has to be replaced, the plan creates mx.rosa.test and sends the mail there. Lookups would go to that other name server. The step only says to check that the name isn't in use.
- **Opening the same link again, after ticking, shows the move with no ticks.** It's saved as a second move, and nothing says that the first is under way. After two ticks at 9:00 AM, the link gave a safe moment of 10:36 AM at 9:30 AM.
- **A printed checklist heads its first steps "Now",** with no time, though every later time counts from them.
