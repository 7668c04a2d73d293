# Reviews

## January 9, 2027, of 237659e

I read the rules, the claims and the screens, and tried the page in Chromium and the simulated browser: second pastes, two tabs, corrections, links, delete and Undo, full storage and random clicks. I read 25 odd pastes, and timed the built page with up to 200 names. Of 12,000 drawn zones, about 6,400 got a plan, and each of those could be ticked to its end with late steps and corrections. I found no fault in a correction of the addresses, and no claim that's false.

Unless a case says otherwise, it's Monday, March 1, 2027 at 9:00 AM UTC, the domain is rosa.test, the new server is 203.0.113.80, and the DNS is somewhere else. *The usual zone* is:

    $TTL 3600
    @ 86400 NS ns1.oldhost.test.
    @ 86400 NS ns2.oldhost.test.
    @ A 192.0.2.10
    www CNAME @
    mail A 192.0.2.10
    @ MX 10 mail
    @ TXT "v=spf1 +a +mx ~all"

### Bugs

**1. The account is closed, with an all clear, while a subdomain still uses the old name servers.**

- *Input:* the usual zone with `shop NS ns1.oldhost.test.` and `shop NS ns2.oldhost.test.`, as when a subdomain has a zone of its own at the same host. Everything moves, and the DNS moves too, to ns1.newhost.test and ns2.newhost.test, with no DS record.
- *Right answer:* no all clear, and at least a warning that names shop.rosa.test. Both lines go into the copy, so every lookup under shop goes on asking the old name servers for good, and fails once they're off. Rule 8 says that they stay on while any cache may ask them, and rule 5 forbids the all clear.
- *What it did:* it asked nothing about shop, and gave no warning. It said to close the account on Wednesday at 9:01 AM, with "No cached record can send anyone there any more." The chart says that the old name servers are then "No longer asked".

**2. A second paste shortens how long "no such record" is remembered, so staying mail can go to the new server.**

- *Input:* the website moves and the mail stays. Paste this, and answer "There's none" for the MX record. The plan adds one, waits a day, and switches on Tuesday at 9:01 AM. Then paste the same again with the SOA's last number lowered to 300, as when the customer has just lowered it for the move.

      $TTL 3600
      @ 86400 SOA ns1.oldhost.test. root.oldhost.test. 1 1h 15m 1w 86400
      @ A 192.0.2.10
      www CNAME @
      mail A 192.0.2.10

- *Right answer:* the switch is still on Tuesday. SPEC.md says that shortening a lifetime takes effect only after the previous one has passed, and a second paste keeps the longer lifetime of an address, an alias or an MX record for that reason. A sender who asked this morning remembers for a day that there's no MX record, and delivers to the website's address.
- *What it did:* it moved the switch to Monday at 10:01 AM, with no warning. For about 23 hours, such a sender's mail would go to the new server.

**3. A second tab's fields go on showing answers that have been replaced.** This one is small, and the plan itself is right.

- *Input:* with the usual zone and the DNS moving, open the New server stage in two tabs. In the first, change the address to 203.0.113.81 and the new name servers to ns1.right.test.
- *Right answer:* the second tab's fields show the saved answers, as its map does. Staff read those fields to check a move.
- *What it did:* its address field said 203.0.113.80, beside a map that said 203.0.113.81. Its name servers were the earlier ones too, and stayed so after a tick had fixed the answers. On the plan screen, "Not before" stayed empty after the other tab had chosen an hour.

### For the owner to decide

I saw each of these, and each could hurt a customer. README.md names several of them.

These give no warning:

- **A second paste forgets the earlier answer.** With `mail 86400 CNAME @` and staying mail, the switch waits a day for that alias to expire. Paste `mail 86400 A 192.0.2.10`, and it's in an hour. That's right if the first paste was mistaken. If the record has just been changed, cached aliases take the mail to the new server.
- **SPF and SRV lines aren't followed.** With the mail staying, `@ TXT "v=spf1 a -all"` stops covering the old server at the switch, and `_imaps._tcp SRV 0 0 993 rosa.test.` follows the website. An SRV line or an underscore alias that names the old host doesn't stop the all clear.
- **Giving an alias its own address changes where its mail goes.** With `news CNAME @` staying and `@ MX 10 in.post.test.`, mail for news.rosa.test goes to in.post.test today. After that step the name has no MX record, so it would go to 192.0.2.10.
- **The copy can differ from the zone.** `TXT v=spf1 mx -all` is copied with no quotes, which a name server reads as three strings. `TXT v=DMARC1 ; p=reject` becomes `v=DMARC1`. `_acme-challenge CNAME _acme-challenge.acme`, where acme has only an NS line, points to `_acme-challenge.acme.`, outside the domain. A subdomain's DS line is left out.
- **A pasted DS line's lifetime isn't used.** After `@ 172800 DS …`, the wait is still 1 day unless staff type 2.
- **The all clear covers only what was given.** It's given with `ftp A 192.0.2.11`, which may be the old server's second address, and with `shop CNAME store` and no record for store.

These are told, or are only a nuisance:

- **A wildcard's answer can be entered as a name's own record,** though the form warns against it. With `* CNAME @` and that done for mail, the page says "Nothing that's staying depends on a name that's moving", and the mail would follow the website.
- **A correction is refused once "Create mx.rosa.test" is ticked,** which the ticket doesn't list. Unticking that step after 23 hours, on purpose or by one stray click, put the switch off by 23 hours, and there's no Undo.
- **A link from before a correction opens as a second move,** and the list of moves doesn't show which has the right address.
- **A null MX, as in `www MX 0 .`, stops a paste** with "Enter a name such as mail.rosa.test", so it can't get into the copy.
- **Many staying aliases beside many moving names are slow.** With about 100 of each, the plan screen took 7 seconds and a tick 13. With 100 names in all, each took under 2.
