# Moving Without Losing Mail

This page helps hosting support staff move a customer's website without losing her mail.

A domain's DNS *records* say where its names lead. Together they're its *zone*, which its *name servers* give out. An *address* record (A or AAAA) gives a server, an *alias* (CNAME) points to another name, and an *MX* record names the hosts that take mail. On shared hosting, the MX record often leads to the website's own address record. Point that at a new server, and the mail goes there too, where it has no mailbox.

A change doesn't reach everyone at once, either. Other computers keep each answer in a *cache* for the record's *lifetime* (TTL), which may be a day, and nobody can recall it. So the mail has to be separated well before the website moves, and the old server has to stay on afterwards. The page asks about the records, and gives a timed checklist with those waits. Read its [limits](#limits) before you use it for a customer.

## Start it

It's written in Stet, and runs in the browser with no server. Stet's pages are experimental, and this one has been tried only in Chromium.

    stet run --watch    # serves it at http://127.0.0.1:8080
    stet test
    stet prove
    stet release        # writes the site to site/dist, to be served at the top of a site

## Plan a move

The interview has four stages: What's moving, Records, New server and Plan. Say that Rosa's website is moving to 203.0.113.80, and her mail is staying.

1. Enter `rosa.test` as the domain, and press **Start the interview**.
2. The website is already marked as moving and the mail as staying, so press **Next: Records**.
3. Press **Paste a zone file**, paste her records, and press **Add records**. Here `@` is the domain itself, and `$TTL` gives the usual lifetime in seconds.

```
$TTL 14400
@ A 192.0.2.10
www CNAME @
mail CNAME @
@ 7200 MX 10 @
```

4. The page says that a record that's about to change is also the way to the mail. Press **Next: New server**.
5. Enter `203.0.113.80` as the new server's address. Her DNS settings aren't in the old account, so press **No, somewhere else**, and then **Next: Plan**.

If it's 9:00 AM, the checklist is this:

| When | Step | The line that it adds |
|-|-|-|
| Now | Shorten the lifetime of rosa.test | `rosa.test 300 A 192.0.2.10` |
| | Give mail.rosa.test an address of its own | `mail.rosa.test 14400 A 192.0.2.10` |
| | Point the MX record at a name that's staying | `rosa.test 7200 MX 10 mail.rosa.test` |
| | Get the new server ready | |
| 1:01 PM, after a wait of 4 hours | Point rosa.test at the new server | `rosa.test 300 A 203.0.113.80` |
| 1:06 PM, after a wait of 5 minutes | Copy across whatever reached the old server late | |
| | Restore the lifetime of rosa.test | `rosa.test 14400 A 203.0.113.80` |
| | Turn off the website at the old host | |

The first wait lets the four-hour answers expire, and the second the five-minute ones. The heading says "Keep it open: it holds incoming mail and the mail apps". If the mail moved too, it would say when the old account can close.

Tick each step as you take it. A chart shows what caches may hold, with the plan and without it. You can print the plan, or copy it as a ticket note, a message to the customer or a link for a colleague. Moves are saved only in the browser, and a link holds a copy of one.

## The rules

A *service* is the website, incoming mail, the name that mail apps connect to, or any other name on the first stage's list. Each is *in use* and marked as moving, staying in the old account or staying elsewhere, or else it's marked as not used. The *old server* is wherever the moving services lead today. A *switch* is a step that sends one to the new server, and the *overlap* is the time when both servers must run. The *safe moment* is the earliest for the last step.

Each part below says what's proved for every input, and what's only tested. The proofs don't show that the page finds a good checklist. It proposes one and **checks it on every call,** including after each tick, and shows none that fails. What's proved is that a checklist which passes keeps these rules, if its steps are taken at its times.

### The checklist

These are proved:

- A staying service resolves to exactly its original addresses after every step, and no mix of old and new answers can send it anywhere else. A moving service always leads to its original addresses or the new ones.
- A replaced record is allowed its whole old lifetime in caches, so shortening a lifetime takes effect only after the previous one has passed.
- The overlap begins as soon as a moving service can lead to the new server, and ends as soon as none can lead to the old one. It's shown widened to whole minutes.
- The new server is made ready before the first switch, and by the start of the overlap. What reached the old server late is copied after the overlap, and **the old server stays on until the overlap is over.**
- Only the last step closes the account or turns off what has moved. It closes the account just when no staying service is in it, and the DNS is elsewhere or moves. No service in use can then reach the old server.
- The steps are in order of time, and change only the domain's own names. Each removes lines that are being served, and leaves just the record that was checked.

These are only tested:

- Sound answers get a plan, which keeps its steps and still passes however late they are. `rehearsal.tests` carries out random moves from their ticket notes, a second at a time, on name servers and a cache of its own.
- Staying mail keeps the order of its hosts.
- If mail apps connect to the website's own name, no DNS change can separate them, so the page asks for the apps to be changed first.
- If the account stays open, the page says when what has moved can be turned off. The heading names at most two things that stay, and a longer list goes below it.
- A time within two hours of a change of the clocks names its zone.

### Ticks and waits

Waits count from the ticks, so a late step moves the rest. Staff choose a pace, either "Keep the overlap short" or "Finish as early as possible". If the mail needs a host name of its own, a step *creates* one, such as mx.example.com, but caches also remember the answer "no such record" for a time. A *wildcard*, such as `*.example.com`, answers for names that have no record.

These are proved:

- Only the next step of a plan can be ticked, and only once its waits are over. It can be ticked from the first whole minute at which they are, unless the clock has been set back to before the last tick.
- An MX record is pointed away from a moving name only once caches have forgotten that a created name didn't exist, and any wildcard's answer for it.
- A switch waits for that too, and for the old answers of the names that were separated. With a short overlap, it also waits for each shortened record's previous lifetime, and for any hour that staff chose.
- The steps after the switches wait for the end of the overlap.
- While a step is ticked, the answers are fixed, apart from that hour and a *correction* of the new server's addresses. No screen can save a change that gets around these rules, though a whole move can be added, deleted or restored.
- A correction saves just the addresses that were asked for, of which there's at least one, and none is the old server's. Each ticked step keeps its lines and its time.
- The rule refuses a correction, and changes nothing, just when a switch is ticked in the saved move, there's no plan before or after it, or a ticked step would change.

These are only tested:

- An answer is saved while no step is ticked. A tick is for the step that was clicked, even in a tab that has missed another's change.
- The New server stage offers a correction while a move has ticks and a plan, and no switch is ticked. Nothing is saved until staff confirm, and if the server is ticked as ready, they're reminded to test it again.
- The page also refuses one if an address can't be read, or the tab has missed a change. Each refusal says why. If a ticked step has created a name with the wrong address, it says to remove that record, wait out its lifetime and take back the ticks as far as that step.
- A sound correction gives the steps that the right address would have had from the start, at the same times.

### Mail hosts

An MX host of moving mail is *separate* if it shares no address with a moving name, like a spam filter. With no MX record, the domain itself is the host. The Records stage asks whether to keep or replace each separate host. An answer holds for all the moving mail that uses the host, for as long as it's separate.

These are proved:

- No move can be begun that takes a separate host's MX line or changes its priority, unless staff have said to replace it. A kept host's lines are safe once it's begun, too.
- A kept host's addresses aren't the old server's, and a switch tells it to deliver to the new one. The overlap includes that switch, and lasts until no cache can send mail to a replaced host.

It's only tested that there's no plan until each has an answer, that a kept host is told after the other switches, and what the MX record becomes. Beside a kept host, the new server takes the best priority of the lines that it replaces, and otherwise it's the only line, at 10. If each host that isn't kept is or follows a moving name, the record is left alone.

### Other names

A name is *looked after* if it's a service in use, if a staying service passes through it before any moving name, or if some service passes through it and it will follow a moving name. Any other name of the domain that leads to the old server is *not looked after*, and it's *unmarked* until staff put it on the list. So with `@ MX 0 smtp` and moving mail, smtp is unmarked if it has an address of its own.

It's proved that no move can be begun unless each of the domain's names that leads to the old server is on the list, or a service in use passes through it. One that's left there is on the list, or a staying service still passes through it.

These are only tested:

- The Records stage asks about just the unmarked names, and says which would follow a moving name. There's no plan until each is marked, and a later answer can bring the question back.
- A name's MX record is marked apart from its address, as "mail for lists.example.com".
- A wildcard is marked and planned as one name, and **doesn't stand in for the record of any other.** If only the wildcard answers for a name that a service needs, the page says to give that name a record first. An unlisted alias of such a name counts as leading where the wildcard does.
- A move that was begun before the page asked about a name or a mail host keeps its steps and times, with a warning that nobody was asked. The question comes once every tick is taken back.

### Moving the DNS

The zone's *NS lines* list its name servers, and so does the *registry* of .com or the like, which is changed through the customer's registrar. A *DS record* there says that the zone is signed (DNSSEC). If the DNS is in the old account, it keeps the account open until staff say that it moves too.

These are proved:

- There's no plan until both lists of name servers are given, and whether there's a DS record. No name server can be both old and new, or under the domain.
- One step copies the zone, after those that shorten, create or give an alias its own address, and the next changes the name servers. The first step removes any DS record, at least its lifetime before that, and the last says to sign the domain again. If the DNS doesn't move, there's none of this.
- The *copy* has the domain's records as the earlier steps left them, the lines such as TXT that were kept from pastes, and nothing else. The ticket note has it as a zone file.
- Each later record change is made at both the old and the new DNS, and says so. They agree after every step, so the other rules hold whichever a computer asks.
- The last step, and no other, waits until no cache can hold the old name servers as the domain's own. That takes the longer of the zone's and the registry's lifetimes for them. The safe moment is the end of that wait or of the overlap, whichever is later, rounded up to the minute.
- Unless they're given, the zone's NS lines and the DS record last 1 day, and the registry's lines 2 days.

It's only tested that something besides the DNS has to move, that the other steps keep their order and waits, and that the chart shows how long the old name servers must stay on. So is the copy's spelling, with final dots and quotes, and that pasting it gives the same lines again. The step numbers its records, and the numbers aren't copied.

### Warnings and the all clear

A warning doesn't hold up the plan. An unlisted name of the domain is *not followed* if it leads to an outside name whose record wasn't given, which could be the old server's. Names with a label that begins with an underscore are left out. A subdomain is *stranded* if the DNS moves, and its own NS line names an old name server.

These are proved:

- The warnings name each name that isn't followed or is found not to be looked after, each separate host that was never asked about, and each stranded subdomain. If the DNS moves with no TXT line, they say that the mail's SPF and DKIM settings may be missing.
- The step that closes the account gives the *all clear*, "No cached record can send anyone there any more", just when no given record or service in use can still lead to the old server, every name is followed, and no subdomain is stranded. It names each given record that still can, even an outside one.
- A wait says "the last answers that lead to the old server" on the same terms, unless the name servers delay the safe moment.
- The last step repeats the names that aren't followed and the stranded subdomains. While one is stranded, the chart never says "No longer asked".
- The ticket note has every warning, and each step's explanation. Both it and the customer's message say if the account has to stay open, or the name servers delay the safe moment.

These are only tested:

- The right names are found not to be looked after, and their warning says whether they're left behind or follow to the new server. The closing step names only what's left, and no other words give an all clear.
- The plan screen has the same warnings, waits and lines as the note. The times that they give are right, as are the chart, the map and the rest of the wording.
- The warning of names that aren't followed is on the Records stage too, and links to each missing record's form. "There's none" counts as an answer.

### Pasting

Records can be typed, or pasted from a zone file or from dig. The page follows A, AAAA, CNAME and MX lines. The domain's TXT, SPF, SRV, CAA, PTR, NAPTR, SSHFP, TLSA, HINFO, LOC and subdomain NS lines are *kept lines*, which go into the copy.

These are proved, once a paste has been read:

- It never shortens a known lifetime of a record that's followed, of the domain's NS lines, or of "no such record", since caches may hold the longer one.
- It drops no address, unless it has an alias or a line of the same type for that name. So AAAA lines leave A lines alone.
- Its kept lines replace the known ones of their name and type. If that would drop one, the paste is refused and changes nothing. A line isn't dropped if it comes again with another lifetime, or with the copy's quotes.

These are only tested:

- Pasted records replace the known ones of their name and type. Staff can still shorten a lifetime or drop an address by typing. A refusal shows the lines that would be dropped, so that staff can paste them too, or remove them on the Records stage.
- The domain's own NS lines replace the old name servers. The last number of its own SOA line is the lifetime of "no such record", which is raised to that of any wildcard in the same paste. Until that's pasted or typed it isn't known, and a day is assumed. SOA and DNSSEC lines aren't kept.
- A pasted lifetime of 1 is read as 5 minutes, since DNS panels write that for "Auto", and the page says so. A typed 1 is a second.
- A kept line has its own lifetime and its text, and a name that it points to is made whole. With no lifetime and no `$TTL`, it takes the last one above it.
- TXT or SPF text with no quotes is one text, with single spaces. The copy quotes it, in strings of 255 bytes at most. Text that has any quotes is copied as it's written.
- A line that's indented, by any kind of space, belongs to the name above it. One that begins with IN and a type is refused, since it may have lost its indent. A name that's really `in` can be given in full.
- A name that's pointed to, with a dot but no final one, is under the domain only if the same paste has a record for it there.
- A paste is refused for an unknown type such as HTTPS, two numbers before a type, an indented name that's spelled like a type, a name that can't be read, or an open parenthesis or quote. So it is if a kept line has no value, or an NS, PTR, SRV or NAPTR line has the wrong number of fields.
- A semicolon begins a comment, so a paste is refused if one touches an unquoted word in a TXT, SPF or CAA line. After TXT or SPF text with no quotes, it's refused even after a space.

### What the proofs take for granted

- The answers are right and complete, since the page makes no lookups, and the records have always been as they were last given. What moves goes to one new server.
- Caches follow the model at the top of `caches.stet`. Any computer may have asked at any earlier moment, it keeps each answer for the lifetime that came with it, and the records on one lookup's way may be of different ages.
- The model has no wildcards. So it's only tested that the wait for one is enough, and that a name which leads to the old server through one is asked about and warned of.
- A step is ticked only once the name servers give the new answer, and one that's unticked wasn't taken or has been undone. A tick's time comes from the device's clock, which is right.
- A link's ticks aren't held to the waits. Its checklist still has to pass, with no more ticks than steps, and if it doesn't, they can be taken back one at a time.
- The name servers change only if the DNS moves. The new ones then serve the copy as it's given, and remember "no such record" no longer than the old ones. Nobody else changes either zone.
- A kept host delivers to the new server from the moment that its step is ticked. Where it delivered before counts as the old server only if something else that's moving leads there.
- A name's A and AAAA lines are one record, and all of a record's lines share the longest of their lifetimes, in the copy too.
- What one record means, and how it's written, are as these functions say: `Zone.reply`, `Zone.through_wildcards`, `Record.leads_to`, `Record.mail_hosts`, `zone_text.lines`, `Line.meaning`, `Move.owns`, `Move.moves_dns`, `Move.service_for`, `Move.sends_mail_to`, `Move.wildcard_lifetime`, `names_any`, `has_underscore_label`, `Purpose.ends_move` and the one-line methods of `Service`.

Nothing proves that a checklist is the quickest or shortens any lifetime, that a switch adds every new address, or that a name which no service uses is left alone. Saving, and reading what's typed, are only tested.

## Limits

**These can lose mail with no warning:**

- No wait allows for a record that was changed just before the move, even if an earlier paste showed its old value, so a cached alias can take staying mail to the new server.
- Giving an alias its own address drops the MX record that it had through its target, so mail for that name then goes to the address.
- Another domain whose MX record names a moving name follows it to the new server.
- SPF and SRV lines aren't followed or changed, so `v=spf1 a -all` stops covering staying mail at the switch, and an SRV line can send mail apps after the website.
- A new server with only an IPv6 address is accepted, which cuts off everyone with only IPv4, and so is an address such as 127.0.0.1.
- A pasted DS line is ignored, so the page believes "There's no DS record" and waits 1 day unless told otherwise, and a mistake there can make resolvers refuse the whole domain.
- Name servers under the domain, such as ns1.example.com, are asked about like any other name, so a plan can move them or turn them off.
- The name that's created for the mail, such as mx.example.com, may already have NS lines of its own, and lookups would then go to those servers.
- A paste of another domain's zone that has no `$ORIGIN` line replaces this domain's records.
- The all clear covers only what was given and followed, so it can miss the old server's second address, an alias of a name with no record, an underscore name, a name that's marked as not used and leads outside, and any NS, SRV or TXT line.
- A lost indent is noticed only before IN and a type, so `3600 IN A …` and `IN 3600 A …` become records of names called 3600 and in.

**These can spoil the copy of the zone:**

- It has only what was given, and kept lines can be pasted or removed but not typed. Unknown types have to be copied by hand, as does a null MX such as `www MX 0 .`, which also stops a paste.
- Most types' fields aren't counted, so `@ CAA 0 issue` is accepted and copied, though it isn't a valid record.
- A short name with a dot is taken for an outside name unless the paste has a record for it, so an alias of `_acme-challenge.acme` can come to point outside the domain.
- In text with no quotes, parentheses are dropped, and a backslash begins an escape. Curly quotes aren't quotes.
- A signed domain goes unsigned from the first step until the last, and a subdomain's DS line isn't copied.

**These can mislead staff:**

- A step's lines to change have no final dots, so they can't be pasted into a zone file as they are.
- With a stranded subdomain, the heading still gives a safe moment, the chart still says "Can close", and the customer's message doesn't mention it, so staff must tell her themselves. No step moves its zone, and there's no warning if its NS line uses another name for an old name server.
- If only a wildcard answers for a staying name, the Records stage can say that nothing staying depends on a moving name. If staff then enter the wildcard's answer as that name's record, despite the form's warning, the plan passes and the mail can follow the website.
- A second tab's fields for the addresses, the name servers and the hour can go on showing answers that another tab has replaced.
- A link opens as a second move if the saved one has since been ticked or corrected, and nothing says which is current. A correction doesn't reach a note or a link that was copied earlier.
- A printed checklist heads its first steps "Now", with no time, though later times count from them.
- Only deleting a move has an Undo, so a step that's unticked, by mistake or for a correction, starts its wait again.

**These are a nuisance:**

- A pasted lifetime of 1 that's really a second has to be corrected by hand, even if it comes from the page's own copy.
- A kept text that's pasted again in other capitals, or cut into other strings, counts as dropped.
- An older move's day for "no such record" counts as known, so only typing lowers it. Leaving that field at "1 day" doesn't count as typing it.
- "Finish as early as possible" can gain a needless shortening step from an hour that was once chosen. After the wait for a DS record, it can end the overlap later than the other pace.
- It's meant for up to 100 moving names, whose plan takes about a second to show. With 100 staying aliases as well, it can take ten.
- A server's box on the map has room for four icons, or seven if it's wide, and counts the rest.

## The code

It's all in site/src, with each module's tests beside it.

| Modules | What they hold |
|-|-|
| `dns`, `caches` | They say what records mean, and where lookups can end while records change. |
| `move`, move/, `name_servers` | They have the saved answers, and what follows from them. |
| `steps`, `schedule` | They propose a checklist. |
| `plan`, `dns_move`, `progress` | They check it, and tick it off. |
| `zone_syntax`, `zone_file`, `pasted` | They split a paste into entries, read its records, and merge those into a move. |
| `warnings`, `advice`, `letters`, `zone_text` | They have the plan's words. |
| `timeline`, `diagram` | They lay out the chart and the map. |
| `desk`, `clock`, views/ | They have the state and the screens. |

The tests share `fixtures`, `visits`, `drawn`, `older_moves` and `slow_caches`. Spec functions, slow models and the check in `plan` repeat some of the code's logic on purpose, so don't merge them with it.

The page uses Stet's look, icons, data_table, code_view, dialog, tabs, toasts and tooltips. It leaves out diff_view, which would swamp a step's two lines, and tree_view, since on the map several names lead into one. It also leaves out zoomable, since the map keeps its text at one size.
