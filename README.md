# Moving Without Losing Mail

A hosting support interview that plans a domain's move around cached DNS records, so that the website and the mail keep working. It's a web page with no server, written in Stet. Stet's pages are experimental, and this one has been tried only in Chromium.

    stet run --watch    # serves it at http://127.0.0.1:8080
    stet test
    stet prove
    stet release        # writes the site to site/dist, to be served at the top of a site

## Using it

Enter the customer's domain, or open one of the four examples.

1. **What's moving.** Mark the website, the mail, the mail apps and any other name as moving, staying in the old account, hosted elsewhere or not used.
2. **Records.** The page asks what each record says, and follows names that point to other names. You can paste a zone file instead. A map shows where each name leads. Once the records are in, it asks whether to keep any mail host that may be another provider's, and what becomes of any other name that leads to the old server.
3. **New server.** Give its addresses, say where the DNS is and whether it moves too, and choose between a short overlap and an early finish.
4. **Plan.** You get the earliest safe moment to close the old account, or the reason why it has to stay open, and a timed checklist with the lines to change. A chart steps through what caches may hold, with the plan and without it.

Tick each step as you take it. Waits count from the ticks, so a late step moves the rest, and a step can't be ticked early. While any step is ticked, the answers are fixed, though the new server's addresses can be corrected until a switch is ticked. A time within two hours of a change of the clocks names its zone, as in 1:30:00 AM EST. The plan can be printed, or copied as a ticket note, a message to the customer or a link for a colleague. Moves are saved only in the browser, and a link holds a copy of one.

## Pasting

- Pasted lines replace the known ones of their name and type, unless that would drop a line that's kept for the copy. dig prints one type at a time, so AAAA lines leave a name's A lines alone, and the other way round.
- A paste never shortens a known lifetime of an A, AAAA, CNAME or MX record, or of the domain's NS lines, since caches may still hold the longer one. To shorten one, or to drop an address, correct the record.
- The domain's other lines are kept for the copy of the zone, even if the paste has nothing else. Those are TXT, SPF, SRV, CAA, PTR, NAPTR, SSHFP, TLSA, HINFO, LOC and a subdomain's NS. Each keeps its own lifetime and its text as written, and a name that it points to is made whole. One with no lifetime and no `$TTL` takes the last that was written above it, as in RFC 1035. The Records stage lists them, and each can be removed.
- A paste that would drop one of those lines is refused, and changes nothing. The message shows each such line, and says to paste it too or remove it first. A line isn't dropped if the paste has it with another lifetime, or with the quotes that the copy gives it.
- TXT or SPF text that has no quotes is one text, with single spaces between its words. The copy quotes it, in strings of 255 bytes at most, even in a move that was saved earlier. Text that has any quotes is copied as it's written.
- The domain's own NS lines fill in the old name servers and their lifetime. SOA, DNSSEC's lines and such other lines of outside names aren't kept.
- A pasted lifetime of 1 is read as 5 minutes, on any line that's kept, and the page says so. A typed 1 is a second.
- An indented line belongs to the name above it. Whatever counts as a space between words counts as an indent, such as a no-break space. A line with no indent that begins with IN and then a type is refused, since it may have lost one. A name that's really called `in` can be given in full, or as `in IN A …`.
- A name that's pointed to, with a dot but no final one, is under the domain if the same paste has a record for it there. So `eu.shop` can be eu.shop.example.com, while `mail.example.net` is somebody else's.
- Only the domain's own SOA record says how long "no such record" is remembered. Until that's pasted or typed, a day is assumed, which a first SOA line can lower. After that no paste lowers it, though staff can type a lower value on the New server stage.
- The whole paste is refused if a line has two numbers before its type, an indented name is spelled like a type, or a parenthesis or a quote is left open. So it is if a line to be kept lacks a field, has a name that can't be read, or has a semicolon right after text that isn't quoted, which would lose the rest as a comment. After TXT or SPF text with no quotes, a semicolon is refused even after a space, as in `TXT v=DMARC1 ; p=none`.

## Mail hosts

An MX host of moving mail is *separate* if it shares no address with a moving name, like a spam filter or a backup host. If there's no MX record, the domain itself is the host.

- The Records stage asks whether to keep each one, and there's no plan until it's told. The answer can be changed there. It holds for all the moving mail that uses the host, and stops counting if the host comes to share an address with a moving name.
- A host that isn't kept is replaced, and counts as part of the old server. If none is kept, the MX record becomes one line for the new server, with a priority of 10.
- A kept host keeps its lines and their priorities, and its addresses aren't the old server's. Beside it, the new server takes the best priority of the lines that it replaces. If every other host is or follows a moving name, the MX record isn't changed.
- After the other switches, a step has staff tell each kept host to deliver to the new server. The safe moment is never before that step.
- A saved or handed-over move that has ticks keeps its steps and times. The plan screen and the ticket note list each host that it was never asked about.

## Other names

A name is *unmarked* if it's under the domain, its records lead to the old server, it isn't on the list of what's moving or staying, and no step looks after it. It's looked after if a staying service passes through it before any moving name, or if some service passes through it and it will follow a moving name. So with `@ MX 0 smtp` and moving mail, smtp is unmarked if it has an address of its own. Typed and pasted records count alike.

- The Records stage asks about all of them on one screen, and says which would follow a moving name. Until each is marked there's no plan, and a later answer can bring the question back. A marked name joins the list, like one added by hand.
- A name's MX records are marked apart from its address, as "mail for lists.example.com", just as the domain's own mail is marked apart from its website.
- A pasted wildcard is kept as a record, and is marked and planned as one name, such as `*.example.com`. **It doesn't stand in for the record of any other name.** The interview still asks for a name that only the wildcard answers for, and if there's none, it says to give that name a record first. An unlisted name that points to such a name counts as leading wherever the wildcard does. If the plan creates a name, it waits out the wildcard's lifetime before using it, since caches may hold the wildcard's answer for that name.
- "Not used" settles a name. If it leads to the old server and no step looks after it, the plan screen and the ticket note list it as not looked after, and say whether it's left there or follows to the new server.
- A saved or handed-over move that has ticks keeps its steps and times, and its unmarked names are listed in the same way, as never asked about. If every tick is taken back, they're asked about.
- The step that closes the account names every given record that's left leading to the old server. That includes one outside the domain, though it isn't asked about.

An unlisted name of the domain is *not followed* if its alias or MX record leads to an outside name whose record wasn't given, since that could be a name of the old server. Names with a label that begins with an underscore are left out.

- It doesn't hold up the plan. The Records stage, the plan screen, the ticket note and the last step name it, and there's no all clear.
- The warning has a link to each missing record's form. "There's none" counts as an answer. Like any other, it can't be given while a step is ticked.

## Moving the DNS

If the DNS is in the old account, staff can say that it moves too. Until they do, it keeps the account open. Something besides the DNS still has to move.

- The New server stage then asks for the old and new name servers, the lifetime of the zone's NS lines (1 day unless given), the registry's lifetime for them (2 days), and whether the registrar has a DS record, with its lifetime (1 day). There's no plan while an answer is missing, a name server is both old and new, or an old or new one is under the domain.
- The other steps keep their order and waits. If there's a DS record, the first step removes it, and the last says to sign the domain again.
- After the steps that shorten, create or give an alias its own address, one copies the zone. The next changes the name servers, once the DS record's lifetime has passed, and later steps wait with it. Each record change after the copy is made at both the old and the new DNS.
- The copy is a zone file, in that step and in the ticket note. The step numbers its records, and the numbers aren't copied. It has each of the domain's given or created records, used or not, as the earlier steps left it, and the other lines that were pasted. If none is a TXT line, the plan screen and the note warn that SPF and DKIM may be missing.
- The last step also waits for the longer of the two name server lifetimes, from the change of name servers, whether it closes the account or turns things off. No other step waits for that, and no wait before it gives an all clear.
- If a subdomain's NS line names an old name server, the plan screen, the ticket note and the last step name that subdomain, and say that its zone must be moved first. There's no all clear, and the chart has those servers staying on. The plan isn't held up, and has the same times and the same copy.
- "Both servers must run" covers only the overlap. The *safe moment* is the end of the overlap, or of that wait if it's later. The screen, the note and the customer's message give it, and say if the name servers delay it. The chart shows how long the old name servers must stay on.

## Correcting the new server's addresses

While a move has ticks and no switch is ticked, the New server stage offers a correction, and the notice that the answers are fixed says so. Telling a kept mail host is a switch. If the switches' ticks are taken back, it's offered again.

- The addresses are read as they were at first. Nothing is saved until staff confirm, and they can cancel, or correct them again later.
- The ticks stay, with their times. If "Get the new server ready" is one of them, staff are reminded to test the server at the corrected addresses before they confirm.
- A correction that's refused says why, and changes nothing. It's refused if there's no address, one can't be read, or something that's moving leads there today. So it is if another tab has changed the move, and this one hadn't shown that yet.
- **It's also refused once a ticked step has put the addresses in the DNS.** That's "Create mx.example.com", in a move that gives the moving mail a new host. The record would keep the wrong address while the checklist showed the right one, and the switch would send mail there. The page says to remove the record, wait out its lifetime, and take back the ticks as far as that step. The ticks before it stay.
- A link whose ticks give no plan is offered no correction, since nothing shows which steps they're for.

## The rules

1. **The old server stays on until every cached record leading to it could have expired.**
2. **Shortening a record's lifetime takes effect only after the previous lifetime has passed.**
3. **A service that's staying still resolves to its original address after every step.**
4. **No move can be begun while a name that was given leads to the old server, and nobody has said what becomes of it.** Nor can one that leaves a name of the domain there without anyone saying so.
5. **The page never says that nothing can lead to the old server when a record that was given still does, while a name isn't followed, or while a subdomain's NS line names an old name server that's being left.**
6. **The ticket note carries every warning that the plan screen shows.**
7. **No move can be begun that takes mail away from another provider's host without anyone saying so.**
8. **While any cache may still ask the old name servers, they stay on, and after each step the old and new ones agree on every copied record.**
9. **The copy loses and alters no record that it should hold.**
10. **The other rules hold whichever name servers a computer asks.**
11. **A correction keeps every tick and its time, and changes no other answer.** Nor does it change what a ticked step did.
12. **No correction is accepted while a switch is ticked, even from another tab.**
13. **No paste shortens a lifetime that was given earlier for "no such record".**
14. **An accepted paste loses none of the other lines that were kept, and a refused one changes nothing.**

The first three are stated against one model, at the top of `caches.stet`. Any computer may have asked at any earlier moment, it keeps each answer for the lifetime that came with it, and the records on one lookup's way may all be of different ages.

`steps.stet` and `schedule.stet` propose a checklist, and `plan.stet` checks it. So rules 1 to 4, 7, 8 and 10 are checked on every call, including after each tick, and a checklist that fails isn't shown.

### Proved

Here a *record* is an A, AAAA, CNAME or MX record that was given or that a step creates. The *old server* is the addresses that the moving services lead to today, apart from those of a kept mail host. A *switch* is a step that points a name, or a kept host, at the new server.

**Of every checklist that passes,** with its steps taken at its times:

- A staying service resolves to exactly its original addresses after each step. At no moment can any mix of old and new answers send it to another address, or nowhere. That's rule 3.
- A moving service always leads to its original addresses or to the new ones.
- The *overlap* begins as soon as a moving service can lead to the new server, or a kept host is told of it. It ends as soon as no moving service can lead to the old server or to a replaced mail host, and each kept host has been told. "Both servers must run" gives that time, widened to whole minutes.
- All of this allows for a record that a step replaces staying in caches for the whole of its old lifetime. That's rule 2, for the checklist's own changes.
- There are no more ticks than steps. The steps are in the order of their times, and change only the domain's own names. The lines that a step removes are being served at that moment, and with the lines that it adds they give just the record that was checked.
- "Get the new server ready" comes before the first switch, and no later than the overlap begins.
- There's a step that copies what reached the old server late. The last step, and no other, closes the account or turns off what has moved. Neither the copying nor the last step comes before the overlap ends. That's rule 1, for the moving services.
- The account is closed if, and only if, no staying service is in it, and the DNS is elsewhere or moves. After that, no lookup of any service in use can reach the old server.
- A move can be begun only if each of the domain's names that leads to the old server is on the list of what's moving or staying, or a service in use passes through it. One that's left there after the overlap is on that list, or a staying service still passes through it. That's rule 4.
- If no step is ticked, no step takes a separate host's line from the MX record of moving mail, or changes its priority, unless somebody has said not to keep that host. That's rule 7. A kept host's lines are safe in a move with ticks too, and there's a switch for telling it of the new server.
- If the DNS moves, its answers are all given, and no name server is both old and new, or under the domain. One step copies the zone, after those that shorten, create or give an alias its own address, and the next changes the name servers. A DS record is removed by the first step, at least its lifetime before that. Each record change after the copy is made at both. If the DNS doesn't move, there's none of this.
- If the DNS moves, the last step waits until no cache can hold the old name servers as the domain's own, whether it had them from the registry or from the zone. The safe moment is the end of that wait or of the overlap, whichever is later, rounded up to the minute. That's the first half of rule 8, apart from a subdomain's NS lines, which get a warning and no wait.
- From the copy on, and after each step, the old and the new name servers give the same records. That's the second half, and it's why the rules hold whichever is asked, which is rule 10.

**Of the copy,** for rule 9: it has the domain's records as the earlier steps left them, the domain's other lines that were kept from a paste, and nothing else. The ticket note has its zone file. Reading those lines from a paste, and spelling them with final dots and quotes, are only tested.

**Of ticks and answers:**

- A step can be ticked only if the move has a plan, the step is the next one, and its waits are over. Such a step can be ticked from the first whole minute at which they're over, unless the clock has been set back to before the last tick. Counting from the ticks, the waits are these:
  - The name servers are changed only once a DS record's lifetime has passed since its removal.
  - An MX record is pointed away from a moving name only once caches have forgotten that a created name didn't exist, and any wildcard's answer for it.
  - A switch waits for that too, and for the old answers of the names that were cut loose. In a move with a short overlap, it also waits for each shortened record's previous lifetime, and for the chosen hour.
  - The steps after the switches wait until no moving service can lead to the old server or to a replaced mail host, and each kept host has been told.
  - The last step, and no other, also waits for the longer of the two name server lifetimes, from the change of name servers.
- No change that the page makes to a saved move adds a tick in any other way. Nor does one alter the answers of a move that has a tick, apart from the hour for the switch in a move with a short overlap, and a correction of the new server's addresses. No screen saves anything except by such a change, or by adding, deleting or restoring a whole move.
- A correction changes only those addresses, and only if no switch is ticked in the move as it's saved. The corrected move has a plan, in which each ticked step has the same lines and the same time as before. That's rules 11 and 12.
- A correction that's accepted saves just the addresses that were asked for. There's at least one, and none is the old server's. One that's refused changes nothing.
- The rule refuses a correction only if a switch is ticked, a ticked step would change, or there's no plan before or after it. The page's own refusals, of an address that can't be read or in a tab that has missed a change, are only tested.

**Of the words,** for rules 5 and 6:

- The step that closes the account says "No cached record can send anyone there any more" if, and only if, no given record and no service in use can lead to the old server after the overlap, there's no name that isn't followed, and no subdomain's NS line names an old name server that's being left. The same goes for a wait's "the last answers that lead to the old server", except that it's never said if the name servers delay the safe moment.
- That step's text has the name of each given record that still can.
- Every name that isn't followed is found, and is named in a warning and in the last step.
- So is each subdomain that has such an NS line, and the chart then has no bar that says "No longer asked".
- The warnings have each separate host that was never asked about, and each name that's found not to be looked after. Finding those names is only tested.
- The ticket note has each of those warnings, and each step's explanation. Its times, and its lines to add and remove, are only tested. If the account has to stay open, both the note and the customer's message say so.
- If the name servers delay the safe moment, both say that too. If the DNS moves with no TXT line, the warnings say so. A record change that's made at both says so, and if a DS record is removed, the last step says to sign the domain again.

**Of pasting,** for rules 13 and 14: once a paste has been read, adding it shortens no known lifetime of an A, AAAA, CNAME or MX record, or of the domain's NS lines. Nor does it shorten how long "no such record" is remembered, once that has been given. That typing it counts as giving it, and that a new move's day doesn't, are only tested. A paste drops no address unless it has an alias or a line of the same type for that name. If it's accepted, each of its other lines is kept, and each known one is still there, apart from its lifetime. It's refused just when it would drop one, and then changes nothing. Which lines the message shows is only tested.

### Where the proofs stop

- They don't say that any move gets a plan, that its checklist is the quickest or shortens any lifetime, or that a switch adds every one of the new addresses.
- **No lookup is followed through an NS, SRV or TXT line,** so the all clear says nothing of where those lead. A subdomain's NS line is only compared, by name, with the old name servers.
- They take the records to have always been as they were last given. No wait allows for a value that was changed before the first step, even if an earlier paste showed the old one.
- They take as given what one record means, such as that mail falls back on the domain's address when there's no MX, and how it's written as lines. That's `Zone.reply`, `Record.leads_to`, `Record.mail_hosts`, `zone_text.lines`, `Line.meaning`, `Move.owns`, `Move.moves_dns`, `Move.service_for`, `Move.sends_mail_to`, `names_any`, `has_underscore_label`, `Move.wildcard_lifetime`, `Zone.through_wildcards`, `Purpose.ends_move` and the one-line methods of `Service`.
- The model of caches has no wildcards. The wait for one is proved, but that it's enough is only tested. So are rules 4 and 5 for a name that leads to the old server only by way of a wildcard.
- They don't cover which priority the new server gets, which host of staying mail is tried first, or that a step leaves alone a name that's not on the list and that no service passes through.
- A link's ticks are taken as they come. Its checklist has to pass like any other, but its ticks aren't held to the waits. If it doesn't pass, they can be taken back one at a time.
- No claim says what a view draws, which time a sentence gives, or that the time of a tick comes from the clock.

### Only tested

- That sound answers get a plan at all, and that it keeps its steps and still passes however late they are. `rehearsal.tests` carries out drawn moves a second at a time, from the lines in the ticket note, on a name server and a cache of its own. They have odd lifetimes, wildcards, kept hosts, late steps and a chosen hour. Where the DNS moves, a second name server is filled from the note's zone file, and compared with the first after each step.
- That a sound correction gets a plan, with the steps that the right address would have had from the start. Drawn moves are rehearsed with a wrong address that's corrected before the switch, and it's refused just when the name server already gives that address out. That the later steps keep their times is tried on examples.
- When a correction is offered, the reminder to test the server, the reasons for a refusal, and that a tab which has missed a change saves no correction.
- That moving the DNS leaves the other steps as they were, and that pasting a copy gives the same lines again.
- That any space indents a line, and that text with no quotes reaches a name server whole. Both are tried on drawn pastes.
- That the plan screen shows the same warnings, waits, details and lines as the note, which is the rest of rule 6. It's tried on drawn moves, and the warning of names that aren't followed on examples.
- That the closing step names only what's left, and that no other words give an all clear, which is the rest of rule 5.
- Which names no step looks after, that only unmarked names are asked about, and which of them are said to follow a moving name.
- That an answer is saved while no step is ticked, and that a tick is for the step that was clicked, even in a tab that hasn't heard of another's change.
- That staying mail keeps the order of its hosts, and which priority the new server gets.
- That a move with ticks has the steps and times that it had before the page asked about mail hosts.
- Reading what's typed or pasted, saving, and the rest of what the page shows: the wording, the times, the chart and the map.

## Limits

- A wildcard stands in for no name that a service needs. If staff enter the wildcard's answer as that name's own record, the plan passes, and the service follows the wildcard.
- The page can't know where a name that isn't followed leads, so it only warns. It says nothing of one that has an underscore label, or that's marked as not used.
- A lost indent is noticed only before IN and a type. With none, `3600 IN A …` and `IN 3600 A …` are records of names called 3600 and in, as a name server would read them.
- The page can't know what a pasted lifetime of 1 means. One that's really a second has to be corrected by hand, and a 1 that was saved earlier stays a second.
- A move or link that doesn't say whether its lifetime for "no such record" was assumed, as older ones don't, is taken to have been given it. So only typing lowers that. Leaving the field at "1 day" doesn't count as typing it.
- An hour that was chosen for the switch is remembered under "Finish as early as possible". That can add a needless shortening step, and changes no time.
- The DNS can't move by itself, nor to or from name servers under the domain. A signed domain goes unsigned from the first step until the last, and a subdomain's DS line isn't copied, so it has to be added again.
- Lines are compared as the copy spells them. So a kept text that's pasted again in other capitals, or cut into other strings, counts as dropped, and has to be removed first. The domain's own NS lines aren't kept for the copy, and a paste still replaces them.
- No step moves a subdomain's zone, and no wait allows for it, so the last step can be ticked while it's warned of. The warning goes once its NS line is removed, which can't be done while a step is ticked. There's none for another name of an old name server, or one that isn't on the list of them.
- The copy has only what was given. A move that was saved before pastes kept other lines has none, until its zone is pasted again. Those lines can't be typed or corrected, and no step changes one, so an SPF line that has the old address is copied as it is.
- A record's lines share one lifetime in the copy too, which is the longest that was given. A typed lifetime of 1 is copied as 1, and would be read as 5 minutes if that copy were pasted.
- In text with no quotes, a backslash still begins an escape, and parentheses only spread the line, so they aren't kept. Curly quotes aren't quotes. What an earlier paste lost as a comment isn't brought back.
- A type that isn't named under Pasting, such as HTTPS, still stops a paste, and has to be copied by hand.
- Moving the DNS adds no shortening step. So after the wait for a DS record, "Finish as early as possible" can end the overlap later than the other pace.
- No step puts right a name that was created with the wrong address. Taking back its tick starts its wait again, and those of the steps after it, such as the change of name servers.
- A correction doesn't reach a note or a link that was copied earlier, and the page says so. A colleague who opens the new link gets a second move beside the first.
- Only deleting a move has an Undo. A step that's unticked by mistake has to start its wait again.
- It's meant for up to 100 moving names, whose plan screen takes about a second, even with the DNS and 300 other lines.
- A server's box on the map has room for four icons, or seven if it's wide, and counts the rest.

## What it takes for granted

- The answers are right and complete. The page makes no lookups, so it knows only the records that it's given.
- Caches keep to lifetimes, and a step is ticked only once the name servers give the new answer. A step whose tick is taken back wasn't taken, or has been undone. The device's clock is right.
- What moves goes to one new server. SRV records aren't followed, and nor are SPF, DKIM and other TXT records.
- The name servers stay the same unless the DNS moves. Then the new ones serve the copy as it's given, remember "no such record" no longer than the old ones, and nobody else changes either zone meanwhile.
- A kept host delivers to the new server from the moment that its step is ticked. The records don't show where it delivered before, so that server is known as the old one only if something else that's moving leads there.
- A name's A and AAAA lines count as one record, with the longer lifetime.

The brief doesn't say what happens if the mail stays on the old server. The page then says that there's no safe moment to close the account, and gives the moment at which the old website can be turned off. That heading names two things at most, and a longer list goes below it. If mail apps connect to the website's own name, no DNS change can separate them, so it asks for the apps to be changed first.

## The code

It's all in site/src. The rules are in `dns`, `caches`, `name_servers`, `move`, `steps`, `schedule`, `dns_move`, `plan` and `progress`, in that order, and have no vars or views. Nor do `zone_text`, `advice` and `letters`, which have the words. `desk` and `clock` hold the state, and views/ has the screens.

It uses Stet's look, icons, data_table, code_view, dialog, tabs, toasts and tooltips. It leaves out three parts that might have fitted:

- **diff_view** draws a file with its name and a choice of layouts, which would swamp a step's two lines.
- **tree_view** draws a tree, and the point of the map is that several names lead into one.
- **zoomable** scales a picture, where the map keeps its text at one size, and scrolls sideways if it must.
