# Moving Without Losing Mail

A hosting support interview that plans a domain's move around cached DNS records, so that the website and the mail keep working. It's a web page with no server, written in Stet. Stet's pages are experimental, and this one has been tried only in Chromium.

    stet run --watch    # serves it at http://127.0.0.1:8080
    stet test
    stet prove
    stet release        # writes the site to site/dist, to be served at the top of a site

## Using it

Enter the customer's domain, or open one of the four examples.

1. **What's moving.** Mark the website, the mail, the mail apps and any other name as moving, staying in the old account, hosted elsewhere or not used.
2. **Records.** The page asks what each record says, and follows names that point to other names. You can paste a zone file instead. A map shows where each name leads. Once the records are in, it asks what becomes of any other name that leads to the old server.
3. **New server.** Give its addresses, and choose between a short overlap and an early finish.
4. **Plan.** You get the earliest safe moment to close the old account, or the reason why it has to stay open, and a timed checklist with the lines to change. A chart steps through what caches may hold, with the plan and without it.

Tick each step as you take it. Waits count from the ticks, so a late step moves the rest, and a step can't be ticked early. While any step is ticked, the answers are fixed. The plan can be printed, or copied as a ticket note, a message to the customer or a link for a colleague. Moves are saved only in the browser, and a link holds a copy of one.

## Other names

A name is *unmarked* if it's under the domain, its records lead to the old server, it isn't on the list of what's moving or staying, and no service in use passes through it. Typed and pasted records count alike.

- The Records stage asks about all of them on one screen, and says which would follow a moving name. Until each is marked there's no plan, and a later answer can bring the question back. A marked name joins the list, like one added by hand.
- A name's MX records are marked apart from its address, as "mail for lists.example.com", just as the domain's own mail is marked apart from its website.
- A pasted wildcard is kept as a record, and is marked and planned as one name, such as `*.example.com`. **It doesn't stand in for the record of any other name.** The interview still asks for a name that only the wildcard answers for, and an unlisted alias of such a name isn't asked about.
- "Not used" settles a name. If it leads to the old server and no service in use passes through it, the plan screen and the ticket note list it as not looked after, and say whether it's left there or follows to the new server.
- A saved or handed-over move that has ticks keeps its steps and times, and its unmarked names are listed in the same way, as never asked about. If every tick is taken back, they're asked about.
- The step that closes the account names every given record that's left leading to the old server. That includes one that a moving name used to point to, and one outside the domain, though neither is asked about.

## The rules

1. **The old server stays on until every cached record leading to it could have expired.**
2. **Shortening a record's lifetime takes effect only after the previous lifetime has passed.**
3. **A service that's staying still resolves to its original address after every step.**
4. **No move can be begun while a name that was given leads to the old server, and nobody has said what becomes of it.**
5. **The page never says that nothing can lead to the old server when a record that was given still does.**
6. **The ticket note carries every warning that the plan screen shows.**

The first three are stated against one model, at the top of `caches.stet`. Any computer may have asked at any earlier moment, it keeps each answer for the lifetime that came with it, and the records on one lookup's way may all be of different ages.

`steps.stet` and `schedule.stet` propose a checklist, and `plan.stet` checks it. So the first four rules are checked on every call, including after each tick, and a checklist that fails isn't shown.

**Proved,** of every checklist that passes, with its steps taken at its times:

- A staying service resolves to exactly its original addresses after each step. At no moment can any mix of old and new answers send it to another address, or nowhere.
- A moving service always leads to its original addresses or to the new ones, and not to the new ones before the overlap begins.
- From the end of the overlap, no lookup of a moving service can reach the old server. One second sooner, one can. The safe moment is that end, rounded up to the minute.
- No step turns off the old server or closes the account before then. The account is closed only if neither the DNS nor a staying service is in it, and after that no lookup of any service in use can reach the old server.
- The periods that those checks use are exactly the model's, in which a replaced record can be in use for the whole of its own lifetime, whatever replaced it. That's rule 2.
- If no step is ticked, each of the domain's records that leads to the old server is on the list, or has a service in use passing through it. The first step can't be ticked otherwise. That's rule 4.
- The records that are found to be left leading to the old server are exactly those given that can still lead there after the overlap, by any mix of old and new answers. Putting them into the closing step's words, for rule 5, is only tested.

**Only tested:**

- That sound answers get a plan at all, and that it still passes however late its steps are. Generated moves are carried out against a slow model of caches.
- What one record means, such as that mail falls back on the domain's address when there's no MX. The proofs take `Zone.reply`, `Record.leads_to`, `History.zone_after`, `Move.owns` and the one-line methods of `Service` as given.
- That only unmarked names are asked about, and which of them are said to follow a moving name.
- Rule 6. The screen and the note both list `advice.warnings`.
- That a step can't be ticked early, and that the waits are no longer than they need be.
- Reading what's typed or pasted, saving, and all that the page shows: the wording, the lines to change, the times, the chart and the map.

## What it takes for granted

- The answers are right and complete. The page makes no lookups, so it knows only the records that it's given.
- Caches keep to lifetimes, and a step is ticked only once the name servers give the new answer. The device's clock is right.
- What moves goes to one new server, and the name servers stay the same. SRV records aren't followed, and nor are SPF, DKIM and other TXT records.
- A name's A and AAAA lines count as one record, with the longer lifetime.

The brief doesn't say what happens if the mail stays on the old server. The page then says that there's no safe moment to close the account, and gives the moment at which the old website can be turned off. That heading names two things at most, and a longer list goes below it. If mail apps connect to the website's own name, no DNS change can separate them, so it asks for the apps to be changed first.

## The code

It's all in site/src. The rules are in `dns`, `caches`, `move`, `steps`, `schedule`, `plan` and `progress`, in that order, and have no vars or views. `desk` and `clock` hold the state, and views/ has the screens.

It uses Stet's look, icons, data_table, code_view, dialog, tabs, toasts and tooltips. It leaves out three parts that might have fitted:

- **diff_view** draws a file with its name and a choice of layouts, which would swamp a step's two lines.
- **tree_view** draws a tree, and the point of the map is that several names lead into one.
- **zoomable** scales a picture, where the map keeps its text at one size, and scrolls sideways if it must.
