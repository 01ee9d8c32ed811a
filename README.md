# Lost on the Tram

A lost property desk for a Helsinki-like tram network. A glove that's dropped on line 4 may be found
on line 10, because trams change lines. So the page follows each tram's day, pairs claims with the
items that could have traveled with the claimant, and drafts a question that only the owner could
answer. It has no server, and keeps everything in the browser.

It's written in Stet, whose pages are experimental. It has been tried only in Chromium.

    stet run --watch    # serves it at http://127.0.0.1:8080 (needs Node 22.15 or later)
    stet test           # runs the tests
    stet prove          # proves the claims
    stet release        # writes the site to site/dist

## Limits

The page has been tried only in Chromium, and Stet's pages are experimental.

### Finding the owner

- An owner's item can still be listed for disposal if it fails two tests, turns up over 30 days
  late, or has the wrong kind or color. The clerk has to search for it and pair it by hand.
- A claim that's dated a day too late keeps nothing, and its item can't be paired until the date is
  corrected. The form's date starts as today, and the queue shows no years.
- An owner who writes in after her item is promised to someone else gets no pair, and nobody is warned.
- Disposal shows neither details nor leads, so "Release all" can let a lead go unseen.
- Pickups and Records don't show a promised item's details, so they can't be looked up at the counter.
- Undo takes back a confirmation without asking, though its notice may have been sent.
- An item that's promised but never collected is never listed for disposal.

### Questions and replies

- The clerk's own wording can give a detail away by a synonym, a translation, the end of a compound
  ("flake" for "Snowflake"), an irregular form ("tear" for "torn") or a name that's filler (Will).
- A question is asked, and its reply typed in, only beside a pair, and only while a detail is left
  to ask about.
- Each topic is asked about once, and a lookalike's detail can reduce the draft to "Could you tell
  us more?". A saved reply can't be corrected after a reload.
- Half a match lifts a pair as far as a whole one, so "Red star" can stay ahead of "Red reindeer".
- "Johansson" gets credit for "Johanna", since they begin with the same five letters.
- A reply that lacks a detail's long number contradicts it by any other long one, even the
  claimant's phone number, or the right one written with +358.

### Files and runs

- A run that's missing from a loaded day, or misspelled, looks like a break. An item on that tram is
  then only a near miss.
- A run is taken to last two hours at most. If a longer one's date is missing or removed, its pair
  can become a near miss.
- A run with a wrong start can't be removed while an open claim needs its date, and loading the
  corrected run doesn't replace it.
- If a tram fits a journey twice, the order of the rows of runs can change which pair comes first.
- The hour that repeats in October counts as one. A file with a run across the change is refused,
  and a find in the second 03:00 hour can seem to be from before a ride in the first.
- A file of claims that has a "time" column and no "name" column loads as found items.
- A file's report names only the first six rows that clash or have a mistake.
- A record that was removed before the desk kept ids, or before starting over, loads again as new.

### Storage and speed

- A browser keeps about 5 MB, which the sample's 200 runs a day would fill in under three months.
- A save can be lost if the browser is killed within a minute, or if two tabs save within a few
  milliseconds. What's typed and not yet saved is lost on a reload.
- "Empty the desk" leaves the browser's copy of a desk that couldn't be read, with its names and
  contacts. If such a desk takes over half the storage, it blocks every change, even that one.
- A large desk is slow. With 9,000 items and 250 claims, a decision takes up to three seconds.
- Disposal freezes on a very large desk. With 9,000 items, it takes about 5 seconds to open for 250
  claims and 77 for 3,000. With 16,000 items and 3,000 claims, it didn't open in six minutes.

## Using it

It opens on a made-up desk with 11 claims, 337 items and 600 runs.

- **Queue** shows one pair at a time. **Ask** copies the question for you to send. Type in the
  reply, or have a made-up claimant give one, and then **Confirm** or **Reject**. Below the pair are
  the claim's near misses, leads first, and a search of the whole shelf. **Pair by hand** overrules
  the records. Veikko Rantanen's claim has a lead to try it on.
- **Trams** charts every tram's day, and can follow a claim across the fleet.
- **Pickups** has the notices to copy or print, until each item is handed over.
- **Disposal** lists what's past its holding period, and what an open claim keeps off that list.
  Below it are each claim's near misses, which you can **Release** one by one or all at once, or pair by
  hand.
- **Records** loads CSV files, has examples of them to download, and adds or corrects by hand. It
  shows roughly how full the desk is, and removes old runs and finished records.

The last 30 changes can be undone, until a reload or a change in another tab. Undo asks first if it
would take back a handover, a disposal or a question. `?` lists the keys.

## The rules, and what's proved

The rules are in site/src/rules/. The words *possible*, *open*, *near miss*, *lead*, *hand pair*,
*told*, *contradict* and *finished* are explained in the sections after this one. possible.stet
defines a possible pair and a near miss apart from the code, and it's proved that the code finds
exactly those.

These gaps apply to all the rules:

- **The proofs are about the desk's records, and not the screens.** Reading files and forms, today's
  date, saving, and what the screens show, in what order and with what counts, are only tested. So
  is whether a form, or something half typed, goes to the right claim or item.
- **Undo, "Empty the desk" and "Restore the sample" replace the whole desk,** so they can take back
  what a rule says will stay. The last two always ask first.
- **Comparing words is only tested.** That covers splitting a text into words, ignoring capitals,
  accents and endings, the list of filler such as "the", and finding a word in common. It also
  covers reading a number from its groups, and telling initials from words.
- **The three proofs marked † rest on Stet's experimental model of a page.**

1. **An item found before the claimed journey is never proposed.** That's proved of every pair and
   every pickup, even by hand. It's also proved that, with those left out, a claim that's still
   searching gets exactly its possible items and hand pairs that are on the shelf and not rejected.
2. **Each item goes to at most one claimant.** That's proved, and saved data that breaks it isn't
   read. These are proved too:
   - A promised item has a notice for its claimant, and isn't proposed again or disposed of. Neither
     it nor the claim can be corrected.
   - An item that's been handed over stays with that claimant, until both are removed as finished.
   - An item that's been handed over or disposed of never returns to the shelf, even after it's
     removed. No file brings back a removed claim or item (but see Limits).
   - Undo asks before it takes back a handover, a disposal or a question.† The rest of Undo, such as
     which desk it goes back to, is only tested.
3. **Drafted questions never reveal the identifying detail.** It's proved that a draft is one of a
   few fixed wordings for the detail's topic, so it gives away that topic at most. Every question,
   drafted or reworded, is also checked before it's asked. These are proved of that check:
   - A question that passes has neither the text nor a key word of any detail of the claim's
     possible items, near misses or hand pairs, even those that are rejected, released or promised
     to someone else. Key words are all but filler and the item's own kind, such as "glove", and
     include whole numbers and initials. A detail of one or two letters counts only as a whole word.
   - A question is refused only if it has a detail's text, number or initials, or a word like one of
     a detail's. There's a draft unless all the fixed wordings are refused.
   - The page copies no question that hasn't passed.†

   In the clerk's own wording, nothing catches a synonym, a translation, the end of a compound word,
   an irregular form such as "torn" for "tear", or a name that's also filler, such as Will.

   A new item, a change to the records or a new hand pair can bring in a detail that an earlier
   question has used. That pair is still proposed, with a warning. It's proved that the search for
   such details misses none.

   It's proved that a reply gets no credit for a word of a question or of the item's description,
   for either color's name, or for a number that it doesn't have digit for digit. How well it
   matches is otherwise only tested. So are contradictions, which details are told, the order of the
   pairs, and which near misses are leads.
4. **An item with an open possible claim is never listed for disposal.** That's proved, as are these:
   - Nothing is listed before its holding period is over, and only listed items can be disposed of.
   - Every other overdue item on the shelf is listed, unless rule 5 or 9 keeps it.
   - An owner's item isn't listed while their claim is open, if they gave the right ride and kind
     and a close enough color, it was found within a week, and the clerk hasn't rejected the pair.
     The item's tram has to be right or blank, and that tram's day loaded whole or not at all.
5. **A near miss for an open claim is never listed or disposed of,** unless the clerk has released
   or rejected it. That's proved. So is that an owner's item is kept despite any one of these slips:
   a wrong tram, a missing run, a find up to 30 days after the journey, or filing it as "other". A
   wrong date, kind or color can still get it listed. It's also proved that only a near miss can be
   released, for just that claim, and that releasing it doesn't reject it.
6. **What the page shows as done is still done after a reload,** however full the desk is. This is
   only tested: with each kind of change on a full desk, and with Chromium's real storage filled.
7. **Removing runs never costs a claim a pair,** even a claim that's made or reopened later. That's
   proved if no run on the desk lasts over two hours. Otherwise it's proved that a pair becomes a
   near miss at worst. It's also proved that no open claim's pairs or near misses change, and that
   runs go only by whole dates, before the chosen one. That every unneeded date goes is only tested.
8. **Nothing is proposed or confirmed against the records unless the clerk paired it by hand, and
   her reason stays with the promise.** That's proved, as is that a reason is never blank, and can't
   be changed while the item is promised or after its handover. It's also proved that only pairing
   by hand makes or changes a hand pair, and that one goes only when its claim or item is removed.
   That no notice or printout has the reason is only tested.
9. **An open claim's hand pair is never listed for disposal,** unless it's rejected, or a correction
   has put the find before the journey. That's proved.
10. **Removing finished records takes nothing that's open.** These are proved:
    - Exactly the finished records go, with their questions, replies and decisions, and their ids
      are kept. If they're no longer the ones that the clerk was asked about, nothing goes.
    - No open claim, waiting pickup or item on the shelf goes, and nothing is reopened or put back
      on the shelf.
    - The disposal list, and each open claim's pairs and near misses, have the same items as before.
    - Nothing is removed without a yes.†

    It's only tested that no name, contact or words of a removed claim are left in the browser's
    storage, and that a new record doesn't get a removed one's number.

These are proved as well:

- The queue lists exactly a claim's near misses that aren't rejected or paired by hand.
- A search shows nothing that's off the shelf, or was found before the journey. What it matches is
  only tested.
- An item found after the journey began is said to fail a test exactly when it isn't a possible
  pair. Which tests are named is only tested.
- A claim, an item or a run changes only when it's added, corrected or removed. Adding runs invents
  none, and loses only those that they replace.
- A claim or an item is never saved over one that has its id but another stamp. That each new record
  gets its own stamp, and that a form keeps its record's, are only tested.
- Each claim or item that's read from a file is picked for loading, is on the desk already, is
  counted in a warning, or was removed earlier and is counted as that.

Everything else is only tested, such as the wording of the notices, the drawings, and the lists of
what open claims keep from disposal. The refusals, the queue, the pickups and the disposal screen's
lists are also compared with a plain model, on generated sequences of the clerk's steps.

## What the brief left open

- A journey has a window for boarding, of a day at most. The line, the stops and the times may be
  left blank.
- A pair is *possible* if the kinds agree, the colors could be mistaken for each other, the item was
  found from the start of the window until a week after its end, and its tram isn't ruled out.
- The kinds agree if they're the same, even if both are "other": a claim for a "Steel thermos" is
  paired with a "Skateboard", which errs toward the owner. If just one is "other", its description
  needs the other's kind, such as "gloves", or a word of the other's description. Filler doesn't
  count, and nor do the names of the pair's colors.
- A color may be mistaken for itself, for multicolored, and for these:

  | Color | Also | Color | Also |
  |-|-|-|-|
  | black | grey, brown, blue | yellow | orange |
  | grey | black, white | orange | brown, yellow, red |
  | white | grey | red | orange, pink |
  | brown | black, orange | pink | red, purple |
  | blue | black, green, purple | purple | blue, pink |
  | green | blue | multicolored | every color |

- A tram is ruled out if none of its runs that fit the journey had picked the claimant up by the
  time of the find. But missing records rule nothing out. A pair is still proposed, marked "Not
  ruled out", if the item's tram is unknown, if its runs aren't loaded for each day from two hours
  before the window until its end, or if no run at all fits the journey.
- A run belongs to the day on which it starts. A file's day may begin at midnight or at 04:00, so a
  tram needs a run on the day by both counts. It's then taken to have all of them, so a file loads
  whole or not at all.
- A *near miss* for an open claim is an item on the shelf that fails exactly one of three tests, and
  passes the others of a possible pair. The three are the tram, the week, and the word in common
  where just one is "other". It was found from the window's start until 30 days after its end, both
  included. It isn't proposed, and isn't listed unless it's released or rejected for that claim.
- A release is for one claim and one item, and lasts through a correction or a reopening. It isn't a
  rejection: if the pair becomes possible, it's proposed and kept like any other.
- A claim is *open* until it's withdrawn or its item is collected, so the runners-up are kept too.
- The holding period is 90 days, and can be changed. An item is listed from the day after.
- A file of claims that has a column which the page doesn't know needs an "earliest" column too, so
  that a journey's time isn't ignored.
- A file never overwrites a claim or an item. A row that differs from the record with its id is left
  out with a warning, since it may be someone else's. A run replaces one with the same tram and
  start.
- A change that can't be saved isn't made, and nor is such an undo. The page says so and how to make
  room, copies no question, and keeps what was typed. A form that's then closed comes back as it
  was, the next time that it's opened.
- An undo or a fresh start frees an id, so each record also gets a random stamp when it's added.
  Nothing that's typed for one claim or item, saved or not, goes to another that later has its id,
  even one that reads the same. A correction or a hand pair that was left open is refused, since its
  record is no longer on the desk. Two corrections to the very same record are both kept.
- If a frozen tab has missed that an id went to another record, its next decision is refused, and it
  shows the desk as it is now.
- Old runs are removed by the date on which they start. A date stays whole if an open claim needs one
  of its runs: one that fits the journey, or that starts on a day, by either count, from two hours
  before the window until its end. Claims, items and decisions stay. The dates between
  a ride and a later find may go, so a pair's story can then leave out those runs.
- Times are as the clock showed them, so the hour that repeats in October counts as one.

## Judging a reply

- A reply is green, and lifts its pair, if it has at least half of a detail's key words and doesn't
  contradict it. A claim's description lifts a pair in the same way, by less.
- Anyone can see an item. So the names of the claim's and the item's colors, and the words of the
  item's description, don't count as key words for a reply, the order of pairs or a lead. Questions
  still may not use them. A word that only begins like a color or the kind, as "BlackBerry" and
  "bookmark" do, still counts.
- A detail is *told* only when every one of its key words is in a description, an earlier question,
  or the name of either color. Otherwise, or if it has no key word, its question is drafted.
- Words match if they begin with the same five letters, in any alphabet. A word of four letters
  matches any that begins with it, and one of three only its usual English endings.
- A number is one key word, and matches only the very same digits, however spaces or hyphens group
  them. Anything else between digits, such as a line break, begins a new number.
- *Initials* are two to five letters with dots (A.S., a.s., A. S.), or two capitals alone (AS, A S).
  However they're written, they're one key word, even if they spell filler. A plain word isn't
  initials. It does match those that it spells, as "xl" does "XL", unless it's filler, "am", "go",
  "hi", "no", "oh", "ok" or "up".
- If a detail and a reply both have numbers of five digits or more, and share none, the reply
  *contradicts* the detail. So it does if both have initials, and share none. Whatever else they
  share, it then isn't green, lifts no pair and makes no lead, and the page says why. That goes for
  a claim's description too. Each detail is judged by itself, so what contradicts one can still
  match another of the same item.
- A question is refused if it has a detail's number, one of that number's groups or its initials,
  even among other numbers or letters.
- The check on a question, and the word in common that pairs two kinds, compare more loosely, which
  errs toward refusing and toward pairing. There, two words or numbers are alike if they begin with
  the same five bytes.

## Looking further, and pairing by hand

- *Before the journey* means before the window's start. An item that was found after that, but
  before its tram came by, has a ruled-out tram.
- The queue shows a claim's unrejected near misses, even those that are released or not overdue.
  Leads come first. Otherwise they go by the time found and then by id, compared as text.
- A near miss is a *lead* if the claim's description, or any one reply on any topic, has at least
  half the key words of one of its details, and doesn't contradict that detail. A word that a
  question has used is left out, even when the description is compared. A claim with a lead and no
  pair is "Worth a look".
- A search splits what's typed at its spaces. An item on the shelf matches if each word is within
  its id, kind, color, description or a detail, ignoring capitals and accents. The kind "other" also
  goes by "object". The first 50 are shown, in the same order but with no leads first. The rest are
  counted, and so, separately, are those found before the journey.
- A *hand pair* is an item on the shelf that the clerk has paired with a claim that's still
  searching, for a reason that isn't blank. That takes back any rejection, and replaces any earlier
  reason. It's then a pair like any other, and no longer a near miss, even if it's rejected.
- A hand pair lasts through corrections, changes to the runs and reopening, and stays marked even if
  the records come to agree. It can't be made for a find before the journey, and while a correction
  leaves it so, it's neither proposed nor kept.
- A search result that's already a pair has no button to pair it. A rejected one has.
- Pickups shows the clerk the reason, before and after the handover. It's never copied or printed.
- A question is checked against the claim's possible items, near misses and hand pairs, whatever has
  become of them, until they're removed. If she then pairs another item whose detail it used, that
  pair has a warning.

## Removing finished records

- For a chosen date, these are *finished*: a claim whose item was handed over before it, and that
  item; an item that was disposed of before it; and a withdrawn claim whose window ended before it.
  The date itself isn't included, and may be in the future. Runs stay.
- A removed claim's questions and replies go with it. A rejection, a release or a hand pair goes if
  either its claim or its item does. Questions are no longer checked against a removed item.
- No open claim, waiting pickup or item on the shelf is removed. The disposal list, and each open
  claim's pairs and near misses, stay as they were.
- The page says how many claims and items will go, and asks, unless none would. If by then other
  records would go, even as many, or one has been corrected, nothing is removed. Any other change
  in another tab is kept, and doesn't stop the removal. One Undo takes it back.
- A new claim or item isn't given a removed one's number, which may be on a notice or a tag. So the
  desk keeps the highest of each.
- The desk keeps the ids of removed claims and items, and nothing else of them. A file's row with
  such an id is left out, whatever else it says, and the report counts it as removed earlier. The
  other rows load. Only undoing the removal, Empty the desk and Restore the sample forget the ids.
- A record that's no longer on the desk can't be corrected, withdrawn or rejected, as from a form
  that was left open in another tab. Nor can that tab's Undo bring it back.
- The browser may also hold a copy of an earlier desk that the page couldn't read, or read only in
  part. If that has a removed claim's name or contact, it's erased too, and Undo doesn't bring it
  back. The page says so when it asks, if the copy is there by then.

## Stet's parts

It uses the look, data tables, dialogs, toasts, tabs, the combobox, shortcuts, uploads, undo and
icons. The lost things are drawn by hand, since the icons are outlines with no glove, hat or scarf,
and these have to be filled with an item's color. It leaves extra/panes and extra/zoomable, since
the columns need no resizing and a whole day fits the chart, and the tooltips, since the hundreds of
small pictures only need the browser's own `title`, and the keyboard has lists that say the same.
The near misses are plain lists and not data tables, so that "Release all" covers no row that a
search or a page has hidden. So are the queue's near misses and search results, whose order, matching
and limit are fixed by the rules above, where a data table would bring its own.
