# Lost on the Tram

A lost property desk for a Helsinki-like tram network. A glove that's dropped on line 4 may be found
on line 10, because trams change lines. So the page follows each tram's day, pairs claims with the
items that could have traveled with the claimant, and drafts a question that only the owner could
answer. It has no server, and keeps everything in the browser.

It's written in Stet, whose pages are experimental. It has been tried only in Chromium.

    stet run --watch    # serves it at http://127.0.0.1:8080 (needs Node 22.15 or later)
    stet test           # runs the tests
    stet prove          # proves the claims
    stet release        # writes the site to site/dist

## Limits

- **An owner's item can still be listed** if it fails two tests, as with late "Mittens", if it turns
  up over 30 days later, or if its kind or color is wrong. The clerk has to find it by a search, and
  pair it by hand.
- **A loaded day is taken to be whole,** since a missing or misspelled run looks like a break. An
  item on such a tram is a near miss, so it's kept, but not proposed until the records are mended.
- **A run is taken to last two hours at most.** If a longer one's date is missing or removed, its
  pair can become a near miss.
- **A browser keeps about 5 MB,** which the sample's 200 runs a day fill in under three months. Old
  runs and finished records can be removed. An undo needs room too.
- **A removed record isn't remembered,** so an old file that still has its row loads it as new.
- **A save can still be lost** if the browser is killed within a minute, or if two tabs save within
  a few milliseconds. What's typed and not yet saved or asked is lost on a reload.
- **Undo can take back a handover** after asking, and an item that's promised but never collected is
  never listed.
- **The check on a reworded question can't be complete** (see rule 3), and an item that comes in
  later, or is paired by hand, may have a detail that a question has used.
- **A question is asked, and its reply typed in, only beside a pair.** For a claim that has none,
  pair a near miss by hand or reconsider a pair first.
- **The hour that repeats in October counts as one.** A file with a run across the change is
  refused, and a find in the second 03:00 hour can seem to be from before a ride in the first.
- **A large desk is slow.** With 2,300 items, 110 claims and 10,000 runs, it took 3.5 MB, and a
  decision took about half a second. With 9,000 items and 250 claims, it took three seconds.
- A host has to serve index.html for each of the page's addresses.

## Using it

It opens on a made-up desk with 11 claims, 337 items and 600 runs.

- **Queue** shows one pair at a time. **Ask** copies the question for you to send. Type in the
  reply, or have a made-up claimant give one, and then **Confirm** or **Reject**. Below the pair are
  the claim's near misses, leads first, and a search of the whole shelf. **Pair by hand** overrules
  the records. Veikko Rantanen's claim has a lead to try it on.
- **Trams** charts every tram's day, and can follow a claim across the fleet.
- **Pickups** has the notices to copy or print, until each item is handed over.
- **Disposal** lists what's past its holding period, and what an open claim keeps off that list.
  Below it are each claim's near misses, which you can **Release** one by one or all at once, or pair by
  hand.
- **Records** loads CSV files, has examples of them to download, and adds or corrects by hand. It
  shows roughly how full the desk is, and removes old runs and finished records.

The last 30 changes can be undone, until a reload or a change in another tab. Undo asks first if it
would take back a handover, a disposal or a question. `?` lists the keys.

## The rules, and what's proved

The rules are in site/src/rules/, which has no vars or views. possible.stet there says which pairs
are *possible* and which are *near misses* (see below) apart from the code, and it's proved that the
code agrees with it both ways: the kinds, the colors, the dates, the runs and the gaps in them.
Finding a word in common, for the kind "other", is only tested, and so is ignoring capitals and
accents.

1. **An item found before the claimed journey is never proposed.** It's proved that no pair in the
   queue, and no pickup, has an item found before the window's start, even by hand. It's also proved
   that a claimant who's still searching is shown exactly the possible items and hand pairs that are
   on the shelf and haven't been rejected. Their order is only tested.
2. **Each item goes to at most one claimant.** That's proved of every state that the desk can be in,
   and saved data that breaks it isn't read. It's proved of every change to the desk that an item
   which has been handed over stays with that claimant, and that the records behind a promise stay
   as they were, until both are removed as finished (rule 10). A promised item isn't proposed again
   or disposed of, and it has a notice for that claimant. It's proved that Undo takes back no
   handover, disposal or question unless the clerk says yes, which rests on Stet's experimental
   model of a page. That it compares the right two desks, and has no other way to put one back, is
   only tested. "Empty the desk" and "Restore the sample" ask too, and then erase everything.
3. **Drafted questions never reveal the identifying detail.** It's proved that a draft is one of a
   few fixed wordings for the detail's topic, so it gives away that topic at most. The rule is also
   checked on every call, for a draft and for the clerk's rewording. These are proved of that check:
   - A question that passes has neither the text nor any key word of a detail, of any item that's
     possible, a near miss or a hand pair for the claim, even one that's rejected, released or
     promised to someone else. So no later decision, such as Reconsider, brings back a pair with its
     detail given away. A detail of one or two letters, such as an initial, counts only as a whole
     word.
   - It refuses a wording only for a detail's text, or for a word that's like one of a detail's.
     There's a draft unless it refuses all the fixed wordings.
   - The page copies no question that the desk hasn't accepted. This proof rests on Stet's
     experimental model of a page.

   An item that comes in later, a later change to the records, or pairing another item by hand can
   still make a pair whose detail a question has used. That pair is proposed, with a warning. It's
   proved that the search for such a detail misses none, and that comparing a reply skips the
   questions' words. That the screen and the order of the pairs make use of those is only tested.

   Key words are all but filler, such as "the", and the item's own kind, such as "glove". Splitting
   text into words, the list of filler in words.stet, and catching other endings of a word are only
   tested. In the clerk's own wording, nothing catches a synonym, a translation, an irregular form
   such as "torn" for "tear", or a name that's also filler, such as Will.
4. **An item with an open possible claim is never listed for disposal.** That's proved, as is that
   nothing is listed before its holding period is over, that every other overdue item on the shelf
   is listed unless rule 5 or 9 keeps it, and that only listed items can be disposed of. A second
   proof starts from what really happened. If an owner gave their ride and the item's kind rightly,
   and a color that it could be mistaken for, and it was found within a week, then it's never listed
   while their claim is open, unless the clerk rejected that pair. That holds if their run is
   loaded, and also if their tram's runs for that day are all missing, or nobody noted the tram.
5. **An unreleased near miss for an open claim is never listed or disposed of,** unless the clerk
   rejected that pair. That's proved. So is that one slip doesn't cost an owner their item: a wrong
   tram or a missing run, a find up to 30 days late, or filing it as "other". It's proved that only
   a near miss can be released, for just that claim, and that a release is no rejection. Which near
   misses Disposal shows, and the reason that it gives, are only tested.
6. **What the page shows as done is still done after a reload,** however full the desk is. This is
   only tested: with each kind of change on a full desk, and with Chromium's real storage filled.
7. **Removing runs never costs a claim a pair,** even a claim that's made or reopened later. That's
   proved for runs of up to two hours. For longer ones, it's proved that a pair is left as a near
   miss at worst. It's proved that no open claim's pairs or near misses change, that only whole
   dates go, and none from the chosen date on. That all the others do go, and the counts that the
   clerk is shown, are only tested.
8. **Nothing is proposed or confirmed against the records unless the clerk paired it by hand, and
   her reason stays with the promise.** It's proved that each such pair in the queue carries her
   reason, that none is confirmed without one, that a reason is never blank, and that no change to
   the desk alters a promised pair's reason. It's proved that only pairing by hand makes or changes
   a hand pair, and just when that's allowed. It goes, with its reason, only when its claim or its
   item is removed. That the screens show the reason, and that no notice or printout has it, are
   only tested.
9. **An open claim's hand pair is never listed for disposal,** unless it's rejected or its find is
   now before the journey. That's proved.
10. **Removing finished records takes nothing that's open.** It's proved that a removal takes exactly
    the finished records, with their questions, replies, rejections, releases and hand pairs, and
    only if they're the ones that it was given as agreed. It's proved that no open claim, waiting
    pickup or item on the shelf goes, that nothing is reopened or put back on the shelf, and that the
    same items are on the disposal list and among each open claim's pairs and near misses. Their
    order is only tested. It's proved that the page makes no such removal without a yes, which
    rests on Stet's experimental model of a page. The counts that the clerk is shown, Undo, the
    numbers of new records, and that no name, contact or words of a removed claim are left in the
    browser's storage are only tested.

It's proved that the queue's list for a claim has exactly its near misses that aren't rejected or
paired by hand, and that a search shows nothing that's off the shelf or from before the journey. For
any later find, it's proved that the check which names the failed tests names none just when the
pair is possible. Which tests are shown, which near misses are leads, what a search matches, and the
order and the counts of both lists are only tested.

It's also proved that the desk changes a claim, an item or a run only when one is added or
corrected, or old runs or finished records are removed, and that adding runs invents none, and loses
none but those that they replace. Each claim or item that's read from a file is proved to be picked
for loading, on the desk already, or listed for a warning.

Everything else is only tested: reading files and forms, today's date, the wording of the notices,
the list of what open claims keep from disposal, the drawings, saving, the rest of undo, and that
the screens show what the rules return. The refusals, the queue with its near misses and leads,
the pickups and the lists on the disposal screen are also compared with a plain model, on generated
sequences of the clerk's steps.

## What the brief left open

- A journey has a window for boarding, of a day at most. The line, the stops and the times may be
  left blank.
- A pair is *possible* if the kinds agree, the colors could be mistaken for each other, the item was
  found from the start of the window until a week after its end, and its tram isn't ruled out.
- The kinds agree if they're the same, even if both are "other": a claim for a "Steel thermos" is
  paired with a "Skateboard", which errs toward the owner. If just one is "other", its description
  needs the other's kind, such as "gloves", or a word of the other's description. Filler doesn't
  count, and nor do the names of the pair's colors.
- A color may be mistaken for itself, for multicolored, and for these:

  | Color | Also | Color | Also |
  |-|-|-|-|
  | black | grey, brown, blue | yellow | orange |
  | grey | black, white | orange | brown, yellow, red |
  | white | grey | red | orange, pink |
  | brown | black, orange | pink | red, purple |
  | blue | black, green, purple | purple | blue, pink |
  | green | blue | multicolored | every color |

- A tram is ruled out if none of its runs that fit the journey had picked the claimant up by the
  time of the find. But missing records rule nothing out. A pair is still proposed, marked "Not
  ruled out", if the item's tram is unknown, if its runs aren't loaded for each day from two hours
  before the window until its end, or if no run at all fits the journey.
- A run belongs to the day on which it starts. A file's day may begin at midnight or at 04:00, so a
  tram needs a run on the day by both counts. It's then taken to have all of them, so a file loads
  whole or not at all.
- A *near miss* for an open claim is an item on the shelf that fails exactly one of three tests, and
  passes the others of a possible pair. The three are the tram, the week, and the word in common
  where just one is "other". It was found from the window's start until 30 days after its end, both
  included. It isn't proposed, and isn't listed unless it's released or rejected for that claim.
- A release is for one claim and one item, and lasts through a correction or a reopening. It isn't a
  rejection: if the pair becomes possible, it's proposed and kept like any other.
- A claim is *open* until it's withdrawn or its item is collected, so the runners-up are kept too.
- The holding period is 90 days, and can be changed. An item is listed from the day after.
- A file of claims that has a column which the page doesn't know needs an "earliest" column too, so
  that a journey's time isn't ignored.
- A file never overwrites a claim or an item. A row that differs from the record with its id is left
  out with a warning, since it may be someone else's. A run replaces one with the same tram and
  start.
- A change that can't be saved isn't made, and nor is such an undo. The page says so and how to make
  room, copies no question, and keeps what was typed. A form that's then closed comes back as it
  was, the next time that it's opened.
- Old runs are removed by the date on which they start. A date stays whole if an open claim needs one
  of its runs: one that fits the journey, or that starts on a day, by either count, from two hours
  before the window until its end. Claims, items and decisions stay. The dates between
  a ride and a later find may go, so a pair's story can then leave out those runs.
- Times are as the clock showed them, so the hour that repeats in October counts as one.

## Looking further, and pairing by hand

- *Before the journey* means before the window's start. An item that was found after that, but
  before its tram came by, has a ruled-out tram.
- The queue shows a claim's unrejected near misses, even those that are released or not overdue.
  Leads come first. Otherwise they go by the time found and then by id, compared as text.
- A near miss is a *lead* if the claim's description, or any one reply on any topic, has at least
  half the key words of one of its details. A word that a question has used is left out, even when
  the description is compared. A claim with a lead and no pair is "Worth a look".
- A search splits what's typed at its spaces. An item on the shelf matches if each word is within
  its id, kind, color, description or a detail, ignoring capitals and accents. The kind "other" also
  goes by "object". The first 50 are shown, in the same order but with no leads first. The rest are
  counted, and so, separately, are those found before the journey.
- A *hand pair* is an item on the shelf that the clerk has paired with a claim that's still
  searching, for a reason that isn't blank. That takes back any rejection, and replaces any earlier
  reason. It's then a pair like any other, and no longer a near miss, even if it's rejected.
- A hand pair lasts through corrections, changes to the runs and reopening, and stays marked even if
  the records come to agree. It can't be made for a find before the journey, and while a correction
  leaves it so, it's neither proposed nor kept.
- A search result that's already a pair has no button to pair it. A rejected one has.
- Pickups shows the clerk the reason, before and after the handover. It's never copied or printed.
- A question is checked against the claim's possible items, near misses and hand pairs, whatever has
  become of them, until they're removed. If she then pairs another item whose detail it used, that
  pair has a warning.

## Removing finished records

- For a chosen date, these are *finished*: a claim whose item was handed over before it, and that
  item; an item that was disposed of before it; and a withdrawn claim whose window ended before it.
  The date itself isn't included, and may be in the future. Runs stay.
- A removed claim's questions and replies go with it. A rejection, a release or a hand pair goes if
  either its claim or its item does. Questions are no longer checked against a removed item.
- No open claim, waiting pickup or item on the shelf is removed. The disposal list, and each open
  claim's pairs and near misses, stay as they were.
- The page says how many claims and items will go, and asks, unless none would. If by then other
  records would go, even as many, or one has been corrected, nothing is removed. Any other change
  in another tab is kept, and doesn't stop the removal. One Undo takes it back.
- A new claim or item isn't given a removed one's number, which may be on a notice or a tag. So the
  desk keeps the highest of each. A file can still use any id that isn't on the desk.
- A record that's no longer on the desk can't be corrected, withdrawn or rejected, as from a form
  that was left open in another tab. Nor can that tab's Undo bring it back.
- The browser may also hold a copy of an earlier desk that the page couldn't read, or read only in
  part. If that has a removed claim's name or contact, it's erased too, and Undo doesn't bring it
  back. The page says so when it asks, if the copy is there by then.

## Stet's parts

It uses the look, data tables, dialogs, toasts, tabs, the combobox, shortcuts, uploads, undo and
icons. The lost things are drawn by hand, since the icons are outlines with no glove, hat or scarf,
and these have to be filled with an item's color. It leaves extra/panes and extra/zoomable, since
the columns need no resizing and a whole day fits the chart, and the tooltips, since the hundreds of
small pictures only need the browser's own `title`, and the keyboard has lists that say the same.
The near misses are plain lists and not data tables, so that "Release all" covers no row that a
search or a page has hidden. So are the queue's near misses and search results, whose order, matching
and limit are fixed by the rules above, where a data table would bring its own.
