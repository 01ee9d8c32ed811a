# Lost on the Tram

A lost property desk for a Helsinki-like tram network. A glove that's dropped on line 4 may be found
on line 10, because trams change lines. So the page follows each tram's day, pairs claims with the
items that could have traveled with the claimant, and drafts a question that only the owner could
answer. It has no server, and keeps everything in the browser.

It's written in Stet, whose pages are experimental. It has been tried only in Chromium.

    stet run --watch    # serves it at http://127.0.0.1:8080 (needs Node 22.15 or later)
    stet test           # runs the tests
    stet prove          # proves the claims
    stet release        # writes the site to site/dist

## Using it

It opens on a made-up desk with 10 claims, 336 items and 600 runs.

- **Queue** shows one pair at a time. **Ask** copies the question for you to send. Type in the
  reply, or have a made-up claimant give one, and then **Confirm** or **Reject**.
- **Trams** charts every tram's day, and can follow a claim across the fleet.
- **Pickups** has the notices to copy or print, until each item is handed over.
- **Disposal** lists what's past its holding period, and what an open claim keeps off that list.
- **Records** loads CSV files, has examples of them to download, and adds or corrects by hand.

The last 30 changes can be undone, until a reload or a change in another tab. `?` lists the keys.

## The rules, and what's proved

The rules are in site/src/rules/, which has no vars or views.

1. **An item found before the claimed journey is never proposed.** It's proved that no pair in the
   queue, and no pickup, has an item found before the earliest time that the claimant could have
   boarded. It's also proved that the queue has every item that's judged possible, and that an item
   of the right kind and color, found within a week on the tram that the claimant says they rode, is
   judged so. Ruling out the other trams and colors, and the order of the pairs, are only tested.
2. **Each item goes to at most one claimant.** That's proved of every state that the desk can be in,
   and saved data that breaks it isn't read. It's also proved that a promised item isn't proposed
   again, and is never disposed of.
3. **Drafted questions never reveal the identifying detail.** A draft is one of a few fixed wordings
   for the detail's topic, so it gives away that topic at most. The rule is also checked on every
   call, for a draft and for the clerk's rewording. It's proved that a question which passes has
   neither the text nor any key word of a detail, of any item that could be that claimant's.
   Key words are all but filler, such as "the", and the item's own kind, such as "glove". Splitting
   text into words, the list of filler, and catching other endings of a word are only tested.
   Nothing catches a synonym or a translation that the clerk types herself.
4. **An item with an open possible claim is never listed for disposal.** That's proved, as is that
   every other overdue item on the shelf is listed, and that only listed items can be disposed of.
   A second proof, from the raw records, says that an owner who described their ride and their item
   rightly never finds it listed while their claim is in the queue, unless the clerk rejected that
   pair. Counting the days held is only tested.

Everything else is only tested: reading files and forms, the notices, the drawings, saving, undo,
and that the screens show what the rules return. The queue, the pickups and the disposal list are
also compared with a plain model, on generated sequences of the clerk's steps.

## What the brief left open

- A journey has a window for boarding, and the line, the stops and the times may be left blank.
- A pair is *possible* if the kinds agree, the colors could be mistaken for each other, the item was
  found from the start of the window until a week after its end, and its tram isn't ruled out.
- The kinds agree if they're the same, even if both are "other": a claim for a "Steel thermos" is
  paired with a "Skateboard", which errs toward the owner. If just one is "other", the descriptions
  need a word in common. Filler doesn't count, and nor do the names of the pair's kinds and colors.
- A color may be mistaken for itself, for multicolored, and for these:

  | Color | Also | Color | Also |
  |-|-|-|-|
  | black | grey, brown, blue | yellow | orange |
  | grey | black, white | orange | brown, yellow, red |
  | white | grey | red | orange, pink |
  | brown | black, orange | pink | red, purple |
  | blue | black, green, purple | purple | blue, pink |
  | green | blue | multicolored | every color |

- A tram is ruled out if none of its runs that fit the journey had picked the claimant up by the
  time of the find. But missing records rule nothing out. A pair is still proposed, marked "Not
  ruled out", if the item's tram is unknown, if its runs aren't loaded for each day that the window
  touches, or if no run at all fits the journey.
- A tram's day is from 04:00 to 04:00, and a run belongs to the day on which it starts. A tram that
  has any runs on a day is taken to have all of them, so a file loads whole or not at all.
- A claim is *open* until it's withdrawn or its item is collected, so the runners-up are kept too.
- The holding period is 90 days, and can be changed. An item is listed from the day after.
- A file never overwrites a claim or an item. A run replaces one with the same tram and start.
- Times are as the clock showed them, so the hour that repeats in October counts as one.

## Limits

A browser keeps about 5 MB, and the page says so when a save fails. With 2,300 items, 110 claims
and 3,800 runs, the desk took 2 MB, and a decision took about 0.6 s. Two tabs stay in step, but if
both save within a few milliseconds, one change may be lost. A host has to serve index.html for each
of the page's addresses.

## Stet's parts

It uses the look, data tables, dialogs, toasts, tabs, the combobox, shortcuts, uploads, undo and
icons. The lost things are drawn by hand, since the icons are outlines with no glove, hat or scarf,
and these have to be filled with an item's color. It leaves extra/panes and extra/zoomable, since
the columns need no resizing and a whole day fits the chart, and the tooltips, since the hundreds of
small pictures only need the browser's own `title`.
