# Lost on the Tram

This web page is a lost property desk for a Helsinki-like tram network. It helps a clerk to work out
which of hundreds of black gloves belongs to which passenger.

A glove that's dropped on line 4 may be found on line 10, because trams change lines. So the page
follows each tram's day, proposes the items that could have traveled with the passenger, and drafts
a question that only the owner could answer. It then writes the pickup notice, and lists the items
that nobody has come for. It has no server, and keeps everything in the browser.

## Returning a pair of gloves

Run `stet run --watch`, which needs Node 22.15 or later, and open http://127.0.0.1:8080. The page
starts with a made-up sample. To follow this example, go to **Records**, press **Empty the desk**,
and agree with **Start over**. Then save these three files, and choose them with **Load CSV files**.

runs.csv says where the trams went:

    vehicle,line,date,stops
    401,4,2027-01-04,08:10 Ooppera > 08:20 Lasipalatsi
    401,10,2027-01-04,09:00 Kirurgi > 09:30 Ruskeasuo
    402,4,2027-01-04,09:10 Ooppera > 09:20 Lasipalatsi

claims.csv says who has lost something, and between what times they boarded:

    id,name,contact,kind,color,line,from,to,date,earliest,latest
    C-1,Aino,aino@example.com,gloves,black,4,Ooppera,Lasipalatsi,2027-01-04,08:00,08:30

items.csv says what has been found:

    id,kind,color,vehicle,date,time,marking
    F-1,gloves,black,401,2027-01-04,09:15,White snowflake
    F-2,gloves,black,401,2027-01-04,12:00,Red reindeer
    F-3,gloves,black,402,2027-01-04,10:00,Blue anchor

1. Open **Queue**. Aino must have been on tram 401, so the page proposes F-1 and F-2, but not F-3.
2. It has drafted the question "Is there any lettering, picture or pattern on it? If so, what and
   where?" Press **Ask**, which copies it for you to send.
3. Type her reply, "A red reindeer", and press **Save reply**. The page now shows F-2, and says in
   green "The reply has 2 of its 2 key words."
4. Press **Confirm**, and open **Pickups**. Her notice is there to copy or print, with the day's
   date:

       Dear Aino,
       We believe that we have the gloves that you lost on 4.1.2027.
       Please bring this notice and proof of identity to the lost property desk, and ask for item F-2.
       Claim C-1, notice issued 1.3.2027.

5. When she comes, press **Hand over**.

**Trams** charts each tram's day, and **Disposal** lists the items that have been held long enough.
**Records** also adds, corrects and removes records. Press `?` to see the keyboard's shortcuts.

## The desk's words

- A *claim* is a passenger's report of a loss. It's *open* until it's withdrawn or its item is
  handed over. Its *window* is the time in which they may have boarded.
- An item is *on the shelf* until it's promised to a claimant or disposed of. Anyone can see its
  kind, color and description, but only its owner would know its *details*. Each detail is on a
  *topic*, such as a marking.
- A detail's *key words* are its words, numbers and initials, apart from the item's own kind and
  *filler* such as "the".
- A *run* is one trip of one tram, from one end of a line to the other.
- A claim and an item are a *possible pair* if the item wasn't found before the window began, and
  they pass the five tests under [Pairing](#pairing): kind, words, color, tram and week.
- A *near miss* is an item on the shelf that would be possible for an open claim, but for exactly
  one of the words, the tram and the week. It was found at most 30 days after the window's end. The
  clerk can *release* it, so that the claim no longer keeps it from disposal.
- A *hand pair* is one that the clerk has made herself, giving a reason.
- For a chosen date, these are *finished*: a claim and its item that was handed over before that
  date, an item that was disposed of before it, and a withdrawn claim whose window ended before it.

## What's proved

Stet's prover has shown that these rules hold for every desk. Those marked † rest on Stet's
experimental model of a page. Undo, "Empty the desk" and "Restore the sample" replace the whole
desk, so they can take back what a rule says will stay.

1. **An item that was found before the claimed journey is never proposed,** promised or shown in a
   search. A claim that's waiting for an item is offered exactly its possible pairs and hand pairs
   that are on the shelf and not rejected. It's shown exactly its near misses that aren't rejected
   or paired by hand, and its search shows only what's on the shelf.
2. **Each item goes to at most one claimant.** A promised item has a notice for that claimant, and
   neither it nor the claim can be corrected. An item that has been handed over stays with its
   claimant until both are removed. Neither that nor one that's disposed of ever returns to the
   shelf.
3. **Drafted questions never reveal the identifying detail.** A draft is one of a few fixed
   wordings, so it gives away the topic at most. There's always a draft, unless the next rule
   refuses them all.
4. **No question is asked that has the text or a key word of a detail,** even if the clerk rewords
   it. That covers all the claim's possible items, near misses and hand pairs, even those that are
   rejected, released or promised. A detail of one or two letters counts only as a whole word. A
   wording is refused only for a detail's text, number or initials, or a word like one of its own.
   The page copies no question that hasn't passed.† A later item, correction or hand pair can bring
   in a detail that a question has used, and the check for that misses none.
5. **A reply gets no credit for a word of a question,** a word of the item's description, or the
   name of the claim's or the item's color. A number counts only digit for digit.
6. **An item with an open possible claim is never listed for disposal,** unless the clerk has
   rejected that pair. Nor is an open claim's hand pair, unless it's rejected or a correction has
   put the find before the journey. Nor is its near miss, unless it's rejected or released. Every
   other item on the shelf is listed once its holding period is over, and only listed items can be
   disposed of. Only a near miss can be released, for just one claim, and that doesn't reject it.
7. **One slip doesn't cost an owner their item.** If their ride and its kind are right, its color is
   close enough and it was found within the week, then their open claim keeps it from disposal. It
   still does with one of these: a wrong tram, a missing run, a find up to 30 days after the
   journey, or being filed as "other". The clerk can still reject or release it.
8. **Nothing is proposed or promised against the records without the clerk's reason.** A reason is
   never blank, and can't be changed once its item is promised. Only pairing by hand makes or
   changes a hand pair, and one goes only when its claim or item is removed.
9. **Removing old runs never costs a claim a pair,** even a later claim. If a run lasts over two
   hours, the pair becomes a near miss at worst. Runs go only by whole dates, before the chosen one,
   and no open claim's pairs or near misses change.
10. **Removing finished records takes nothing that's open.** Exactly the finished records go, with
    their questions, replies and decisions, and their ids are kept. Nothing is reopened. The
    disposal list and each open claim's pairs and near misses have the same items as before. Nothing
    goes without a yes,† or if the finished records are no longer those that the clerk was asked
    about.
11. **A record changes only when it's added, corrected or removed.** A claim or an item from a file
    is picked for loading only if its id is neither on the desk nor removed. Otherwise it's on the
    desk just as written, or is counted as left out. Adding runs invents none, and loses only those
    that they replace.
12. **Undo asks first** if it would take back a handover, a disposal or a question.†

## What's only tested

The proofs are about the desk's records, and not the screens. So these are only tested:

- Reading files and forms, today's date, saving, the rest of Undo, and all that the screens show.
- Reading text, which the proofs about pairs, questions and replies rely on. That covers splitting
  it into words, numbers and initials, the list of filler, and which words are alike.
- How well a reply matches, the order of the pairs, and what a search matches.
- That nothing typed for one record goes to a later one with its id. Each record gets a random
  *stamp* to tell them apart, and it's proved only that none is saved over one with another stamp.
- Which tests an item is said to fail. It's proved only that a find after the journey began is said
  to fail some test exactly when it isn't possible.
- The rules in the next section, wherever the list above doesn't give them.

The refusals, the queue, the pickups and the disposal lists are also compared with a plain model, on
generated sequences of the clerk's steps.

## The other rules

### Pairing

A window lasts a day at most. A claim may leave its line, its stops and its times blank. The five
tests are these:

- **Kind.** The kinds are the same, or one is "other". Two that are both "other" need no more, so a
  claim for a "Steel thermos" is paired with a "Skateboard".
- **Words.** If just one is "other", its description has the other's kind, such as "gloves", or a
  word of the other's description. Filler and the pair's colors don't count.
- **Color.** The colors are the same, one is multicolored, or they're together in this table:

  | Color | May be called | Color | May be called |
  |-|-|-|-|
  | black | grey, brown, blue | yellow | orange |
  | grey | black, white | orange | brown, yellow, red |
  | white | grey | red | orange, pink |
  | brown | black, orange | pink | red, purple |
  | blue | black, green, purple | purple | blue, pink |
  | green | blue | | |

- **Tram.** A run of the item's tram fits the journey, and had picked the claimant up by the time of
  the find. But missing records rule nothing out. The pair passes, marked "Not ruled out", if the
  tram is unknown, if no run at all fits, or if the tram's runs aren't loaded for each day from two
  hours before the window until its end.
- **Week.** The item was found at most a week after the window's end.

A run belongs to the day on which it starts, by the time that the clock showed. A file's day may
begin at midnight or at 04:00, so a tram's day counts as loaded, and whole, once it has a run by
both counts.

### Questions and replies

- A detail is *told* if every key word of it is in a description, an earlier question or the name of
  either color. The draft is for the first detail that isn't told, on a topic that hasn't been asked
  about. One with no key word is never told.
- A reply is green, and lifts its pair in the order, if it has at least half of a detail's key words
  and doesn't contradict it. The claim's description lifts a pair in the same way, by less. The
  words that rule 5 gives no credit for are left out of the count. One that only begins like a color
  or the kind, such as "BlackBerry", still counts.
- Words match if they begin with the same five letters, ignoring capitals and accents. A word of
  four letters matches any that begins with it, and one of three only its usual English endings.
- A number is one key word, however spaces or hyphens group it. So "356938035643809 64GB" has one
  long number, unless a comma or anything else keeps the two apart.
- *Initials* are two to five letters with dots (A.S., a.s., A. S.), or two capitals alone (AS, A S),
  so "OK" and "p.m." are initials too. They're one key word, even if they spell filler. A plain word
  matches the initials that it spells, as "xl" does "XL", unless it's filler, "am", "go", "hi",
  "no", "oh", "ok" or "up".
- A reply or a description *contradicts* a detail if both have numbers of five digits or more and
  share none, or both have initials and share none. The page says so of a reply. Each detail is
  judged by itself, so what contradicts one can still match another of the same item.
- The check on a question, and the words test, compare more loosely, so that they err toward
  refusing and toward pairing. There, words or numbers are alike if their first five bytes are.
- A question is also refused if it has one group of a detail's number, or has its number or initials
  among others. If a scarf's detail says "scarves", that word is kept out of a question too.
- A pair whose detail an earlier question has used is still proposed, with a warning.

### Near misses, searching and pairing by hand

- A near miss is a *lead* if the claim's description, or any one reply on any topic, would be green
  for one of its details. Leads come first, and otherwise near misses go by the time found and then
  by id, as text. A claim with a lead and no pair is "Worth a look".
- A search finds the items on the shelf that have each typed word within their id, kind, color,
  description or a detail, ignoring capitals and accents. The kind "other" also goes by "object". It
  shows the first 50 by time and id, and counts the rest, and those from before the journey.
- An item on the shelf that isn't a pair, or is a rejected one, can be paired by hand with a claim
  that's waiting for an item. That takes back the rejection, and replaces any earlier reason. The
  item is then no longer a near miss, even if it's rejected.
- A hand pair stays marked even if the records come to agree. Pickups shows its reason before and
  after the handover, but the reason is never copied or printed.

### Disposal

- The holding period is 90 days, and can be changed. An item is listed from the day after.
- A promised item's claim is still open, so it keeps its runners-up until the handover.
- A release lasts through a correction or a reopening. If the pair becomes possible, it's proposed
  and kept like any other.

### Loading files

- A file loads whole or not at all. A file of claims with a column that the page doesn't know needs
  an "earliest" column too, so that a journey's time isn't ignored.
- A row whose id is on the desk is skipped, with a warning if it differs from that record. A row
  whose id was removed is left out, whatever else it says. A run replaces one with the same tram and
  start.

### Removing runs and records

- Old runs go by the date on which they start. A date stays if an open claim needs one of its runs
  for the tram test. The dates between a ride and a later find may go.
- The date for finished records may be in the future. The page says how many claims and items will
  go, and asks, unless none would. One Undo takes the removal back.
- Nothing of a removed record is kept but its id, and a new record isn't given its number. Only
  undoing the removal or starting over forgets the ids.
- The browser may hold a copy of an earlier desk that the page couldn't fully read. If that has a
  removed claim's name or contact, it's erased for good. The page says so when it asks, if the copy
  is there by then.

### Saving and undoing

- What the page shows as done is still done after a reload. A change or an undo that can't be saved
  isn't made. The page then says how to make room, copies no question, and keeps what was typed,
  even if the form is closed.
- The last 30 changes can be undone, until a reload or a change in another tab. Emptying the desk
  and restoring the sample ask first.
- A record that has left the desk can't be corrected, paired, withdrawn or rejected from another
  tab, and that tab's Undo can't bring it back. Two corrections to the same record are both kept.
- If a frozen tab has missed that an id went to another record, its next decision is refused, and it
  shows the desk as it is now.
- A saved desk that gives one item to two claimants isn't read.

## Limits

The page has been tried only in Chromium, and Stet's pages are experimental.

### Finding the owner

- An owner's item can still be listed for disposal if it fails two tests, turns up over 30 days
  late, or has the wrong kind or color. The clerk has to search for it and pair it by hand.
- A claim that's dated a day too late keeps nothing, and its item can't be paired until the date is
  corrected. The form's date starts as today, and the queue shows no years.
- An owner who writes in after her item is promised to someone else gets no pair, and nobody is
  warned.
- Disposal shows neither details nor leads, so "Release all" can let a lead go unseen.
- Pickups and Records don't show a promised item's details, so they can't be looked up at the
  counter.
- Undo takes back a confirmation without asking, though its notice may have been sent.
- An item that's promised but never collected is never listed for disposal.

### Questions and replies

- The clerk's own wording can give a detail away by a synonym, a translation, the end of a compound
  ("flake" for "Snowflake"), an irregular form ("tear" for "torn") or a name that's filler (Will).
- A question is asked, and its reply typed in, only beside a pair, and only while a detail is left
  to ask about.
- Each topic is asked about once, and a lookalike's detail can reduce the draft to "Could you tell
  us more?". A saved reply can't be corrected after a reload.
- Half a match lifts a pair as far as a whole one, so "Red star" can stay ahead of "Red reindeer".
- "Johansson" gets credit for "Johanna", since they begin with the same five letters.
- A reply that lacks a detail's long number contradicts it by any other long one, even the
  claimant's phone number, or the right one written with +358.

### Files and runs

- A run that's missing from a loaded day, or misspelled, looks like a break. An item on that tram is
  then only a near miss.
- A run is taken to last two hours at most. If a longer one's date is missing or removed, its pair
  can become a near miss.
- A run with a wrong start can't be removed while an open claim needs its date, and loading the
  corrected run doesn't replace it.
- If a tram fits a journey twice, the order of the rows of runs can change which pair comes first.
- The hour that repeats in October counts as one. A file with a run across the change is refused,
  and a find in the second 03:00 hour can seem to be from before a ride in the first.
- A file of claims that has a "time" column and no "name" column loads as found items.
- A file's report names only the first six rows that clash or have a mistake.
- A record that was removed before the desk kept ids, or before starting over, loads again as new.

### Storage and speed

- A browser keeps about 5 MB, which the sample's 200 runs a day would fill in under three months.
- A save can be lost if the browser is killed within a minute, or if two tabs save within a few
  milliseconds. What's typed and not yet saved is lost on a reload.
- "Empty the desk" leaves the browser's copy of a desk that couldn't be read, with its names and
  contacts. If such a desk takes over half the storage, it blocks every change, even that one.
- A large desk is slow. With 9,000 items and 250 claims, a decision can take three seconds.
- Disposal freezes on a very large desk. With 9,000 items, it takes about 5 seconds to open for 250
  claims and 77 for 3,000. With 16,000 items and 3,000 claims, it didn't open in six minutes.

## For the programmer

`stet test` runs the tests, and `stet prove` proves the claims. `stet release` writes the site to
site/dist, whose host has to serve index.html for each of the page's addresses.

The rules are in site/src/rules/, state.stet saves and undoes, and the screens are in queue/,
screens/ and ledger/. The code calls a passenger's claim a `Loss`, since `claim` is Stet's own word.

| To change | Start in rules/ with |
|-|-|
| What the desk keeps, and what may change it | desk.stet and desk/ |
| A pair's tests | pairing.stet, and possible.stet, which states them apart for the proofs |
| How text is read | loose.stet to pair or refuse, and strict.stet to vouch for a claimant |
| Drafting a question, checking it and judging the reply | questions.stet, giveaways.stet and replies.stet |
| The tests' shared data | dates.tests, examples.tests and example_desks.tests |

The page uses Stet's look, data tables, dialogs, toasts, tabs, combobox, shortcuts, uploads, undo
and icons. It leaves these parts:

- The lost things are drawn by hand, since the icons have no glove, hat or scarf, and can't be
  filled with an item's color.
- It needs neither extra/panes nor extra/zoomable, since no column is resized and a day fits the
  chart.
- The small pictures have the browser's own `title` and not tooltips, since there are hundreds, and
  the keyboard has lists that say the same.
- Near misses and search results are plain lists, since a data table would bring its own order and
  search, and "Release all" mustn't cover a hidden row.
