# Reviews

## 9 January 2027, at 7c05c79

I drove the released site in Chromium, with its real storage. I tried double clicks, shortcuts
behind dialogs, printing, a removal and its Undo, two tabs, a frozen tab and Back, odd CSV files
(repeated columns, UTF-16, the id `__proto__`, the years 1970 and 9999), a full desk, a saved desk
that's cut short or gives one item to two claimants, reworded questions, and large desks. No proved
rule broke. There are four bugs. Each begins from **Empty the desk**.

### 1. A form that's left open saves one claimant's correction onto another

- **Input.** In tab A, add a claim for Cai, which becomes C-1. In tab B, open **Correct C-1** and
  type the contact cai@new.example.com. In A, press Undo, and add a claim for Dana, with
  dana@example.com. It becomes C-1 too. In B, press Save.
- **Right.** It's refused, and Dana's claim is unchanged. README.md says that a record that's no
  longer on the desk can't be corrected, "as from a form that was left open in another tab".
- **Seen.** "C-1 is saved." Dana's contact is replaced, and her pickup notice then reads "Dear Dana"
  and "To cai@new.example.com". The contact is also overwritten if the first claim was removed as
  finished, and a file then gave its id to someone else.

### 2. "Bookmark" doesn't count in a book's detail, so the owner's right answer is missed

- **Input.** Load these three files. Ask Aino the drafted question, and save the reply "My bookmark".

      vehicle,line,date,stops
      401,4,2026-11-10,08:10 A > 08:20 B
      402,4,2026-11-10,08:20 A > 08:30 B

      id,name,kind,color,description,line,from,to,date,earliest,latest
      C-1,Aino,book,blue,Paperback,4,A,B,2026-11-10,08:05,08:15

      id,kind,color,description,vehicle,date,time,inside
      F-1,book,blue,Novel,401,2026-11-10,09:00,A receipt
      F-2,book,blue,Novel,401,2026-11-10,10:00,A bookmark
      F-3,book,blue,Novel,402,2026-11-10,10:00,Leather bookmark

- **Right.** README.md says that key words are all but filler and the item's own kind, and a
  bookmark is neither. So the reply has F-2's one key word, which should put F-2 first. It has half
  of F-3's, so that near miss is a lead.
- **Seen.** F-1, with the receipt, stays first. F-2 says "The reply has 0 of its 0 key words", and
  F-3 isn't a lead.

### 3. A reply or reason that was typed for a removed claimant is filled in for someone else

- **Input.** Load black gloves F-1 ("Red reindeer", found on 10 November 2026) and F-2 (20
  November), and Bo's claim C-1 for black gloves on the 10th. Ask him, and type the reply "A red
  reindeer. Bo, 040 123" without saving it. Begin pairing F-2 by hand, type "Bo named the star", and
  cancel. Withdraw C-1, and remove the finished records. Load the same claim with the name Cai, and
  ask Cai.
- **Right.** Cai's fields are empty. TICKET.md says that a removed claim's replies and reasons leave
  every screen, and one person's answer mustn't vouch for another.
- **Seen.** Under "Is this Cai's?", the reply is already Bo's, and saving it gives "The reply has 2
  of its 2 key words". Pairing F-2 with Cai offers "Bo named the star". A reply also outlasts
  **Empty the desk**, and goes to the next claim that's added by hand and numbered C-1.

### 4. Opening Disposal freezes a large desk for minutes

- **Input.** Items and open claims, with no runs, spread evenly over the last 180 days. Of each, 40%
  are black gloves, and the rest are of any kind, in eight colors. Press **Disposal**.
- **Right.** It opens in seconds, as the queue does. The desks fit, and Limits in README.md warns
  only of decisions that take seconds.
- **Seen.** The tab takes no input for this long:

  | Items | Claims | Desk is full by | Queue opens in | Disposal opens in | One Release takes |
  |-|-|-|-|-|-|
  | 9,000 | 250 | 32% | 0.4 s | 5 s | 1.4 s |
  | 9,000 | 1,000 | 35% | 0.5 s | 22 s | 7 s |
  | 9,000 | 3,000 | 44% | 0.8 s | 77 s | 20 s |
  | 16,000 | 3,000 | 68% | 0.9 s | not in 6 minutes, in two tries | |

### For the owner to decide

I saw each of these. README.md allows them, or doesn't say, but they could hurt someone.

- **An old file brings back what was removed, with no warning.** Gloves that Aino had collected were
  proposed to Bo, and her name and contact were saved again, as an open claim.
- **A claim that's dated a day too late keeps nothing.** The owner's gloves were listed for
  disposal, and a find before the journey can't be paired by hand. The form's date starts as today.
  "Mittens" that were found nine days after a claim for gloves were listed too.
- **Undo takes back a confirmation without asking,** though its notice may have been sent.
- **The clerk's own wording can still give a detail away.** "Is there a flake?" passes for
  "Snowflake", "Any tear?" for "Torn thumb", and "Two fasteners?" for "2 buttons".
- **Empty the desk leaves the copy of a desk that couldn't be read,** with its names and contacts.
- **A nearly full desk that can't be read blocks every change,** even Empty the desk. The page says
  to remove old runs or finished records, though the room is taken by data that it can't show.
- **Only the first six rows that a file left out are named.** The rest are "And 3 more."
- **A file with a run across October's clock change is refused whole,** as with
  `03:50 A > 03:05 B`, so that day's runs can't be loaded as they were written.

## 9 January 2027, a second look, at 6e55ec6

The code is as it was for the review above, so I didn't try its bugs again. I drove the released
site in Chromium, and tried numbers, names and initials in details and replies, details that share a
word with a description, downloading each file and loading it back, runs in another order or loaded
again, a disposal selection under a search and another tab's new claim, odd holding periods,
midnight in two time zones, bad addresses, shortcuts while typing, and double clicks through a
dialog and on desks of up to 9,000 items. No proved rule broke. There are three bugs. Each begins
from **Empty the desk**.

### 1. A different serial number counts as a full match, so the page vouches for the wrong phone

- **Input.** Load these two files. Ask Aino the drafted question, and save the reply
  "IMEI 356938031177252", which is F-2's.

      id,name,kind,color,description,date
      C-1,Aino,phone,black,iPhone,2027-01-08

      id,kind,color,description,date,time,other
      F-1,phone,black,iPhone,2027-01-08,09:00,IMEI 356938035643809
      F-2,phone,black,iPhone,2027-01-08,10:00,IMEI 356938031177252

- **Right.** The reply doesn't have F-1's number, so that isn't counted or marked. SPEC.md's desk
  holds "nearly identical phones", and those of one model often share an IMEI's first eight digits.
- **Seen.** F-1 stays first, and says in green "The reply has 2 of its 2 key words". Both numbers
  are marked as matching, just above **Confirm**. It's a full match without the word "IMEI" too.
  So are the reply "Tel 0401299999" for "Tel 0401234567", "Johansson" for "Johanna", and "Матвей"
  for "Мария". But the right number written as "040 123 4567" gets no credit for "0401234567".

### 2. A claim that names the color can leave nothing to ask, though the detail is still secret

- **Input.** Load these two files, and open the queue.

      id,name,kind,color,description,date
      C-1,Aino,gloves,red,Red wool gloves,2027-01-08

      id,kind,color,description,date,time,marking
      F-1,gloves,red,Wool,2027-01-08,09:00,Red reindeer

- **Right.** The question about a marking is drafted. Nobody has mentioned a reindeer, and SPEC.md
  says that a pair is shown "with an undisclosed detail to ask about".
- **Seen.** Under "Red reindeer" it says "Already in a description, so it won’t be asked", and then
  "There’s nothing more to ask about this item". There's no field for the clerk's own question
  either, so she can only confirm or reject. The same goes for "Black gloves" and "Black star", and
  for an item described as "Leather" that has a "Leather heart".

### 3. For the initials A.S., the wrong initials are a full match and the right ones are none

- **Input.** Load a claim for black gloves, and two pairs found that day: F-1 with the marking
  "Initials M.K.", and F-2 with "Initials A.S.". Ask the drafted question, and save the reply
  "My initials, P.R.". Undo that, and save "A.S." instead.
- **Right.** "A.S." matches F-2 and puts it first, and P.R. doesn't match it. The letters are all
  that only the owner would know.
- **Seen.** For P.R., it says "After that reply, F-2 is the likeliest" and "The reply has 1 of its 1
  key word". For A.S., F-1 stays first, and F-2 says "The reply has 0 of its 1 key word".

### For the owner to decide

I saw each of these. README.md allows them, or doesn't say, but they could hurt someone.

- **An owner who writes in after her item is promised to someone else isn't noticed.** Gloves with a
  red reindeer were waiting for Bo when Aino claimed some "With a red reindeer". Her claim and her
  search found nothing, and Bo's pickup had no warning.
- **Pickups doesn't show a promised item's details,** and nor does Records, so they can't be looked
  up at the counter.
- **Release all lets a lead go unseen.** Disposal shows neither details nor leads, so gloves that
  were a lead in the queue looked like any other near miss, and were then listed.
- **Half a match ranks with a whole one.** After the reply "A red reindeer", "Red star" stayed ahead
  of "Red reindeer". "They are black" is shown in green for black gloves with a "Black reindeer".
- **The clerk's own wording can give initials away.** "Does it say A.S.?" passes for "Initials
  A.S.", and "Is it M K?" for "Initials MK".
- **A lookalike can spoil the one question on a topic.** With "WhatsApp message from Mum" on another
  phone's screen, the draft was "Could you tell us more?". After the reply, the screen couldn't be
  asked about again. Nor can a saved reply be corrected after a reload.
- **The queue shows no year.** An item dated 8.1.2026 by mistake was listed for disposal at once.
  Beside its owner's claim for "Fri Jan 8", it read "Found before the journey" and "Thu Jan 8".
- **A file of claims can load as found items.** With the columns "claimant" and "time", claim C-7
  became gloves on the shelf. The green report named the ignored columns, but not the kind of file.
- **A run loaded with a wrong start can't be taken out** while an open claim needs its date, other
  than by Undo or starting over. The corrected file adds a second run, and the wrong one still
  gives "Could have carried them".
- **The order of the rows in a file of runs can change which pair is first,** when a tram fits a
  journey twice.
