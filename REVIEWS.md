# Reviews

## 9 January 2027, at 7c05c79

I drove the released site in Chromium, with its real storage. I tried double clicks, shortcuts
behind dialogs, printing, a removal and its Undo, two tabs, a frozen tab and Back, odd CSV files
(repeated columns, UTF-16, the id `__proto__`, the years 1970 and 9999), a full desk, a saved desk
that's cut short or gives one item to two claimants, reworded questions, and large desks. No proved
rule broke. There are four bugs. Each begins from **Empty the desk**.

### 1. A form that's left open saves one claimant's correction onto another

- **Input.** In tab A, add a claim for Cai, which becomes C-1. In tab B, open **Correct C-1** and
  type the contact cai@new.example.com. In A, press Undo, and add a claim for Dana, with
  dana@example.com. It becomes C-1 too. In B, press Save.
- **Right.** It's refused, and Dana's claim is unchanged. README.md says that a record that's no
  longer on the desk can't be corrected, "as from a form that was left open in another tab".
- **Seen.** "C-1 is saved." Dana's contact is replaced, and her pickup notice then reads "Dear Dana"
  and "To cai@new.example.com". The contact is also overwritten if the first claim was removed as
  finished, and a file then gave its id to someone else.

### 2. "Bookmark" doesn't count in a book's detail, so the owner's right answer is missed

- **Input.** Load these three files. Ask Aino the drafted question, and save the reply "My bookmark".

      vehicle,line,date,stops
      401,4,2026-11-10,08:10 A > 08:20 B
      402,4,2026-11-10,08:20 A > 08:30 B

      id,name,kind,color,description,line,from,to,date,earliest,latest
      C-1,Aino,book,blue,Paperback,4,A,B,2026-11-10,08:05,08:15

      id,kind,color,description,vehicle,date,time,inside
      F-1,book,blue,Novel,401,2026-11-10,09:00,A receipt
      F-2,book,blue,Novel,401,2026-11-10,10:00,A bookmark
      F-3,book,blue,Novel,402,2026-11-10,10:00,Leather bookmark

- **Right.** README.md says that key words are all but filler and the item's own kind, and a
  bookmark is neither. So the reply has F-2's one key word, which should put F-2 first. It has half
  of F-3's, so that near miss is a lead.
- **Seen.** F-1, with the receipt, stays first. F-2 says "The reply has 0 of its 0 key words", and
  F-3 isn't a lead.

### 3. A reply or reason that was typed for a removed claimant is filled in for someone else

- **Input.** Load black gloves F-1 ("Red reindeer", found on 10 November 2026) and F-2 (20
  November), and Bo's claim C-1 for black gloves on the 10th. Ask him, and type the reply "A red
  reindeer. Bo, 040 123" without saving it. Begin pairing F-2 by hand, type "Bo named the star", and
  cancel. Withdraw C-1, and remove the finished records. Load the same claim with the name Cai, and
  ask Cai.
- **Right.** Cai's fields are empty. TICKET.md says that a removed claim's replies and reasons leave
  every screen, and one person's answer mustn't vouch for another.
- **Seen.** Under "Is this Cai's?", the reply is already Bo's, and saving it gives "The reply has 2
  of its 2 key words". Pairing F-2 with Cai offers "Bo named the star". A reply also outlasts
  **Empty the desk**, and goes to the next claim that's added by hand and numbered C-1.

### 4. Opening Disposal freezes a large desk for minutes

- **Input.** Items and open claims, with no runs, spread evenly over the last 180 days. Of each, 40%
  are black gloves, and the rest are of any kind, in eight colors. Press **Disposal**.
- **Right.** It opens in seconds, as the queue does. The desks fit, and Limits in README.md warns
  only of decisions that take seconds.
- **Seen.** The tab takes no input for this long:

  | Items | Claims | Desk is full by | Queue opens in | Disposal opens in | One Release takes |
  |-|-|-|-|-|-|
  | 9,000 | 250 | 32% | 0.4 s | 5 s | 1.4 s |
  | 9,000 | 1,000 | 35% | 0.5 s | 22 s | 7 s |
  | 9,000 | 3,000 | 44% | 0.8 s | 77 s | 20 s |
  | 16,000 | 3,000 | 68% | 0.9 s | not in 6 minutes, in two tries | |

### For the owner to decide

I saw each of these. README.md allows them, or doesn't say, but they could hurt someone.

- **An old file brings back what was removed, with no warning.** Gloves that Aino had collected were
  proposed to Bo, and her name and contact were saved again, as an open claim.
- **A claim that's dated a day too late keeps nothing.** The owner's gloves were listed for
  disposal, and a find before the journey can't be paired by hand. The form's date starts as today.
  "Mittens" that were found nine days after a claim for gloves were listed too.
- **Undo takes back a confirmation without asking,** though its notice may have been sent.
- **The clerk's own wording can still give a detail away.** "Is there a flake?" passes for
  "Snowflake", "Any tear?" for "Torn thumb", and "Two fasteners?" for "2 buttons".
- **Empty the desk leaves the copy of a desk that couldn't be read,** with its names and contacts.
- **A nearly full desk that can't be read blocks every change,** even Empty the desk. The page says
  to remove old runs or finished records, though the room is taken by data that it can't show.
- **Only the first six rows that a file left out are named.** The rest are "And 3 more."
- **A file with a run across October's clock change is refused whole,** as with
  `03:50 A > 03:05 B`, so that day's runs can't be loaded as they were written.
