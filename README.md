# Historic District Case Register

This page is for the clerk of a historic district committee. It keeps the district's parcels,
owners, protected features and applications. For each application it works out the level of review,
which owners get notice, and the earliest hearing that can take the case. There's no server, so the
register stays in the clerk's browser.

## Try it

You need Stet and Node 22.15 or later. Run `stet run --watch` in this folder, and open
http://127.0.0.1:8080. The page opens on a made-up district, whose dates are counted from today. If
you've used it before, first choose Setup, "Load the sample" and "Replace", and go back to Cases.

1. Choose "New application". Type "13 Elm" in Property, press Enter, and add the work "Remove a
   chimney". Then choose "File application".
2. Read the case's page. The review is "Public hearing", the notice goes to "6 owners", who are
   listed under the map, and the hearing is the earliest that leaves them 14 full days.
3. Choose "Mail 6 letters", and then "Record and book". The case is now "Awaiting hearing", and
   "Print the letters" gives you a letter for each owner.
4. On the case's page, choose "Amend" and add "Demolish a building". Before you save, the page says
   "Fresh notices needed", since the review is now "Full committee" and reaches "9 owners".
5. Choose "Save amendment". The case's page now offers "Mail 9 letters".

Once a hearing's day has come, you record the decision on the case's page, or continue the hearing.
The Hearings, Parcels and Owners screens keep the records. Rules has the committee's table, the
notice distances and periods, and the longest continuance. Setup starts a blank register, and
downloads or restores a backup.

## What's proved, and what's only tested

`stet prove` shows these for every input:

- An application gets the strictest review that any of its work requires.
- Distance is measured between parcel edges, and an owner of several parcels gets one letter.
- No hearing is offered before the full notice period ends.
- Work that needs a hearing isn't approved or denied until its day, and then only with full notice
  or a continuance.
- No change to a record loses a case's history.

It proves the rest of [the rules that must always hold](#rules-that-must-always-hold) too, except
where they say otherwise. The proofs cover what the rules work out from the date and records that
they're given, and [a later section](#where-the-proofs-stop) has their gaps.

Everything that the page shows and does is only tested. That includes the forms, maps and letters,
what today's date is, saving, backups, Undo, and working in two tabs. Which differences count as
spelling is only tested too, and so are [the other rules](#other-rules). There are six
[known limits](#known-limits). Stet's pages are experimental, and this one has been tried only in
Chromium.

## Rules that must always hold

### Review and notice

- **An application gets the strictest review that any of its work requires,** and none stricter. Its
  decision records that level and keeps it. Protecting a feature never lightens a review. That each
  significance reads its own column of the table is only tested.
- **Work that isn't in the table needs the full committee, and never gains a row** by a change to
  the register. Work from a form is kept from a row that has its id but began with another name.
- **Distance is measured between parcel edges,** with no rounding. Two parcels are in range just
  when their edges come within the distance, or one is inside the other. The distance that's shown
  is rounded up to a whole foot.
- **An owner of several parcels gets one letter.** The notice list has each owner in range once,
  including the property's own, and nobody else. It gives their parcels in range and whether they're
  owed a letter. A booking writes once to each who is, and to nobody else.
- A letter has its owner's name, address and parcels in range, and announces the case's work and
  hearing as they stood when it was mailed.
- **An owner has full notice** just if their latest letter was mailed in time, and gives the
  hearing's date, time and place, the property's address, all the work, and no lighter a review. So
  dropping work needs no fresh letter, but added work does, even if it's worded just as other work
  is. A change of spelling alone never makes a letter due.
- Every owner in range has full notice when a hearing is booked, and whenever a case needs no
  letters for its hearing, unless it was heard there or continued to it.
- **Sending again writes one letter, to that owner alone.** It's dated today, has their present name
  and address, describes the case as it now stands, and becomes their latest letter. It's accepted
  just when the case is awaiting a hearing that letters announced, the owner is in range, and the
  letter leaves the full period. Straight afterward, the case still has its date and full notice.
- For a case that's waiting on its letters, the mailing that's chosen for printing gives that
  hearing, address and work. It's one mailing, so it may not have every owner's letter.

### Hearings and decisions

- **No hearing is offered before the full notice period ends.** Neither the day of mailing nor the
  day of the hearing counts, but weekends and holidays do, so 14 days from March 1 allows March 16.
  The last day to mail is exactly the last one that leaves the full period.
- A hearing is eligible just when it's not past, has room, has the full committee if that's needed,
  and leaves every owner on the list the full period. A case is offered the earliest, unless it can
  keep its date by sending any fresh letters in time.
- **A booking records only the letters that the clerk was asked about.** It's accepted just when the
  hearing is eligible, and the case, that hearing's details and the owners owed a letter are still
  those that the screen gave as its terms. No screen can book in any other way. That the question
  gives those terms is only tested.
- A case's stage is true:
  - "Ready to sign" means that it needs no hearing.
  - "Awaiting hearing" means that its booking and notice stand, and the day is still to come.
  - "Decision to record" means that they stand, and the day has come. A booking doesn't stand for
    work that's dated after its hearing, even if that's because the computer's date was ahead.
  - Any other open case needs booking. It has "Notices to mail" if none have gone out, a "Hearing to
    book" if they cover the hearing that it's offered, and otherwise "Fresh notices needed".
- **A case can be approved or denied just when it's "Ready to sign" or at "Decision to record".** So
  work that needs a hearing is never decided before its day, without full notice or a continuance,
  by a regular session if it's the full committee's, or along with work that was added after that
  day. An open case can always be withdrawn.
- **A case was heard just if it stood at "Decision to record" when its hearing's day ended,** or
  when it was closed if that came first. The record has its work, its level and the owners on the
  first session's list. The day is judged once, unless the computer's date goes back or
  [Undo takes back its letters](#undo-and-redo). That the page judges it before any later change,
  whether or not it was open at midnight, is only tested.
- **A later sale or change of notice rules neither undoes a hearing nor makes one good.** While the
  case keeps its booking, no change to the owners, parcels, table, notice rules or a hearing's
  details alters that record, and nor does reopening it after that day.
- A heard case can be decided, with no letters owed, unless it now has work that wasn't heard, a
  stricter level by today's table and listing, or a session that's marked as one that can't take it.
  While that's so, it needs another hearing, with today's owners.

### Continuances

- **A case goes to a session without letters only by an unbroken chain of continuances.** The chain
  starts at a session that was held with full notice, and each link starts where the last one led.
  The announcement is the notice, so there's no new notice period.
- A continuance is accepted just when the case is at "Decision to record", and the session is later
  than the one just held, isn't past, takes its level, has a seat, and is within "Longest
  continuance" of the first session, which the letters announced. Today's session will do, and so
  will the limit's last day. It records both dates, the reason and what was heard.
- It stands only while every earlier session heard all of the work at no lighter a review, every
  session can take the case, and the time and place are as announced, spelling aside, or were when
  the day ended. While the case keeps its booking, no change to the owners, addresses, range, notice
  rules or limit makes it lapse or makes a letter due.
- **A continued case that needs a hearing is never approved or denied before the session that was
  announced,** unless letters have gone out since.
- Once its booking has ended, a continuance never comes back, and no letter from before it counts
  again. The next booking writes to every owner then in range, with the full period, and makes a new
  first session.

### Records

- **No change loses a case,** its filing date, an earlier version, a letter, a continuance or a
  decision, or alters a closed case except to reopen it or to record how its hearing's day ended.
  Every letter stays as it was sent. Only a booking or sending again records letters, and only a
  decision closes a case. Undo, Redo and Setup replace the whole register, so they aren't covered.
- Saving or removing an owner, a parcel, a hearing or a row of the table leaves the others of its
  sort alone, and a new one never gets an old one's id. Undo and Redo free no id, but a backup or a
  fresh start brings its own.
- No agenda has more cases than seats. A case keeps its seat at a session that it was continued
  from, though counting that seat is only tested, and that session can't be called off. Every parcel
  has an owner, and every case a parcel.

## Other rules

### Letters

- A mailing can't be backdated. The full committee's notice can't be nearer or shorter than an
  ordinary hearing's.
- **Spelling** means capitals, spacing, commas and periods, in the property's address, the hearing's
  time and place and the details of work. Numbers keep their meaning: a comma or period directly
  before a digit counts, and so does a gap between two digits, so "2 .5" isn't "2.5". Every other
  difference counts, such as "St" for "Street", or any change in the row's name that work was added
  under. A new spelling goes in later letters.
- A letter to the wrong name or address is still notice until it's sent again, so correcting either
  makes no letter due. Record a sale by giving the parcel a different owner: if the buyer is typed
  over the seller's name, the seller's letter counts.
- A letter can be sent again as often as needed, until the last day to mail. After that the returned
  letter still counts, and the way to write again is to book a later hearing.
- An owner goes by the letter that was sent again, so it can cost the case its date later, if
  dropped work is put back or the notice period grows.
- No letter is written to call off a hearing. If a case is withdrawn or goes to the staff, or an
  owner drops out of range before it's moved, they're left with the old date.
- An old letter is reprinted as it was sent, but under the district's present name.

### Hearings

- Until a hearing's day ends, today's records apply, so a sale next door or a change to the rules
  can cost a case its date. The page warns when a change makes notices due.
- Dropped work can be put back up to the day of the hearing, on the letters that announced it,
  unless its row has been renamed. The register keeps no time of day, so an amendment on the day
  itself comes before the hearing, unless the case has already been continued that day.
- The notice list of a heard or continued case shows today's owners in range, and marks anyone who
  wasn't on the first session's list "In range since the hearing". The page can't tell an overlooked
  parcel from a new one, so if that owner should have had notice, book the case again.
- A booking ends when the hearing is called off, or the case is booked again, amended down to the
  staff or closed unheard. The record that it was heard goes with it, and so does any continuance,
  so the case never falls back on an earlier session. Until then it holds its seat, even if it has
  lost its date or become "Ready to sign", so another case may be offered a later hearing.
- A continuance that has lapsed is restored by putting things back before the new session's day
  ends. The longest continuance is 60 days until it's changed, in older registers too.
- Under "Fresh notices needed", a case's page first says what became of the old date, if the case is
  still booked for a past day or by a continuance.
- A denial can be reopened and approved with no new hearing, at any time, so that a slip can be
  corrected. Both decisions stay in the case's history.

### Undo and Redo

- Undo takes back up to 50 changes, until you reload or another tab makes one. It's the only way to
  take back a continuance. Redo brings back a mailing or a continuance as it was recorded, with its
  first date.
- **However many changes are undone or redone, a hearing's day stays as it ended.** The exception is
  that a case wasn't heard if its letters are taken back, including one that was sent again. So:
  - If Undo brings back an approval or other decision from a day that ended unheard, reopening it
    needs a new hearing.
  - When a continuance is undone, the session that it came from counts as heard, even after
    midnight. But if that session's day ended unheard while the continuance was undone, redoing and
    undoing the continuance leaves it so.
  - When a continuance is redone, the case wasn't heard at a new session whose day ended in between.
  - A case that was in a replaced register when its day ended goes by how it stood when replaced.
- If Undo or another tab takes away a row of the table while work from it is being entered, that
  work is "not in the table", whatever rows are added later. Redo gives it the row back. A restored
  backup's row is the same one if it has the same id and began with the same name.

### Two tabs

- A dialog won't save a record, or decide or continue a case, that another tab has changed or
  removed since it opened. It keeps what was typed, unless the case can no longer be decided.
- A letter isn't sent again if, before the clerk confirms, another tab changes the case, or the
  owner's name, address or parcels in range.
- A midnight isn't another tab's change. Today is the clerk's own date, and though a screen can lag
  by a minute, a change goes by the clock.
- The parcel and amendment forms start over when another tab changes the parcel or amends the case,
  and lose what was typed. A restored backup doesn't always make the amendment form start over.

### Records and saving

- An outline is drawn or typed in whole feet, from 0 to 10,000, and can't cross itself. Parcels that
  overlap are no distance apart.
- A second record of an owner is refused if the name and address differ only in capitals, spacing,
  commas and periods. Between digits, all of those are one gap, so "Lot 1.5" is "Lot 1 5" but not
  "Lot 15". "St" and "Street" make two owners, who get a letter each.
- A chosen property or owner stays until the clerk types, or picks another by mouse or arrow keys.
  It comes first in its list.
- A register with no record of how a hearing's day ended, such as an older backup, goes by its
  records as they stand when loaded. That includes its closed cases, and the work that each lists.
- A register that's loaded or restored is checked for overfull agendas, broken chains of
  continuances, and missing owners, parcels or sessions. Much else in a hand-edited backup is taken
  on trust, such as its letters, what was heard, a second record of an owner, or a crossed outline.
- If the saved register can't be read, the page warns and shows the sample, and the first change
  ends the warning. Before and after that, Setup offers "Download the unreadable register", which
  gives the text exactly as it was stored. The page keeps only the latest such text.
- **That text is kept only while there's room for it beside the register.** The two share what the
  browser allows a site, which in Chromium is about 5.2 million characters. If a restore or any
  other change, Undo or Redo needs the text's room, the page first says that the text will go, and
  offers to download it or cancel. Cancelling changes nothing, and nor does a yes if another tab has
  changed the register meanwhile. The text isn't given up for a register that's too large anyway.

## Known limits

- If the computer's date goes back to a hearing's day or earlier, the next change erases the record
  that an open case was heard and the day is judged again, so put the date right before changing
  anything, or else restore a backup or book the case again.
- A case that was filed while the computer's date was ahead stays at "Hearing to book" even with
  full notice, so put the date right and amend it by its hearing's day, if only in its spelling.
- Dropped work that's put back after its row was renamed, even by one capital, needs fresh notices
  and can cost the case its date, so give the row its old name while you put the work back.
- An open amendment form keeps its old list, and would save it, if another tab restores a backup in
  which the case has been amended just as many times, so after a restore, cancel the form and choose
  Amend again.
- If another tab changes a case so that it can't be decided, an open "Record decision" dialog
  vanishes with its text and no message, so finish the decision first, or type its conditions again.
- On the first screen's map, a click on a small lot's pin can go to the neighbor and start an
  application there, so open that case from the list beside the map.

## Where the proofs stop

- They don't cover what a screen passes in or draws, and they don't rule out a panic.
- They go by the records alone. A letter is notice once it's recorded as mailed, a session counts as
  held once its day has come, and an owner who is entered twice is two owners.
- It's only tested that saving an owner, a parcel, a row or a hearing's details never ends a
  booking, and that a valid owner, parcel or row is accepted.
- It's proved that Undo and Redo never alter what they've remembered of a past hearing's day, and
  give just that record to a register from before then, unless it lacks one of the letters or has
  other continuances. That each day is remembered, and rightly, is only tested.
- "Inside" means that a line running east from one parcel's first corner crosses the other's outline
  an odd number of times. That this matches the everyday meaning is only tested, on generated shapes
  against a model that uses angles.

## Working on it

Check a change with `stet prove --thorough`, and then `stet test --thorough --scripts`.
`stet release` writes site/dist, for a host that answers every path with index.html.

- The rules and their claims are in site/src/rules, and the screens are in site/src/screens. Each
  file's tests are beside it, under the same name.
- site/src/rules/models has the slow models. They try generated histories against a clerk who looks
  at every midnight, and Undo and Redo after every three changes of eleven kinds.
- Every change goes through site/src/desk.stet, which holds the saved register and today's date.
- The page tests share site/src/helpers.tests. They include the example above on each day of the
  week, midnight in three time zones, Chromium's real storage limit, and a thousand parcels.
- site/test has a script that clicks twice on a slow connection, and three times on a lost one.

It uses Stet's look, data_table, zoomable, undo, uploads, icons, dialog, toasts, tabs and combobox.
It leaves out diff_view, since what matters in an amendment is its effect on notice and not its
changed words; panes, since the columns have to stack on a phone; and MultiSelect, since nine
checkboxes all fit in view.
