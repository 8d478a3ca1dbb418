# Historic District Case Register

A page for the clerk of a historic district committee. It keeps parcels, owners, protected
features and applications. For each application it works out the level of review, which owners get
notice, and the earliest hearing that can take the case. There's no server: the register stays in
the browser, and Setup downloads or restores a backup.

It's written in Stet, whose pages are experimental, and it has been tried only in Chromium.

    stet run --watch    # serves it at http://127.0.0.1:8080, and needs Node 22.15 or later
    stet release        # writes site/dist, for a host that answers every path with index.html

## Using it

It opens on a made-up district. Open 14 Elm Street, point at an owner to see the distance measured,
then choose Amend and add a demolition.

- **Cases** says what each case needs next. File an application, record its letters as mailed,
  print them, send a returned one again, and record the decision or continue the hearing. An
  amendment shows whether fresh notices are needed, for whom and why, before you save it.
- **Hearings**, **Parcels** and **Owners** keep the records. Draw an outline or type its corners.
- **Rules** has the committee's table, each level's notice distance and period, and the longest
  continuance.
- **Setup** starts a blank register. Undo takes back up to 50 changes, until you reload or another
  tab makes one.

## Rules

### Notice

- Neither the day of mailing nor the day of the hearing counts, so 14 days from March 1 allows
  March 16. Weekends and holidays count. A mailing can't be backdated, though Redo brings one back
  with its first date, even on a later day.
- The property's own owner gets a letter too, and so does an owner exactly at the notice distance.
- The full committee's notice can't be nearer or shorter than an ordinary hearing's.
- A fresh letter is needed for work that's added or reworded, a stricter level, another date, time
  or place, or another address for the property. Dropping work needs none. A second piece of work is
  added work, even if it's worded just as the first is. Only an owner's latest letter counts.
- **Spelling alone needs no letters.** In the property's address, the hearing's time and place and
  the details of work, capitals, spacing, commas and periods are ignored. Numbers keep their
  meaning: a comma or period directly before a digit counts, and so does a gap between two digits,
  so "2 .5" isn't "2.5". Every other difference counts, such as "St" for "Street". The new spelling
  goes in later letters.
- A letter to the wrong name or address is still notice until it's sent again, so correcting either
  makes no letter due. Record a sale by giving the parcel a different owner: if the buyer is typed
  over the seller's name, the seller's letter counts.
- No letter is written to call off a hearing. If a case is withdrawn or goes to the staff, or an
  owner drops out of range before it's moved, they're left with the old date.
- A case that needs fresh notices keeps its date if they can still go out in time. The page gives
  the last day to mail that leaves full notice.
- An old letter is reprinted as it was sent, but under the district's present name.
- Under "Fresh notices needed", a case's page first says what became of the old date, if the case is
  still booked for a past day or by a continuance.

### Sending a letter again

- On a case that's "Awaiting hearing", any owner on the notice list can be sent their letter again,
  as often as needed. A case that's there by a continuance has no letters for that session, so it
  has none to send again.
- It's one letter, mailed today, to the owner's present name and address, about the case as it now
  stands. The case keeps its date, and nobody else is owed a letter.
- The new letter counts in place of the returned one, which stays on the record. So if dropped work
  is put back, or the notice period grows, that owner goes by the new letter.
- **It's refused after the last day to mail,** since the new letter wouldn't leave the full period.
  The returned letter then still counts, and the way to write again is to book a later hearing.
- It's also refused if, before the clerk confirms, another tab changes the case, or the owner's
  name, address or parcels in range.

### Hearings

- Until a hearing's day ends, today's records apply, so a sale next door or a change to the rules
  can cost a case its date. The page warns when a change makes notices due.
- **A case was heard if it stood at "Decision to record" when its hearing's day ended,** whether or
  not the page was open. One that was closed by then goes by how it stood when closed. If it wasn't
  heard, no later change makes it so. That holds unless the computer's date goes back.
- Once it was heard, no change to owners, addresses, the parcels in range, the notice distance or
  period, or the hearing's time and place takes that away or makes a letter due, even after
  reopening. Its notice list shows today's owners in range, and marks one who wasn't on that day's
  list "In range since the hearing".
- **The page can't tell an overlooked parcel from a new one.** If an owner should have had notice of
  a hearing that's been held, the remedy is to book the case again.
- A heard case's level still follows today's table and listing. It can't be decided on that hearing
  while it has work that wasn't heard, its level is stricter than on that day, or the session is
  marked as one that can't take it. It then needs another hearing, with today's owners.
- Dropped work can be put back up to the day of the hearing, on the letters that announced it,
  unless its row has been renamed. The register keeps no time of day, so an amendment on the day
  itself comes before the hearing.
- A booking ends when the hearing is called off, or the case is booked again, amended down to the
  staff or closed unheard. Until then it holds its seat, even if it has lost its date or a change to
  the table or its parcel has made it "Ready to sign". Another case may be offered a later hearing.
- A denial can be reopened and approved with no new hearing, at any time, so that a slip can be
  corrected. Both decisions stay in the case's history.
- **However many changes are undone or redone, a hearing's day stays as it ended,** except that a
  case wasn't heard if its letters are taken back, including one that was sent again. So if Undo
  brings back a decision from a day that the case ended unheard, reopening it needs a new hearing.
  A case that was in a replaced register when its day ended goes by how it stood when replaced.
- A register with no record of how that day ended, such as an older backup, goes by its records as
  they stand when loaded. That includes its closed cases, and the work that each case then lists.

### Continuances

- A case at "Decision to record" can be continued to a session that's later than the one just held,
  isn't past, takes its level and has a free seat. Today's session will do. The announcement is the
  notice, so there are no letters and no new notice period.
- The session must be within "Longest continuance" of the first session, which is the one that the
  letters announced. The limit is 60 days at first and in older registers, and its last day counts.
  Changing it leaves recorded continuances alone.
- A case that's continued on its hearing's day was heard as it then stood, so an amendment later
  that day comes after the hearing.
- **Only Undo takes a continuance back.** The session that it was continued from then counts as
  heard, even after midnight. Redo brings a continuance back as it was recorded, but the case wasn't
  heard at a new session whose day ended in between. If the earlier session's day ended in between
  too, undoing the continuance again leaves that day as it ended.
- While it stands, no change to owners, addresses, the parcels in range, or the notice distance or
  period makes a letter due. Anyone who wasn't on the first session's list is marked "In range since
  the hearing".
- It lapses while the case has work that wasn't heard at the session it was continued from, or a
  stricter level than it had there; while any session of the hearing is marked as one that can't
  take it; or while the new session's time and place differ, spelling aside, from when it was
  recorded. Putting things back restores it until the new session's day ends.
- That day is judged once, as any hearing's is. If the case was heard, the time and place no longer
  matter, but it can't be decided while any of its sessions is marked as one that can't take it.
- Whatever ends a booking ends the continuance for good, and the case never falls back on an earlier
  session. No letter from before a continuance counts again, so the next booking writes to every
  owner then in range, with the full period, and makes a new first session.
- A continuance stays in the case's history. The case stays on the earlier agenda and keeps that
  seat, and that session can't be called off.

### Records

- Outlines are in whole feet, from 0 to 10,000. Parcels that overlap are no distance apart.
- **Work takes its review only from its own row of the table.** If Undo or another tab takes that
  row away while the work is being entered, it's "not in the table" and needs the full committee,
  whatever rows are added later. Redo gives it the row back. A restored backup's row is the same one
  if it has the same id and began with the same name.
- **A booking records only the letters that the clerk was asked about.** It's refused if another tab
  has since changed the case, that hearing's details, or which owners are owed a letter. Other
  changes don't stop it.
- A chosen property or owner stays until the clerk types, or picks another by mouse or arrow keys.
  It comes first in its list.
- A dialog won't save a record, or decide a case, that another tab has changed since it opened. The
  parcel and amendment forms start over instead, and lose what was typed. "Known limits" has an
  exception for the amendment form, and one for a decision's dialog.
- Two owners are the same if their names and addresses differ only in capitals, spacing, commas and
  periods. "St" and "Street" make two owners, who get a letter each.
- A hand-edited backup is restored with no warning of a second record of an owner, or of an outline
  that crosses itself.
- If the saved register can't be read, the page warns and shows the sample, and the first change
  ends the warning. Before and after that, Setup offers "Download the unreadable register", which
  gives the text exactly as it was stored. The page keeps only the latest such text.
- **That text is kept only while there's room for it beside the register.** The two share what the
  browser allows a site, which in Chromium is about 5.2 million characters. If a restore or any
  other change, Undo or Redo needs the text's room, the page first says that the text will go, and
  offers to download it or cancel. Cancelling changes nothing, and nor does a yes if another tab has
  changed the register meanwhile. The text isn't given up for a register that's too large anyway.

## Known limits

- If the computer's date goes back to a hearing's day or earlier, the next change erases the record
  that an open case was heard and the day is judged again, so put the date right before changing
  anything, or else restore a backup or book the case again.
- A case that was filed while the computer's date was ahead stays at "Hearing to book" even with
  full notice, so put the date right and amend it by its hearing's day, if only in its spelling.
- Dropped work that's put back after its row was renamed, even by one capital, needs fresh notices
  and can cost the case its date, so give the row its old name while you put the work back.
- An open amendment form keeps its old list, and would save it, if another tab restores a backup in
  which the case has been amended just as many times, so after a restore, cancel the form and choose
  Amend again.
- If another tab changes a case so that it can't be decided, an open "Record decision" dialog
  vanishes with its text and no message, so finish the decision first, or type its conditions again.
- On the first screen's map, a click on a small lot's pin can go to the neighbor and start an
  application there, so open that case from the list beside the map.

## What's proved

The rules are in site/src/rules, and `stet prove` shows these for every input. "Where the proofs
stop" gives the gaps that they share.

### Review, distance and letters

- **An application gets the strictest review that any of its work requires,** and none stricter. Its
  decision records that level and keeps it. Protecting a feature never lightens a review.
- **Distance is measured between parcel edges,** with no rounding. Two parcels are in range just
  when their edges come within the distance, or one is inside the other. The distance given for a
  parcel is rounded up to a whole foot.
- **An owner of several parcels gets one letter.** The notice list has each owner in range once, and
  nobody else, with their parcels in range and whether they're owed a letter. A booking writes once
  to each who is, and to nobody else.
- A letter has its owner's name, address and parcels in range, and announces the case's work and
  hearing as they stood when it was mailed.
- **No hearing is offered before the full notice period ends.** A hearing is eligible just when
  it's not past, has room, has the full committee if that's needed, and leaves every owner on the
  list the full period. A case is offered the earliest, unless it can keep its booking. Every
  eligible hearing can be booked, and no other.
- **A booking records only the letters that the clerk was asked about.** It's accepted just when the
  hearing is eligible, and the case, the hearing's details and the owners owed a letter are those
  that the screen gave as its terms. No screen can book in any other way.
- The last day to mail is exactly the last one that leaves the full period.
- When a hearing is booked, every owner then in range has full notice: their latest letter was
  mailed in time, and gives that hearing, the property's address and all the work. The same holds
  whenever a case needs no letters for its hearing, unless it was heard there or continued to it.
- For a case that's waiting on its letters, the mailing that's chosen for printing gives that
  hearing, address and work. It's one mailing, so it may not have every owner's letter.
- **Sending again writes one letter, to that owner alone.** It's dated today, and becomes their
  latest letter. Nobody else's changes. It's accepted just when the case is awaiting a hearing that
  letters announced, the owner is in range, and the letter leaves the full period.
- Straight after sending again, the case still has its date and every owner has full notice. The new
  letter can cost the case its date later, if dropped work is put back or the notice period grows.
- **A change of spelling alone never makes a letter due.** Which differences count as spelling is
  only tested.

### Hearings and decisions

- **A hearing's day is judged once it's over.** The case is recorded as heard just when it needed a
  hearing, the session could take it, no work was added after that day, and every owner in range had
  full notice or its continuance stood. The record has its work, its level and the owners on the
  first session's list.
- **A later sale or change of notice rules neither undoes a hearing nor makes one good.** While the
  case keeps its booking, no change to the owners, parcels, table, notice rules or a hearing's
  details alters that record. Whether it can be decided then depends only on what was heard, its
  present work and level, and whether its sessions can take that level. If it can be decided, nobody
  is owed a letter.
- A case's stage is true:
  - "Ready to sign": it needs no hearing.
  - "Awaiting hearing": its booking and notice stand, and the day is still to come.
  - "Decision to record": they stand, and the day has come.
  - Any other open case needs booking. It has "Notices to mail" if none have gone out, a "Hearing to
    book" if they cover the hearing that it's offered, and otherwise "Fresh notices needed".
- **A case can be approved or denied just when it's "Ready to sign" or at "Decision to record".** So
  work that needs a hearing is never decided before its day, without full notice or a continuance,
  by a regular session if it's the full committee's, or along with work that was added after that
  day. An open case can always be withdrawn.

### Continuances

- **A case goes to a session without letters only by an unbroken chain of continuances.** The chain
  starts at a session that was held with full notice, and each one starts where the last one led.
- A continuance is accepted just when the case is at "Decision to record" and the session is later,
  isn't past, takes its level, has a seat and is within the limit from the first session. It records
  both dates, the reason and what was heard.
- It stands only while every earlier session heard all of the work at no lighter a review, every
  session can take the case, and the time and place are as announced, or were when the day ended.
  While the case keeps its booking, no change to the owners, the range, the notice rules or the
  limit makes it lapse.
- **A continued case that needs a hearing is never approved or denied before the session that was
  announced,** unless letters have gone out since.
- Once its booking has ended, a continuance never comes back. The next booking writes to every owner
  in range, with the full period.

### Records

- No change loses a case, its filing date, an earlier version, a letter, a continuance or a
  decision, or alters a closed case except to reopen it or to record how its hearing's day ended.
  Every letter stays as it was sent. Only a booking or sending again records letters, and only a
  decision closes a case.
- Saving or removing an owner, a parcel, a hearing or a row of the table leaves the others of its
  sort alone, and a new one never gets an old one's id. Undo and Redo free no id.
- **Work that isn't in the table never gains a row** by any change to the register, even in one that
  was saved with such work. Work from a form is kept from a row that has its id and began with
  another name.
- No agenda has more cases than seats. A session that a case was continued from stays on the
  calendar, and no chain has a gap. Every parcel has an owner, and every case a parcel.

### Where the proofs stop

- They cover what the rules work out, for the date and records that they're given. They don't cover
  what a screen passes in or draws, and they don't rule out a panic.
- They go by the records alone. A letter is notice once it's recorded as mailed, even if it was
  wrongly addressed or came back. A session counts as held once its day has come. An owner who is
  entered twice is two owners.
- The record that a case was heard, like a continuance, lasts only as long as its booking. That
  saving an owner, a parcel, a row of the table or a hearing's details never ends a booking isn't
  proved. Tests try such changes.
- A day is judged just once only if the computer's date never goes back (see "Known limits").
- Undo, Redo, restoring a backup and starting afresh replace the whole register, so they can remove
  history, and the last two bring their own ids.
- What's been noted of a past hearing's day isn't altered by any number of changes, Undos or Redos.
  A register that they bring back from before then gets just that record, unless it lacks one of the
  letters or has other continuances. That each day is noted, and rightly, is only tested.
- A register that's loaded or restored is checked against the last rule under "Records" just above.
  Much else in a hand-edited backup is taken on trust, such as its letters, whether a case was
  heard, what a continuance says was heard, a second record of an owner, or an outline that crosses
  itself.
- "Inside" means that a line running east from one parcel's first corner crosses the other's outline
  an odd number of times. That this matches the everyday meaning is only tested, on generated shapes
  against a model that uses angles.

## What's only tested

- That saving an outline that crosses itself, or a second record with an owner's name and address,
  is refused, and that a valid owner, parcel or row is accepted.
- That the page records each day that has ended before it makes any change, Undo or Redo, so that
  the day is judged by the records as it left them. The rules are also tried on generated histories,
  against a clerk who looks at every midnight, with and without continuances.
- That Undo and Redo leave a hearing's day as it ended, against a clerk who writes it down at
  midnight: after every three changes of eleven kinds, and on generated histories.
- That a booking's question gives the terms that it books on, and that both forms know their work's
  row through Undo, renaming, removal and backups.
- That a picker keeps its choice, after every pair of nine gestures.
- That an unreadable text goes only for want of room and after a yes, with Chromium's real limit.
- That an agenda's count includes the cases continued from it, since the claims share that count
  with the code.
- Which differences are only spelling, on examples and against a slow model.
- That each significance reads its own column of the table, which the claims share with the code.
- That today is the clerk's own date and changes at their midnight, tried in Tokyo, Los Angeles and
  UTC. A screen can lag by a minute, but a change goes by the clock.
- All that the page shows and does: the forms, the maps, the order, dates and reasons in the notice
  list, why a hearing or a session is ruled out, the order of a case's history, the letters'
  wording, saving, backups, the unreadable register, Undo, and two tabs going for one seat or one
  record. One test uses a thousand parcels.
- Where "Send again" is offered, that "Print the letters" then gives that letter alone, and that
  it's refused after another tab's change.

## Parts

It uses Stet's look, data_table, zoomable, undo, uploads, icons, dialog, toasts, tabs and combobox.
It leaves out diff_view, since what matters in an amendment is its effect on notice and not its
changed words; panes, since the columns have to stack on a phone; and MultiSelect, since nine
checkboxes all fit in view.
