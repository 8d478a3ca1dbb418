# Reviews

Bugs 1, 2, 4, 6 and 10 below have been fixed, and 3, 5, 7, 8, 9, 11 and 12 are open. The owner has
settled both lists of questions as the page behaves.

## January 8, 2027, of 5e60da1

I read the rules, their claims and the screens, and tried the page in page tests and in Chromium:
two tabs, Undo and Redo across midnight, time zones, sending again, continuances, odd numbers,
printing, full storage, and backups and saved registers that were cut short or edited.

I found nothing wrong in the three rules of SPEC.md. The notice lists and distances of all 37 sample
parcels matched a separate calculation. With 3,000 parcels and 640 cases, no step took over 3 s, and
with 1,000 parcels of 24 corners, none took 5 s.

Unless it says otherwise, each case starts from the sample, saved on March 1, 2027.

### Bugs, worst first

1. **The booking question acts on a case that another tab has changed.**
   - Input: on case 3, choose "Book Mar 23" and leave the question open. In another tab, continue
     case 3 to April 6. Then choose "Record and book" in the first.
   - Right: refuse, and record nothing. README.md says that a dialog won't save a record that
     another tab has changed since it opened, and "Send again" does refuse.
   - Seen: "Booked for March 23, 2027", with no warning. It records 11 letters and ends the
     continuance that the committee announced.
   - Likewise, on case 6 choose "Book Apr 20", and add a demolition in another tab. The clerk says
     yes to "Record 4 letters as mailed today?", and 7 are recorded, about the new work.

2. **Several Undos in a row can change whether a case was heard, either way.** README.md says that
   Undo doesn't alter how a hearing's day ended unless letters are taken back, and here none are.
   - Input: on March 9, approve case 4, reopen it, and give 13 Elm Street a new owner. After
     midnight it rightly reads "It can't be decided on the Mar 9 hearing". Undo four times.
   - Right: it still can't be decided. Seen: "Decision to record", for March 9.
   - Input: on March 8, withdraw case 4, reopen it, and choose "Book the hearing". Leave the page
     open. On March 10 it rightly reads "Decision to record". Undo three times.
   - Right: "Decision to record". Seen: "It can't be decided on the Mar 9 hearing. Mail 9 letters by
     Mar 22 to make the Apr 6 hearing."

3. **If the computer's date goes back, any change erases the record that a case was heard.**
   - Input: at 01:00 UTC on March 10, in UTC, give 13 Elm Street a new owner. Case 4 stays at
     "Decision to record". Open the page in Los Angeles time, where it's still March 9, and make an
     unrelated change, such as reopening case 7. Look at case 4 a day later.
   - Right: "Decision to record". README.md says that a hearing's day is judged once, and that no
     later sale takes a hearing away.
   - Seen: "It can't be decided on the Mar 9 hearing. Mail 9 letters by Mar 22 to make the Apr 6
     hearing."

4. **Once a large register is unreadable, a backup can't be restored.**
   - Input: restore a backup of 2.9 MB (1,000 parcels, and 700 cases with 30 letters each). Cut the
     last 50 characters off the stored register, reload, and restore the same backup.
   - Right: it's restored, as the page's warning promises. At 1.4 MB it is.
   - Seen: "Register replaced", and also "Your changes couldn't be saved on this device". After a
     reload it's the sample and the warning again. Even "Start a blank register" isn't saved, so the
     page offers no way out.

5. **The amendment form doesn't start over when another tab restores a backup.**
   - Input: add a fence to case 4, download a backup, and Undo. In a second tab add roofing to case
     4 and save, choose Amend again, and remove Repaint without saving. Restore the backup in the
     first tab, and then choose "Save amendment" in the second.
   - Right: the form starts over from the restored case, as README.md says.
   - Seen: it keeps the old list and saves it, so the fence is dropped and the roofing added.

### For the owner to decide

These follow README.md, or fall in a gap that it names. I tried each, and each could hurt someone.

- **A letter that comes back after the last day to mail can't be sent again, and still counts.**
  Mail case 6's letters, and on March 9 Rosa Delgado's is refused. The page goes on saying "Every
  owner in range has notice", and offers the decision on March 23. A case whose letters go out on
  the last day has no time at all for a return.
- **Sending again can cost a case its date later on.** Book case 4 for April 6, drop its Repaint,
  send Harlow Rentals LLC's letter again, and put the Repaint back on March 23. It needs 9 letters,
  for April 20. Without the second letter it keeps April 6. A longer notice period can do the same.
- **"Print the letters" gives only the latest mailing.** Send two owners' letters again and then
  print: the first is recorded as mailed, but can be printed only from the history.
- **Redo records a mailing on a day that has passed.** Mail case 6's letters on March 8, Undo, and
  Redo on March 9. It has March 23 back, though letters posted then would be a day late.
- **A case that's withdrawn on its hearing's day counts as heard.** Withdraw case 4 on March 9, and
  a month later it can be reopened and approved with no letters. That hearing also can't be called
  off, because "A case was decided at this hearing".
- **A denial can become an approval at any time.** I approved case 3 two years after denying it.
- **A held hearing can be wiped from the record.** "Call it off" on February 23 asks nothing, and
  after a reload case 3 needs 11 letters, with no Undo. Booking case 3 again, or amending it down to
  the staff, leaves that day's agenda empty, and its history never says that it was heard.
- **"Call it off" goes ahead after another tab has changed the hearing,** or booked a case for it.
- **A buyer who is typed over the seller's name gets no letter,** but shows as "Mailed Feb 17".
- **"12 Elm St" and "12 Elm Street" make two owners,** so Harlow Rentals LLC is listed twice.
- **Nobody is told of a withdrawal,** so case 4's 9 owners are left with the old date.
- **A case that has lost its date keeps its seat,** as case 5 does on the next agenda.
- **A hand-edited backup is believed.** One with a crossed outline, an owner twice and none of case
  3's letters was restored with no warning, and case 3 stood at "Decision to record".

## January 8, 2027, of 62df4db (a second look)

The program hasn't changed since the review above, so its bugs stand, and the numbers here go on
from them. I drove the released page in Chromium, by mouse and keyboard, and tried what that review
didn't: double clicks, slow and lost connections, the pickers, the maps, a table that changes under
an application, a clock that's set right again, Back and Forward, and other languages.

I found nothing wrong in printing in dark mode, printing a notice list of 236 owners, searching the
tables, drawing an outline at four window sizes, odd characters, a hearing in 9999, or Undo in a tab
that comes back from another site. With 2,031 owners in range, no step took 2 s.

Each case starts from the sample on March 1, 2027.

### Bugs, worst first

6. **An application can take the review of an unrelated row of the table.**
   - Input: in Rules, add the row "Move a building". Start an application for 13 Elm Street with
     that work, choose Undo, which takes the row away, and file it. It reads "Full committee", and
     "not in the table". Then add the row "Hang a flag", with "No review" for a contributing property.
   - Right: the case still needs the full committee, or the filing is refused. SPEC.md gives an
     application the review that its own work requires.
   - Seen: the case is "Ready to sign", with "No review" and "Move a building: on a contributing
     property". Its hearing and 9 letters are no longer needed.

7. **A double click files two applications, if the case's screen is still to be downloaded.**
   - Input: make a first visit with the browser's data saver on and 560 ms of latency. Fill in a new
     application, wait 30 s, and double-click "File application".
   - Right: one case, as on a fast connection.
   - Seen: cases 8 and 9, which are the same. After a reload the extra one can only be withdrawn.
     "Save parcel" makes two parcels in the same way.
   - Without the data saver, I saw it in the first seconds of a visit with 2 s of latency. If the
     connection drops just after the form loads, the form stays, and each click files another case.

8. **Renaming a row costs a case its date when dropped work is put back.**
   - Input: drop case 4's Repaint. In Rules, rename "Repaint" to "repaint". Put the work back, with
     "Sage green with cream trim".
   - Right: March 9 stands, as it does without the renaming. README.md says that dropped work can be
     put back on the letters that announced it, and only a capital has changed.
   - Seen: "Fresh notices needed", and "Mail 9 letters by Mar 8 to make the Mar 23 hearing."

9. **A case that was filed while the computer's date was ahead can't be heard.**
   - Input: with the date at March 1, 2028, file an addition for 13 Elm Street. Set the year back to
     2027, and mail its 6 letters for March 23.
   - Right: "Awaiting hearing", and "Decision to record" on March 23, since every owner has full
     notice of all the work. Or else the page says what's wrong, before the letters go.
   - Seen: it stays at "Hearing to book", beside "Booked, with full notice". "Book the hearing" says
     "Booked" and changes nothing. On March 23 there's no decision to record, and on March 24 it
     needs 6 new letters.

10. **A click and Enter in a filled picker replace the choice with the first in the list.**
    - Input: start an application for 44 Mill Street, and add Repaint. Click in Property, type
      nothing, and press Enter twice.
    - Right: it's filed for 44 Mill Street, since nothing else was chosen.
    - Seen: the first Enter changes the field to 11 Elm Street, and the second files it there. On 36
      Elm Street's form, a click in Owner and Enter give the parcel to Alder Mills Library.

11. **A decision's conditions are lost, with no message, when another tab changes the case's stage.**
    - Input: on case 3, choose "Record decision" and type the conditions. In another tab, add
      Repaint to case 3.
    - Right: the dialog keeps the text and refuses to save, as it does if the stage stays the same.
      README.md names only the parcel and amendment forms as losing what was typed.
    - Seen: the dialog and its text vanish.

12. **A case's pin on a small lot starts an application for the neighbor.**
    - Input: make 42 and 44 Mill Street run from 160 to 280 east, with 42 from 525 to 575 south, and
      44 from 575 to 625. On the first screen, click the 7 on case 7's pin.
    - Right: case 7 opens. Seen: "New application", with 42 Mill Street filled in.

### For the owner to decide

These follow README.md, or it's silent on them. I tried each, and none is in the list above.

- **A case can be approved before its hearing begins.** I approved case 4 at 00:05 on March 9, for a
  hearing at 7:00 pm.
- **The evening after a hearing counts as before it.** A sale that's entered at 22:00 on March 9
  costs case 4 the hearing that it has just had. Its Repaint, dropped on March 1 and put back at
  23:30, counts as heard.
- **A continuance can go to a session that nobody could have announced.** On April 7 I scheduled a
  session for that morning, continued case 3 to it from February 23, and approved it, with no letters.
- **A session that's moved before the continuance is recorded needs no letters.** Move April 6 to
  "9:00 am, Library", and then continue case 3 to it. The dialog shows no time or place to check.
- **Nothing warns that a change has taken away a case's hearing.** Stop protecting 14 Elm Street's
  porch, and the page says only "Parcel saved." Case 4 can then be signed on March 1, though 9 owners
  have been invited to speak on March 9.
- **With storage full, the page goes on taking changes.** It says "Booked" as well as "couldn't be
  saved". A reload then loses the mailing and doesn't ask first. No case can be removed to make room.
- **A notice period that's typed but not saved is dropped on leaving Rules,** with no question,
  though the table just above it saves each choice at once.
- **A case's list of hearings gives no year.** Schedule one for March 23, 2028, and case 6 offers
  "Book Mar 23" twice.
