# Reviews

## January 8, 2027, of 5e60da1

I read the rules, their claims and the screens, and tried the page in page tests and in Chromium:
two tabs, Undo and Redo across midnight, time zones, sending again, continuances, odd numbers,
printing, full storage, and backups and saved registers that were cut short or edited.

I found nothing wrong in the three rules of SPEC.md. The notice lists and distances of all 37 sample
parcels matched a separate calculation. With 3,000 parcels and 640 cases, no step took over 3 s, and
with 1,000 parcels of 24 corners, none took 5 s.

Unless it says otherwise, each case starts from the sample, saved on March 1, 2027.

### Bugs, worst first

1. **The booking question acts on a case that another tab has changed.**
   - Input: on case 3, choose "Book Mar 23" and leave the question open. In another tab, continue
     case 3 to April 6. Then choose "Record and book" in the first.
   - Right: refuse, and record nothing. README.md says that a dialog won't save a record that
     another tab has changed since it opened, and "Send again" does refuse.
   - Seen: "Booked for March 23, 2027", with no warning. It records 11 letters and ends the
     continuance that the committee announced.
   - Likewise, on case 6 choose "Book Apr 20", and add a demolition in another tab. The clerk says
     yes to "Record 4 letters as mailed today?", and 7 are recorded, about the new work.

2. **Several Undos in a row can change whether a case was heard, either way.** README.md says that
   Undo doesn't alter how a hearing's day ended unless letters are taken back, and here none are.
   - Input: on March 9, approve case 4, reopen it, and give 13 Elm Street a new owner. After
     midnight it rightly reads "It can't be decided on the Mar 9 hearing". Undo four times.
   - Right: it still can't be decided. Seen: "Decision to record", for March 9.
   - Input: on March 8, withdraw case 4, reopen it, and choose "Book the hearing". Leave the page
     open. On March 10 it rightly reads "Decision to record". Undo three times.
   - Right: "Decision to record". Seen: "It can't be decided on the Mar 9 hearing. Mail 9 letters by
     Mar 22 to make the Apr 6 hearing."

3. **If the computer's date goes back, any change erases the record that a case was heard.**
   - Input: at 01:00 UTC on March 10, in UTC, give 13 Elm Street a new owner. Case 4 stays at
     "Decision to record". Open the page in Los Angeles time, where it's still March 9, and make an
     unrelated change, such as reopening case 7. Look at case 4 a day later.
   - Right: "Decision to record". README.md says that a hearing's day is judged once, and that no
     later sale takes a hearing away.
   - Seen: "It can't be decided on the Mar 9 hearing. Mail 9 letters by Mar 22 to make the Apr 6
     hearing."

4. **Once a large register is unreadable, a backup can't be restored.**
   - Input: restore a backup of 2.9 MB (1,000 parcels, and 700 cases with 30 letters each). Cut the
     last 50 characters off the stored register, reload, and restore the same backup.
   - Right: it's restored, as the page's warning promises. At 1.4 MB it is.
   - Seen: "Register replaced", and also "Your changes couldn't be saved on this device". After a
     reload it's the sample and the warning again. Even "Start a blank register" isn't saved, so the
     page offers no way out.

5. **The amendment form doesn't start over when another tab restores a backup.**
   - Input: add a fence to case 4, download a backup, and Undo. In a second tab add roofing to case
     4 and save, choose Amend again, and remove Repaint without saving. Restore the backup in the
     first tab, and then choose "Save amendment" in the second.
   - Right: the form starts over from the restored case, as README.md says.
   - Seen: it keeps the old list and saves it, so the fence is dropped and the roofing added.

### For the owner to decide

These follow README.md, or fall in a gap that it names. I tried each, and each could hurt someone.

- **A letter that comes back after the last day to mail can't be sent again, and still counts.**
  Mail case 6's letters, and on March 9 Rosa Delgado's is refused. The page goes on saying "Every
  owner in range has notice", and offers the decision on March 23. A case whose letters go out on
  the last day has no time at all for a return.
- **Sending again can cost a case its date later on.** Book case 4 for April 6, drop its Repaint,
  send Harlow Rentals LLC's letter again, and put the Repaint back on March 23. It needs 9 letters,
  for April 20. Without the second letter it keeps April 6. A longer notice period can do the same.
- **"Print the letters" gives only the latest mailing.** Send two owners' letters again and then
  print: the first is recorded as mailed, but can be printed only from the history.
- **Redo records a mailing on a day that has passed.** Mail case 6's letters on March 8, Undo, and
  Redo on March 9. It has March 23 back, though letters posted then would be a day late.
- **A case that's withdrawn on its hearing's day counts as heard.** Withdraw case 4 on March 9, and
  a month later it can be reopened and approved with no letters. That hearing also can't be called
  off, because "A case was decided at this hearing".
- **A denial can become an approval at any time.** I approved case 3 two years after denying it.
- **A held hearing can be wiped from the record.** "Call it off" on February 23 asks nothing, and
  after a reload case 3 needs 11 letters, with no Undo. Booking case 3 again, or amending it down to
  the staff, leaves that day's agenda empty, and its history never says that it was heard.
- **"Call it off" goes ahead after another tab has changed the hearing,** or booked a case for it.
- **A buyer who is typed over the seller's name gets no letter,** but shows as "Mailed Feb 17".
- **"12 Elm St" and "12 Elm Street" make two owners,** so Harlow Rentals LLC is listed twice.
- **Nobody is told of a withdrawal,** so case 4's 9 owners are left with the old date.
- **A case that has lost its date keeps its seat,** as case 5 does on the next agenda.
- **A hand-edited backup is believed.** One with a crossed outline, an owner twice and none of case
  3's letters was restored with no warning, and case 3 stood at "Decision to record".
