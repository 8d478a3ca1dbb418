# Historic District Case Register

A page for the clerk of a historic district committee. It keeps parcels, owners, protected
features and applications. For each application it works out the level of review, which owners get
notice, and the earliest hearing that can take the case. There's no server: the register stays in
the browser, and Setup downloads or restores a backup.

It's written in Stet, whose pages are experimental, and it has been tried only in Chromium.

    stet run --watch    # serves it at http://127.0.0.1:8080, and needs Node 22.15 or later
    stet release        # writes site/dist, for a host that answers every path with index.html

## Using it

It opens on a made-up district. Open 14 Elm Street, point at an owner to see the distance measured,
then choose Amend and add a demolition.

- **Cases** says what each case needs next. File an application, record its letters as mailed,
  print them, and record the decision. An amendment shows whether fresh notices are needed, for
  whom and why, before you save it.
- **Hearings**, **Parcels** and **Owners** keep the records. Draw an outline or type its corners.
- **Rules** has the committee's table, and each level's notice distance and period.
- **Setup** starts a blank register. Undo takes back up to 50 changes, until you reload or another
  tab makes one.

## Questions for the committee

The brief leaves these open. The page takes the answer that's safest for the neighbors.

- **How are days counted?** Neither the day of mailing nor the day of the hearing counts, so 14
  days from March 1 allows March 16. Weekends and holidays count. A mailing can't be backdated.
- **What needs a fresh letter?** Work that's added or reworded, a stricter level, or another date,
  time or place. Dropping work doesn't, and nor does correcting an owner's name or address. Record
  a sale by giving the parcel a different owner. Only an owner's latest letter counts.
- **Which owners and which table apply?** Today's, until the case is closed. So a sale next door or
  a change to the rules can cost an open case its hearing, even one that's been held. The page warns
  when a change makes notices due. Record decisions promptly.

## Other rules

- The property's own owner gets a letter too, and so does an owner exactly at the notice distance.
- Outlines are in whole feet, from 0 to 10,000. Parcels that overlap are no distance apart.
- The full committee's notice can't be nearer or shorter than an ordinary hearing's.
- A case that needs fresh notices keeps its date if they can still go out in time. Otherwise it
  holds its old seat until it's rebooked. No letter is written to call off a hearing.

## What's proved

The rules are in site/src/rules, and `stet prove` shows these for every input.

- **An application gets the strictest review that any of its work requires,** and none stricter.
  Protecting a feature never lightens a review.
- **Distance is measured between parcel edges,** with no rounding: two edges are in range just when
  some point of one is within the distance of some point of the other.
- **An owner of several parcels gets one letter.** The notice list has each owner of a parcel in
  range once, and nobody else, and a booking never writes twice to one owner.
- **No hearing is offered before the full notice period ends.** A hearing is eligible just when
  it's not past, has room, has the full committee if that's needed, and leaves every owner on the
  list the full period. No earlier eligible one is passed over, except to keep a booking.
- Once a hearing is booked, every owner in range has a timely letter about that hearing and all the
  work. The same holds whenever a case with a hearing is found to need no letters.
- Work that needs a hearing can't be approved or denied before its day, without that notice, or by
  a regular session if it's the full committee's.
- No agenda has more cases than seats. Every parcel has an owner, and every case a parcel.

## What's only tested

- That a parcel wholly inside another is recognized, and that an outline that crosses itself, or a
  second record with an owner's name and address, is refused.
- The helpers that the claims share with the code, such as the order of the levels, finding an
  owner's latest letter, and counting the seats that other cases hold.
- That a valid booking or decision is accepted, and the names and addresses on letters.
- All that the page shows and does: the maps, the distances and reasons in the notice list, the
  letters' wording, today's date, saving, backups and Undo. One test uses a thousand parcels.

## Parts

It uses Stet's look, data_table, zoomable, undo, uploads, icons, dialog, toasts, tabs and combobox.
It leaves out diff_view, since what matters in an amendment is its effect on notice and not its
changed words; panes, since the columns have to stack on a phone; and MultiSelect, since nine
checkboxes all fit in view.
