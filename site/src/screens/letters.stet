// The letters of one mailing, as they were sent, one to a sheet.
import browser
import csv
import icons { Icon }
import locale
import ../app { Layout, Missing }
import ../desk
import ../rules/cases { CaseId }
import ../rules/notices { Letter, Mailing }
import ./wording

// A case's mailings are numbered from 1.
view Letters(id: Int, round: Int) at "/cases/{id}/letters/{round}" in Layout {
  if desk.register.cases.get(CaseId(id)) is some(case) and 1 <= round <= case.mailings.size {
    mailing = case.mailings[round - 1]
    number = case.number(CaseId(id))
    <title>"Letters for {number}"</title>
    <header>
      <hgroup>
        <h1>"{wording.letter_count(mailing.letters.size)}, dated {locale.date(mailing.sent)}"</h1>
        <p><a href="/cases/{id}">"Back to {number}"</a></p>
      </hgroup>
      <div class="row">
        <button on.click={Files.download(File([address_list(mailing)], "{number}-addresses.csv"))}>
          "Download addresses"
        </button>
        <button class="primary" on.click={Window.print()}>
          <Icon name={icons.printer}/>"Print"
        </button>
      </div>
    </header>
    for letter in mailing.letters key letter.owner {
      earlier = notices.latest_to(letter.owner, case.mailings[..round - 1])
      <Sheet number={number} mailing={mailing} letter={letter} is_fresh={earlier is not none}/>
    }
  } else {
    <Missing what="mailing"/>
  }
}

// For printing labels. The mark at the start tells Excel that it's UTF-8.
fn address_list(mailing: Mailing) -> Text {
  var writer = csv.Writer.for_people(',')
  writer.write_row(["Name", "Address"])
  for letter in mailing.letters { writer.write_row([letter.name, letter.address]) }

  "\u{feff}{writer.take_text()}"
}

view Sheet(number: Str, mailing: Mailing, letter: Letter, is_fresh: Bool) {
  notice = mailing.notice
  body = if notice.level == :full { "The full committee" } else { "The committee" }

  <article class="letter">
    <div class="letterhead">
      <p>{desk.register.district.name}</p>
      <h2>"Notice of public hearing"</h2>
    </div>
    <p>{locale.date(mailing.sent, :long)}</p>
    <address><strong>{letter.name}</strong><br/>{letter.address}</address>
    <p>
      "{body} will hear application {number}, for {mailing.site}, on "
      <strong>"{locale.date(notice.hearing, :full)}, at {notice.venue}"</strong>
      ". It proposes this work:"
    </p>
    <ul>
      for index, work in notice.work key index { <li>{wording.work_in_full(work)}</li> }
    </ul>
    <p class="grounds">
      "You have this letter as the owner of {locale.list(letter.holdings)}. "
      "We write to everyone who owns the property or land within {mailing.feet} feet of it."
    </p>
    <p>"You may speak at the hearing, or write to the clerk before it."</p>
    if is_fresh {
      <p><strong>"This replaces our earlier notice of this application."</strong></p>
    }
    <p class="signature">"Clerk to the committee"</p>
  </article>
}
