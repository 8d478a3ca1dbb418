// One case: where it stands, and why.
import locale
import ../app { Layout, Missing }
import ../desk
import ../rules/cases { Case, CaseId }
import ../rules/neighbors
import ../rules/review
import ./badges { LevelBadge }
import ./booking { HearingChoices }
import ./continuing { ContinueButton }
import ./deciding { DecisionButton }
import ./findings { Findings, NoticeArea }
import ./history { History }
import ./resending
import ./wording
import ../rules/register { Offer, Plan }

view CaseScreen(id: Int) at "/cases/{id}" in Layout {
  if desk.register.cases.get(CaseId(id)) is some(case) {
    <CaseFile id={CaseId(id)} case={case}/>
  } else {
    <Missing what="case"/>
  }
}

view CaseFile(id: CaseId, case: Case) {
  live plan = desk.register.plan(case, desk.today)
  live in_range = neighbors.list(desk.register, case, @plan)

  site = desk.register.site_of(case)

  <title>"{case.number(id)}, {site.address}"</title>
  <header>
    <hgroup>
      <h1>{site.address}</h1>
      <p>"{case.number(id)} · Filed {locale.date(case.filed())} by {case.applicant}"</p>
    </hgroup>
    <div class="row">
      if case.is_open() {
        <DecisionButton id={id} case={case} label="Withdraw" outcomes={[:withdrawn]} class="ghost"/>
        <a class="button" href="/cases/{Int(id)}/amend">"Amend"</a>
      } else {
        <button on.click={await deciding.reopen(id)}>"Reopen"</button>
      }
    </div>
  </header>
  <NextStep id={id} case={case} plan={@plan}/>
  if case.is_open() {
    <Findings case={case} plan={@plan} in_range={@in_range}/>
  }
  <div class="spread">
    <div class="sections">
      <ProposedWork case={case}/>
      if @plan.request is some(request) {
        <HearingChoices id={id} case={case} plan={@plan} request={request}/>
      }
      <History id={id} case={case}/>
    </div>
    <div class="stack">
      <NoticeArea
        case={case}
        plan={@plan}
        in_range={@in_range}
        can_send_again={@plan.waits_on_letters()}
        on.send_again={resending.send_again(id, value)}
      />
    </div>
  </div>
}

view NextStep(id: CaseId, case: Case, plan: Plan) {
  <div class="next-step stage-{plan.stage.name}">
    <div>
      <h2>{wording.status(case, plan.stage)}</h2>
      <p>{wording.next_step_in_full(case, plan, desk.today)}</p>
    </div>
    if plan.needs_booking() and plan.hearing is some(hearing) {
      <button class="primary" on.click={booking.book(Offer { id, case, hearing, owed: plan.owed })}>
        if plan.owed.is_empty() {
          "Book the hearing"
        } else {
          "Mail {wording.letter_count(plan.owed.size)}"
        }
      </button>
    } else if plan.can_be_decided() {
      <div class="row">
        if plan.stage == :to_decide { <ContinueButton id={id} case={case}/> }
        <DecisionButton
          id={id}
          case={case}
          label="Record decision"
          outcomes={[:approved, :denied]}
          class="primary"
        />
      </div>
    } else if plan.stage == :waiting {
      if plan.request?.mailing_to_print() is some(at) {
        round = case.spent_mailings() + at + 1
        <a class="button" href="/cases/{Int(id)}/letters/{round}">"Print the letters"</a>
      }
    } else if case.is_open() {
      <a class="button primary" href="/hearings">"Go to the calendar"</a>
    }
  </div>
}

view ProposedWork(case: Case) {
  listing = desk.register.site_of(case).listing

  <section class="stack">
    <h2>"Proposed work"</h2>
    <ul class="list work">
      for index, work in case.current.work key index {
        <li>
          <div><strong>{work.name}</strong><small>{work.details}</small></div>
          // The table may have changed since a closed case was decided.
          if case.is_open() {
            <LevelBadge level={review.level_of(work, listing, desk.register.kinds)}/>
          }
        </li>
      }
    </ul>
  </section>
}
