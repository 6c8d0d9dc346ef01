// One paper, and where it has got to.
import calls
import icons { Icon }
import router
import widgets/dialog
import ../../src/authors
import ../../src/papers { ShownPaper }
import ./acceptances_card { AcceptancesCard }
import ./history_card { HistoryCard }
import ./layout { BackLink, Shell }
import ./plan_card { PlanCard }
import ./results { OwnSheetLink }
import ./review_stage { ReviewStage, round_status }
import ./setup_stage { SetupStage }
import ./sheets_stage { SheetsStage }
import ./steps { Steps }

view PaperScreen(id: Text) at "/papers/{id}" in Shell {
  live paper = await Server.papers.get(id)

  <title>{@paper.plan.title}</title>
  <main class="flow">
    <BackLink href="/" label="Your papers"/>
    <hgroup>
      <h1>{@paper.plan.title}</h1>
      <p>"Led by {@paper.lead.label}"</p>
    </hgroup>
    <Steps stage={@paper.stage}/>
    <div class="with-aside">
      <div>
        if @paper.round is some(round) {
          if round.proposal is some(proposal) {
            <ReviewStage key={round.number} paper={@paper} round={round} proposal={proposal}/>
          } else {
            <SheetsStage key={round.number} paper={@paper} round={round}/>
          }
        } else {
          <SetupStage paper={@paper}/>
        }
      </div>
      <aside>
        if @paper.round is some(round) and round.proposal is some(proposal) {
          <AcceptancesCard round={round} proposal={proposal} round_status={round_status(@paper)}/>
        }
        <PlanCard plan={@paper.plan}>
          if @paper.allowed.has(:prepare) {
            <a class="button small" href="/papers/{id}/plan">
              <Icon name={icons.pencil}/>"Edit the plan"
            </a>
          }
        </PlanCard>
        if not @paper.history.is_empty() { <HistoryCard id={id} history={@paper.history}/> }
        if @paper.round is some(round) and round.proposal is not none {
          <OwnSheetLink id={id} round={round}/>
        }
        if @paper.allowed.has(:delete) { <DeleteButton paper={@paper}/> }
        if @paper.allowed.has(:leave) { <LeaveButton id={id} open_round={@paper.round?.number}/> }
      </aside>
    </div>
  </main>
}

view DeleteButton(paper: ShownPaper) {
  live decision = calls.deciding_on(paper.lineup)

  <button
    class="ghost"
    on.click={
      detail = "It will be gone for every author, and can't be brought back."
      if await dialog.confirm(
        "Delete this paper?",
        detail,
        accept: "Delete",
        is_destructive: true,
      ) {
        await Server.papers.delete(@decision.seen)
        router.replace("/")
      }
    }
  >
    <Icon name={icons.trash_2}/>"Delete paper"
  </button>
}

view LeaveButton(id: Str, open_round: Int?) {
  live ending = match open_round {
    some(number) => "This ends round {number} for everyone, and the lead can then open another."
    none => "If a round opens before you confirm, this ends it."
  }

  <button
    class="ghost"
    on.click={
      detail = "You'll no longer be an author, and the order will be settled without you. {@ending}"
      if await dialog.confirm("Leave this paper?", detail, accept: "Leave", is_destructive: true) {
        await Server.authors.leave(id)
        router.replace("/")
      }
    }
  >
    <Icon name={icons.log_out}/>"Leave paper"
  </button>
}
