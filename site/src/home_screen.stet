// The first screen lists the papers that the user is an author of, or is invited to.
import icons { Icon }
import router
import widgets/dialog
import ../../src/invitations { Invitation }
import ../../src/overview { ListedPaper }
import ./billing
import ./byline { Names }
import ./layout { Shell }

view HomeScreen() at "/" in Shell {
  live listed = await Server.overview.papers()
  live invited = await Server.invitations.mine()

  <title>"Your papers"</title>
  <main class="flow">
    <header>
      <h1>"Your papers"</h1>
      <a class="button primary" href="/new"><Icon name={icons.plus}/>"Start a paper"</a>
    </header>
    if @listed.is_empty() and @invited.is_empty() {
      <div class="empty">
        <Icon name={icons.scroll_text}/>
        <h2>"No papers yet"</h2>
        <p>"Start one if you're its lead. If a coauthor invites you, it will show up here."</p>
      </div>
    }
    <ul class="papers">
      for invitation in @invited { <InvitationCard invitation={invitation}/> }
      for paper in @listed { <PaperCard paper={paper}/> }
    </ul>
  </main>
}

view InvitationCard(invitation: Invitation) {
  <li class="card invitation">
    <div>
      <h2>{invitation.title}</h2>
      <p>"{invitation.lead} has invited you to be an author"</p>
    </div>
    <div class="row">
      <button
        class="ghost"
        aria-label="Decline {invitation.title}"
        on.click={
          detail = "The order will be settled without you, unless you're invited again."
          if await dialog.confirm("Decline this invitation?", detail, accept: "Decline") {
            await Server.invitations.answer(invitation.id, false)
          }
        }
      >
        "Decline"
      </button>
      <button
        class="primary"
        aria-label="Join {invitation.title}"
        on.click={
          await Server.invitations.answer(invitation.id, true)
          router.push("/papers/{invitation.id}")
        }
      >
        "Join the paper"
      </button>
    </div>
  </li>
}

view PaperCard(paper: ListedPaper) {
  <li class="card">
    <div>
      <h2><a href="/papers/{paper.id}">{paper.title}</a></h2>
      <p class="muted"><Names marked={billing.marked_names(paper.authors, [])}/></p>
    </div>
    <div class="row">
      if paper.is_your_turn { <span class="badge primary">"Your turn"</span> }
      <span class="status" class.success={paper.stage is :final}>
        match paper.stage {
          :setup => "Setting up"
          :sheets => "{paper.done} of {paper.authors.size} sheets in"
          :review => "{paper.done} of {paper.authors.size} accepted"
          :final => "Final"
        }
      </span>
    </div>
  </li>
}
