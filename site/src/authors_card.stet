// A paper's authors and invitations, before a round.
import avatar { Avatar }
import icons { Icon }
import widgets/dialog
import widgets/menus { Menu, MenuItem }
import ../../src/authors { Author }
import ../../src/invitations
import ../../src/papers { ShownPaper }
import ./invite_form { InviteForm }

pub view AuthorsCard(paper: ShownPaper) {
  <section class="card stack">
    <h2>"Authors"</h2>
    <ul class="people">
      for author in paper.authors {
        <AuthorRow author={author}>
          if author.id == paper.lead.id { <span class="badge">"Lead"</span> }
          if author.id == paper.lineup.senior { <span class="badge">"Senior author"</span> }
          if paper.allowed.has(:prepare) {
            <AuthorMenu paper={paper} author={author}/>
          }
        </AuthorRow>
      }
      for address in paper.invited { <InvitedRow paper={paper} address={address}/> }
    </ul>
    if paper.allowed.has(:prepare) { <InviteForm paper={paper}/> }
  </section>
}

// The address tells apart two authors who have the same name.
pub view AuthorRow(author: Author, note: Text? = none, children: view()) {
  <li class="author">
    <Avatar name={author.name}/>
    <div>
      <span class="name">
        {author.name} if author.is_you { <span class="muted">" (you)"</span> }
      </span>
      <small>{author.email}</small>
      if note is some(text) { <small>{text}</small> }
    </div>
    children()
  </li>
}

view AuthorMenu(paper: ShownPaper, author: Author) {
  action hand_over() {
    skip if running

    detail = "They'll set the weights and open the rounds. You'll still be an author."
    if await dialog.confirm("Make {author.label} the lead?", detail, accept: "Hand over") {
      await Server.authors.hand_over(paper.id, author.id)
    }
  }

  action remove() {
    skip if running

    question = "Take {author.label} off this paper?"
    if await dialog.confirm(question, accept: "Remove", is_destructive: true) {
      await Server.authors.remove(paper.id, author.id)
    }
  }

  <Menu class="icon ghost" aria-label="Options for {author.label}">
    view label() { <Icon name={icons.ellipsis}/> }
    if author.id == paper.lineup.senior {
      <MenuItem on.click={await Server.authors.set_senior(paper.id, none)}>
        "List by credit"
      </MenuItem>
    } else {
      <MenuItem on.click={await Server.authors.set_senior(paper.id, author.id)}>
        "List last, as senior author"
      </MenuItem>
    }
    if not author.is_you { <MenuItem on.click={hand_over()}>"Make lead"</MenuItem> }
    if not author.is_you and paper.allowed.has(:remove_author) {
      <MenuItem on.click={remove()}>"Remove from paper"</MenuItem>
    }
  </Menu>
}

view InvitedRow(paper: ShownPaper, address: Str) {
  <li class="invited">
    <span class="envelope"><Icon name={icons.mail}/></span>
    <div><span class="name">{address}</span><small>"Invited, and hasn't answered yet"</small></div>
    if paper.allowed.has(:prepare) {
      <button
        class="small ghost"
        aria-label="Withdraw the invitation to {address}"
        on.click={await Server.invitations.withdraw(paper.id, address)}
      >
        "Withdraw"
      </button>
    }
  </li>
}
