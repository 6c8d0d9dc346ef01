// The first screen lists the papers that the user is an author of.
import icons { Icon }
import locale
import ../../src/papers { ListedPaper }
import ./layout { Shell }

view HomeScreen() at "/" in Shell {
  live listed = await Server.papers.list()

  <title>"Your papers"</title>
  <main class="flow">
    <header>
      <h1>"Your papers"</h1>
      <a class="button primary" href="/new"><Icon name={icons.plus}/>"Start a paper"</a>
    </header>
    if @listed.is_empty() {
      <div class="empty">
        <Icon name={icons.scroll_text}/>
        <h2>"No papers yet"</h2>
        <p>"Start one if you're its lead. If a coauthor invites you, it will show up here."</p>
      </div>
    }
    <ul class="papers">
      for paper in @listed { <PaperCard paper={paper}/> }
    </ul>
  </main>
}

view PaperCard(paper: ListedPaper) {
  <li class="card">
    <div>
      <h2><a href="/papers/{paper.id}">{paper.title}</a></h2>
      <p class="muted">{locale.list(paper.authors)}</p>
    </div>
  </li>
}
