// The first screen, with everyone's posters.
import icons { Icon }
import widgets/relative_time { RelativeTime }
import ../../src/board { Card }
import ./layout { Shell }
import ./poster_sheet { Stamp }
import ./wording { short_dollars }

view BoardScreen() at "/" in Shell {
  live cards = await Server.board.list()

  <title>"The board"</title>
  <main class="flow">
    <header>
      <hgroup>
        <h1>"Have you seen these?"</h1>
        <p>"Even a vague lead earns a share, if someone can build on it."</p>
      </hgroup>
      <a class="button primary" href="/new"><Icon name={icons.plus}/>"Put up a poster"</a>
    </header>
    if @cards.is_empty() { <p class="empty">"Nothing is wanted right now."</p> }
    <ul class="wall">
      for card in @cards { <PosterCard card={card}/> }
    </ul>
  </main>
}

view PosterCard(card: Card) {
  <li class="poster">
    <p class="masthead" aria-hidden="true">"Wanted"</p>
    <Stamp stage={card.stage}/>
    <h2 class="title"><a href="/posters/{card.id}">{card.details.title}</a></h2>
    <p class="reward"><strong>{short_dollars(card.details.reward)}</strong>" reward"</p>
    <p class="small-print">"{card.seeker} · " <RelativeTime at={card.posted_at} is_past/></p>
  </li>
}
