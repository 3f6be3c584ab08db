// The first screen, with everyone's posters. Its search is kept in the address.
import icons { Icon }
import extra/data_table/pagination { Pagination }
import widgets/relative_time { RelativeTime }
import widgets/tabs
import ../../share/details { Category }
import ../../src/account
import ../../src/board { Card, Order, Search, Section }
import ./layout { Shell }
import ./photo_views { PosterPhoto }
import ./poster_sheet { Stamp }
import ./typed_text { Typed }
import ./wording { short_dollars }

view BoardScreen(
  edit section: Section = :open,
  edit words: Text = "",
  edit category: Category? = none,
  edit order: Order = :newest,
  edit page: Int = 1,
) at "/" in Shell {
  live results = await Server.board.list(Search {
    section: @section,
    words: @words,
    category: @category,
    order: @order,
    page: @page,
  })

  live is_staff = await Server.account.is_staff()
  live is_narrowed = not @words.is_blank() or @category is not none

  <title>"The board"</title>
  <main class="flow">
    <header>
      <hgroup>
        <h1>"Have you seen these?"</h1>
        <p>"Even a vague lead earns a full share, if it's on the trail that works."</p>
      </hgroup>
      <a class="button primary" href="/new"><Icon name={icons.plus}/>"Put up a poster"</a>
    </header>
    <div id="board-tools">
      <tabs.Tabs
        id="board"
        aria-label="Posters"
        items={Section.all.filter(it => @is_staff or it is not :hidden)}
        selected={@section}
        on.select={
          @section = value
          @page = 1
        }
      >
        view label(choice) { {section_label(choice)} }
      </tabs.Tabs>
      <Filters
        words={edit @words}
        category={edit @category}
        order={edit @order}
        on.narrow={@page = 1}
      />
    </div>
    <tabs.Panel id="board">
      if @results.cards.is_empty() {
        <p class="empty">{empty_message(@section, @is_narrowed)}</p>
      }
      <ul class="wall">
        for card in @results.cards { <PosterCard card={card}/> }
      </ul>
    </tabs.Panel>
    if @results.page_count > 1 {
      <Pagination
        page={@results.page}
        page_count={@results.page_count}
        on.change={
          @page = value
          Window.scroll_to("board-tools")
        }
      />
    }
  </main>
}

table section_label(section: Section) -> Str {
  :open    => "Wanted"
  :found   => "Found"
  :mine    => "My posters"
  :helping => "My tips"
  :hidden  => "Hidden"
}

table empty_message(section: Section, is_narrowed: Bool) -> Str {
  _        | true => "No poster here matches that."
  :open    | _    => "Nothing is wanted right now. Is there something you can't find?"
  :found   | _    => "Nothing has been found yet."
  :mine    | _    => "You haven't put up a poster yet."
  :helping | _    => "Posters that you add a tip to will be kept here."
  :hidden  | _    => "No poster is hidden."
}

view Filters(edit words: Text, edit category: Category?, edit order: Order, on.narrow) {
  <div class="filters">
    <input
      type="search"
      aria-label="Search"
      placeholder="Search posters"
      value={edit @words}
      on.input={on.narrow()}
    />
    <select aria-label="Category" value={edit @category} on.change={on.narrow()}>
      <option value="">"Any category"</option>
      for choice in Category.all {
        <option value={choice.name}>{choice.label}</option>
      }
    </select>
    <select aria-label="Order" value={edit @order} on.change={on.narrow()}>
      <option value="newest">"Newest first"</option>
      <option value="biggest_reward">"Biggest reward"</option>
      <option value="fewest_tips">"Fewest tips"</option>
    </select>
  </div>
}

view PosterCard(card: Card) {
  details = card.details

  <li class="poster">
    <p class="masthead" aria-hidden="true">"Wanted"</p>
    <Stamp stage={card.stage}/>
    if card.photo_version is some(version) {
      <PosterPhoto poster_id={card.id} version={version} class="photo" alt="" loading="lazy"/>
    } else {
      <div class="photo no-photo"><CategoryIcon category={details.category}/></div>
    }
    <h2 class="title"><a href="/posters/{card.id}">{details.title}</a></h2>
    <p class="small-print">
      {details.category.label}
      if not details.area.is_blank() { " · " <Typed text={details.area}/> }
    </p>
    <p class="reward"><strong>{short_dollars(details.reward)}</strong>" reward"</p>
    <footer class="small-print">
      <span><Typed text={card.seeker}/>", " <RelativeTime at={card.posted_at} is_past/></span>
      <strong>
        if card.tip_count == 0 { "No tips" } else { {card.tip_count.with_noun("tip", "tips")} }
      </strong>
    </footer>
  </li>
}

view CategoryIcon(category: Category) {
  icon = match category {
    :home => icons.lamp
    :parts => icons.cog
    :books => icons.book_open
    :clothes => icons.shirt
    :toys => icons.puzzle
    :food => icons.wine
    :other => icons.package_search
  }

  <Icon name={icon}/>
}
