// One poster, with its tips beside it.
import ../../src/poster_page
import ./find_views { WinningTrail }
import ./layout { Shell }
import ./poster_sheet { PosterButtons, PosterSheet }
import ./tip_list { TipList }
import ./trail_map { TrailMap }

view PosterScreen(id: Text) at "/posters/{id}" in Shell {
  live poster = await Server.poster_page.get(id)

  <title>"Wanted: {@poster.details.title}"</title>
  <main class="flow">
    <div class="poster-layout">
      <div class="stack">
        <PosterSheet poster={@poster}/>
        <PosterButtons poster={@poster}/>
      </div>
      <div class="stack tips">
        if @poster.find is some(find) { <WinningTrail poster={@poster} find={find}/> }
        if not @poster.tips.is_empty() { <TrailMap poster={@poster}/> }
        <TipList key={id} poster={@poster}/>
      </div>
    </div>
  </main>
}
