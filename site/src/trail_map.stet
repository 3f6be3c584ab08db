// A map of all of a poster's tips, as pins on strings. Picking a pin shows what its trail would
// pay.
import icons { Icon }
import ../../src/poster_page { PosterPage, ShownTip }
import ./threads { Threaded }
import ./trail_views { ShareList }
import ./wording { excerpt }

// These are in pixels. The poster's own pin is one column to the left of the fresh tips.
const column_width = 96
const row_height = 62
const margin = 30

fn x_of(depth: Int) -> Int { margin + (depth + 1) * column_width }
fn y_of(row: Int) -> Int { margin + row * row_height }

fn is_undecided(poster: PosterPage) -> Bool { poster.stage is :open | :away }

pub view TrailMap(poster: PosterPage) {
  var picked: Int? = none
  live places = threads.threaded(threads.parents_of(poster.tips))
  live last = poster.find?.tip else threads.tip_to_preview(poster.tips, @places, @picked)

  <section id="trail-map" class="stack">
    <hgroup>
      <h2>
        if is_undecided(poster) { "The trails so far" } else { "All the trails" }
      </h2>
      if is_undecided(poster) { <p>"Pick a pin to see who would share the reward."</p> }
    </hgroup>
    <Corkboard poster={poster} places={@places} last={@last} on.pick={@picked = value}/>
    if is_undecided(poster) and @last is some(last) {
      <div class="row">
        <h3>"If tip {last} is the one that works"</h3>
        <button class="link end" on.click={Window.focus("tip-{last}")}>"Read tip {last}"</button>
      </div>
      <ShareList shares={threads.shares_if_marked(poster, last)}/>
    }
  </section>
}

// The trail to tip `last` is drawn in red.
view Corkboard(poster: PosterPage, places: [Threaded], last: Int?, on.pick: Int) {
  lit = if last is some(number) {
    threads.trail(poster.tips, number).map(tip => tip.number)
  } else {
    []
  }

  width = x_of(places.map(place => place.depth).max() else 0) + column_width / 2
  height = y_of(places.map(place => place.row).max() else 0) + row_height * 3 / 4

  <div class="corkboard">
    <svg width={width} height={height} aria-hidden="true">
      // Strings overlap where they fork, so the red ones are drawn last.
      for place in places if not lit.has(place.number) { <StringTo place={place}/> }
      for place in places if lit.has(place.number) { <StringTo place={place} class="on-trail"/> }
    </svg>
    <span class="origin" style.left="{margin}px" style.top="{margin}px">
      <Icon name={icons.search}/>
    </span>
    for place in places {
      tip = poster.tips[place.number - 1]
      <MapPin
        tip={tip}
        place={place}
        is_lit={lit.has(tip.number)}
        aria-pressed={last == tip.number}
        disabled={not is_undecided(poster) or not threads.is_in_play(tip)}
        on.click={on.pick(place.number)}
      />
    }
  </div>
}

// A string leaves the earlier pin, turns down to its own tip's row, and goes on to that pin.
view StringTo(place: Threaded, ...path) {
  (from_x, from_y) = (x_of(place.depth - 1), y_of(place.parent_row))

  <path d="M {from_x} {from_y} h {column_width / 2} V {y_of(place.row)} H {x_of(place.depth)}" .../>
}

view MapPin(tip: ShownTip, place: Threaded, is_lit: Bool, ...button) {
  <button
    class="plain"
    style.left="{x_of(place.depth)}px"
    style.top="{y_of(place.row)}px"
    aria-label="Trail to tip {tip.number}, by {tip.author}"
    data-tip={tip.lead.map(lead => excerpt(lead.text))}
    ...
  >
    <span class="pin" class.on-trail={is_lit}>{tip.number}</span>
    <span class="name">{tip.author}</span>
  </button>
}
