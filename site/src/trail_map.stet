// A map of all of a poster's tips, as pins on strings. Picking a pin shows what its trail would
// pay.
import icons { Icon }
import ../../src/poster_page { PosterPage, ShownTip }
import ./map_layout { MapLayout, Point, Strand, lay_out }
import ./threads
import ./trail_views { ShareList }
import ./wording { excerpt }

fn is_undecided(poster: PosterPage) -> Bool { poster.stage is :open | :away }

pub view TrailMap(poster: PosterPage) {
  var picked: Int? = none
  live lengths = threads.longest_ways_back(threads.parents_of(poster.tips))
  live last = poster.find?.tip else threads.tip_to_preview(poster.tips, @lengths, @picked)

  <section id="trail-map" class="stack">
    <hgroup>
      <h2>
        if is_undecided(poster) { "The trails so far" } else { "All the trails" }
      </h2>
      if is_undecided(poster) { <p>"Pick a pin to see who would share the reward."</p> }
      if poster.find is some(find) and not find.credits.is_empty() {
        <p>"A dashed string joins the winner to a tip that the seeker credited."</p>
      }
    </hgroup>
    <Corkboard poster={poster} last={@last} on.pick={@picked = value}/>
    if is_undecided(poster) and @last is some(last) {
      <div class="row">
        <h3>"If tip {last} is the one that works"</h3>
        <button class="link end" on.click={Window.focus("tip-{last}")}>"Read tip {last}"</button>
      </div>
      <ShareList shares={threads.shares_if_marked(poster, last, [])}/>
    }
  </section>
}

// How far from the map's left and top edges a pin is shown, in pixels. That fits the smallest
// phone, and leaves room for the tips that led to it.
const in_view = 200

// The trail to tip `last` is drawn in red.
view Corkboard(poster: PosterPage, last: Int?, on.pick: Int) {
  live credit_pairs = poster.find.map(find => find.credits.map(from => (from, find.tip))) else []
  live parents = threads.parents_of(poster.tips)
  live listed = threads.in_list_order(@parents)
  live layout = lay_out(@listed, @parents, @credit_pairs)

  // This doesn't follow `last`, or a new tip would move the map while someone is reading it.
  task show_last_pin {
    restart on poster.find?.tip

    pin = @layout.pins[last else return]
    Window.scroll("corkboard", pin.x - in_view, pin.y - in_view)
  }

  credits = poster.find?.credits else []
  trail = if last is some(number) { threads.trail(poster.tips, number, credits) } else { [] }
  lit = Set.of(trail.map(tip => tip.number))
  MapLayout { pins, strands, width, height } = @layout

  <div id="corkboard" class="corkboard">
    <svg width={width} height={height} aria-hidden="true">
      // Strings overlap where they fork, so the red ones are drawn last.
      for strand in strands if not lit.has(strand.to) key (strand.from, strand.to) {
        <MapString strand={strand}/>
      }
      for strand in strands if lit.has(strand.to) key (strand.from, strand.to) {
        <MapString strand={strand} class={if strand.is_credit { "credit" } else { "on-trail" }}/>
      }
      <Bridges strands={strands} lit={lit}/>
    </svg>
    <span class="origin" style.left="{pins[0].x}px" style.top="{pins[0].y}px">
      <Icon name={icons.search}/>
    </span>
    // Tab goes through the pins in the order of the list.
    for place in @listed {
      tip = poster.tips[place.number - 1]
      <MapPin
        tip={tip}
        at={pins[tip.number]}
        is_lit={lit.has(tip.number)}
        aria-pressed={last == tip.number}
        disabled={not is_undecided(poster) or not threads.is_in_play(tip)}
        on.click={on.pick(place.number)}
      />
    }
  </div>
}

view MapString(strand: Strand, ...path) {
  <path d={line_through(strand.points)} data-tips="{strand.from}-{strand.to}" .../>
}

// Clears the cork beside each part of a string that may cross another, and draws that part again.
// This doesn't look for the crossings, since a large map can have millions.
view Bridges(strands: [Strand], lit: Set<Int>) {
  <g>
    <path class="gap" d={bridges_of(strands, _ => true)}/>
    <path d={bridges_of(strands, it => not lit.has(it.to))}/>
    <path class="on-trail" d={bridges_of(strands, it => lit.has(it.to) and not it.is_credit)}/>
    <path class="credit" d={bridges_of(strands, it => it.is_credit)}/>
  </g>
}

fn bridges_of(strands: [Strand], is_wanted: fn(Strand) -> Bool) -> Text {
  strands.filter(is_wanted).flat_map(strand => strand.bridges).map(it => line_through(it)).join(" ")
}

fn line_through(points: [Point]) -> Text {
  "M " + points.map(point => Text("{point.x} {point.y}")).join(" L ")
}

view MapPin(tip: ShownTip, at: Point, is_lit: Bool, ...button) {
  <button
    class="plain"
    style.left="{at.x}px"
    style.top="{at.y}px"
    aria-label="Trail to tip {tip.number}, by {tip.author}"
    data-tip={tip.lead.map(lead => excerpt(lead.text))}
    ...
  >
    <span class="pin" class.on-trail={is_lit}>{tip.number}</span>
    <span class="name">{tip.author}</span>
  </button>
}
