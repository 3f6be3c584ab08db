// A poster's tips, each under the one that it builds on.
import icons { Icon }
import ../../src/poster_page { PosterPage }
import ./threads
import ./tip_card { TipCard }
import ./tip_forms { NewTipForm }

// Deeper tips would have no room for their words. Each still says what it builds on.
const max_indent = 4

pub view TipList(poster: PosterPage) {
  live listed = threads.in_list_order(threads.parents_of(poster.tips))
  var is_adding = false

  <section class="stack">
    <div class="row">
      <h2>{poster.tips.size.with_noun("tip", "tips")}</h2>
      if poster.may_add_tip and not @is_adding {
        <button class="primary end" on.click={@is_adding = true}>
          <Icon name={icons.plus}/>"Add a fresh tip"
        </button>
      }
    </div>
    if poster.is_tip_hider and poster.stage is :open {
      <p class="muted">"You can't add a tip here, because you've hidden one."</p>
    }
    if @is_adding {
      <div class="card"><NewTipForm poster={poster} on.close={@is_adding = false}/></div>
    } else if poster.tips.is_empty() and poster.stage is :open {
      <p class="empty">
        if poster.is_mine {
          "Your poster is up. Tips will appear here as they come in."
        } else {
          "Be the first. A hunch earns a full share if it leads to the find."
        }
      </p>
    }
    <ol class="thread">
      for place in @listed {
        <li style.--depth={min(place.depth, max_indent)}>
          <TipCard poster={poster} tip={poster.tips[place.number - 1]}/>
        </li>
      }
    </ol>
  </section>
}
