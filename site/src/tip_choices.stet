// Choosing some of a poster's tips. Each choice is kept as the tip was then, and doesn't follow an
// edit, which the person may not notice. The server refuses them once, and they can try again.
import page
import text_search
import widgets/combobox { Option }
import ../../src/poster_page { ShownTip }
import ../../src/tips { Revision }
import ./typed_text { Typed, isolated }
import ./wording { excerpt }

// `tips` is always all of the poster's, in order of number. A chosen tip that's no longer among the
// `offered` stays until it's taken off, since dropping it would change who is paid.
pub view TipPicker(
  label: Str,
  hint: Str,
  tips: [ShownTip],
  offered: [Int],
  limit: Int,
  edit chosen: List<Revision>,
) {
  var id = page.uuid()
  var search = ""
  live is_full = @chosen.size >= limit
  live matches = if @is_full { [] } else { matching(tips, offered, @search) }

  fn choose(options: [Option]) {
    @chosen = options.map(option => {
      tip = tip_for(tips, option)
      @chosen.first_where(seen => seen.number == tip.number) else revision_of(tip)
    })
  }

  if offered.is_empty() and @chosen.is_empty() { return }

  // The widget only takes Escape while it lists some tips. Otherwise that would close a dialog
  // around it, and lose the choices.
  <div class="tip-picker" on.keydown.escape={if @matches.is_empty() { event.prevent_default() }}>
    <label for="picker-{@id}">{label}</label>
    <combobox.MultiSelect
      id="picker-{@id}"
      aria-describedby="hint-{@id}"
      placeholder={if not @is_full { "Choose a tip" }}
      chosen={@chosen.map(seen => option_for(tips[seen.number - 1]))}
      options={@matches}
      no_options={
        if @is_full { "You can choose up to {limit} tips." } else { "No other tip fits." }
      }
      on.search={@search = value}
      on.change={choose(value)}
    >
      view row(option) {
        tip = tip_for(tips, option)
        <span class="tip-option">
          <strong>{option.label}</strong>
          if tip.lead is some(lead) { ": " <Typed text={excerpt(lead.text)}/> }
        </span>
      }
    </combobox.MultiSelect>
    <small id="hint-{@id}" class="muted">{hint}</small>
  </div>
}

fn option_for(tip: ShownTip) -> Option {
  Option { value: "{tip.number}", label: "Tip {tip.number}, by {isolated(tip.author)}" }
}

fn tip_for(tips: [ShownTip], option: Option) -> ShownTip {
  tips[(option.value.to_int() else panic("an option's value is a tip's number")) - 1]
}

// If a tip's number was typed, that tip comes first.
fn matching(tips: [ShownTip], offered: [Int], search: Str) -> List<Option> {
  offered
    .map(number => tips[number - 1])
    .filter(tip => text_search.contains("{option_for(tip).label} {tip.lead?.text else ""}", search))
    .sorted_by(tip => search.trim().to_int() != tip.number)
    .map(option_for)
}

// A search doesn't see the isolate that a label has round a name.
expect text_search.contains("by {isolated("Zoë")} A lead", "by zoe a")

pub fn revision_of(tip: ShownTip) -> Revision {
  Revision { number: tip.number, lead: tip.lead, edited_at: tip.edited_at }
}

// The same choices, once the person has been told of the edits.
pub fn brought_up_to_date(chosen: [Revision], tips: [ShownTip]) -> List<Revision> {
  chosen.map(seen => revision_of(tips[seen.number - 1]))
}
