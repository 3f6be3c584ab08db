// Choosing some of a poster's tips.
import page
import text_search
import widgets/combobox { Option }
import ../../src/poster_page { ShownTip }
import ./seen_tips { held_tips }
import ./typed_text { Typed, isolated }
import ./wording { excerpt }

// `tips` is always all of the poster's, in order of number. A chosen tip that's no longer among the
// `offered` stays until it's taken off, since dropping it would change who is paid.
pub view TipPicker(
  label: Str,
  hint: Str,
  tips: [ShownTip],
  offered: [Int],
  limit: Int,
  chosen: held_tips,
) {
  var id = page.uuid()
  var search = ""
  live is_full = chosen.numbers.size >= limit
  live matches = if @is_full { [] } else { matching(tips, offered, @search) }

  if offered.is_empty() and chosen.numbers.is_empty() { return }

  // The widget only takes Escape while it lists some tips. Otherwise that would close a dialog
  // around it, and lose the choices.
  <div class="tip-picker" on.keydown.escape={if @matches.is_empty() { event.prevent_default() }}>
    <label for="picker-{@id}">{label}</label>
    <combobox.MultiSelect
      id="picker-{@id}"
      aria-describedby="hint-{@id}"
      placeholder={if not @is_full { "Choose a tip" }}
      chosen={chosen.numbers.map(number => option_for(tips[number - 1]))}
      options={@matches}
      no_options={
        if @is_full { "You can choose up to {limit} tips." } else { "No other tip fits." }
      }
      on.search={@search = value}
      on.change={chosen.hold(value.map(option => tip_for(tips, option)))}
    >
      view row(option) {
        tip = tip_for(tips, option)
        <span class="tip-option">
          <strong>{option.label}</strong>
          if tip.lead is some(lead) { ": " <Typed text={excerpt(lead.text)}/> }
        </span>
      }
    </combobox.MultiSelect>
    <small id="hint-{@id}" class="muted">{hint}</small>
  </div>
}

fn option_for(tip: ShownTip) -> Option {
  Option { value: "{tip.number}", label: "Tip {tip.number}, by {isolated(tip.author)}" }
}

fn tip_for(tips: [ShownTip], option: Option) -> ShownTip {
  tips[(option.value.to_int() else panic("an option's value is a tip's number")) - 1]
}

// If a tip's number was typed, that tip comes first.
fn matching(tips: [ShownTip], offered: [Int], search: Str) -> List<Option> {
  offered
    .map(number => tips[number - 1])
    .filter(tip => text_search.contains("{option_for(tip).label} {tip.lead?.text else ""}", search))
    .sorted_by(tip => search.trim().to_int() != tip.number)
    .map(option_for)
}

// A search doesn't see the isolate that a label has round a name.
expect text_search.contains("by {isolated("Zoë")} A lead", "by zoe a")
