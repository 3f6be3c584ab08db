// What a member owes and is owed.
import calls
import extra/data_table
import widgets/dialog
import ../../share/money { Usd }
import ../../src/ledger { Entry }
import ../../src/pay_to
import ../../src/state { Payment }
import ./layout { Shell }
import ./pay_to_form { PayToForm }
import ./trail_views { PaymentBadge }
import ./typed_text { isolated }
import ./wording { dollars }

view LedgerScreen() at "/rewards" in Shell {
  live mine = await Server.ledger.mine()
  live my_pay_to = await Server.pay_to.mine()

  <title>"Your rewards"</title>
  <main class="flow rewards">
    <hgroup>
      <h1>"Your rewards"</h1>
      <p>"Pay each other however you like, and tick it off here."</p>
    </hgroup>
    if @my_pay_to.is_blank() and total(@mine.to_collect, [:owed]) > 0 {
      <p class="alert warning">
        <span>
          "You're owed a share. "
          <button class="link" on.click={Window.focus("pay-to")}>"Say how to pay you"</button>
        </span>
      </p>
    }
    <dl class="stats">
      <div><dt>"Still to pay"</dt><dd>{dollars(total(@mine.to_pay, [:owed]))}</dd></div>
      <div><dt>"Coming to you"</dt><dd>{dollars(total(@mine.to_collect, [:owed, :sent]))}</dd></div>
      <div><dt>"Collected"</dt><dd>{dollars(total(@mine.to_collect, [:received]))}</dd></div>
    </dl>
    <section id="to-pay" class="card stack">
      <h2>"What you owe"</h2>
      <Entries
        entries={@mine.to_pay}
        is_paying={true}
        empty="When you mark a tip that worked, its shares will be listed here."
      />
    </section>
    <section id="to-collect" class="card stack">
      <h2>"What you've earned"</h2>
      <Entries
        entries={@mine.to_collect}
        is_paying={false}
        empty="When one of your tips is on a winning trail, your share will be listed here."
      />
    </section>
    <PayToForm saved={@my_pay_to}/>
  </main>
}

fn total(entries: [Entry], payments: [Payment]) -> Usd {
  entries.filter(entry => payments.has(entry.debt.payment)).sum(entry => entry.amount)
}

view Entries(entries: List<Entry>, is_paying: Bool, empty: Str) {
  live columns = [
    data_table.column("person", if is_paying { "To" } else { "From" }, cell_class: "wrap"),
    data_table.column("title", "For", cell_class: "wrap"),
    data_table.column("amount", "Share", width: 100),
    data_table.column("debt.payment", "Status", width: 110),
    data_table.actions_column("Actions", width: 210),
  ]

  // Sorting by status puts what's unsettled at the top.
  live table = data_table.table(
    entries,
    entry => "{entry.debt.poster_id} {entry.debt.payee_id}",
    @columns,
    default_sort: "debt.payment",
  )

  if entries.is_empty() {
    <p class="muted">{empty}</p>
    return
  }
  <data_table.Table
    table={@table}
    label={if is_paying { "Shares to pay" } else { "Shares earned" }}
  >
    view cell(entry, field) {
      match field {
        "person" => <OtherParty entry={entry} is_paying={is_paying}/>
        "title" => <a href="/posters/{entry.debt.poster_id}">{entry.title}</a>
        "amount" => <strong>{dollars(entry.amount)}</strong>
        "debt.payment" => <PaymentBadge payment={entry.debt.payment}/>
        else => <PaymentButtons entry={entry} is_paying={is_paying}/>
      }
    }
  </data_table.Table>
  if @table.page_count > 1 { <data_table.Footer table={@table}/> }
}

view OtherParty(entry: Entry, is_paying: Bool) {
  <div class="other-party">
    <strong>{entry.person}</strong>
    if not entry.pay_to.is_blank() {
      <small>{entry.pay_to}</small>
    } else if is_paying and entry.debt.payment is :owed {
      <small class="muted">"Hasn't said how to pay them"</small>
    }
  </div>
}

view PaymentButtons(entry: Entry, is_paying: Bool) {
  live decision = calls.deciding_on(entry.debt)

  fn record(payment: Payment) {
    if payment is :received {
      question: Text = "Did you get {dollars(entry.amount)} from {isolated(entry.person)}?"
      if not await dialog.confirm(
        question,
        detail: "This settles it for good.",
        accept: "Yes, I got it",
      ) {
        return
      }
    }

    await Server.ledger.record(@decision.seen, payment)
  }

  <div class="payment-buttons">
    for payment in entry.may_become key payment {
      words = button_words(payment, is_paying)
      <button
        class="small"
        class.ghost={payment is :owed}
        aria-label="{words}: {entry.person}, {entry.title}"
        on.click={await record(payment)}
      >
        {words}
      </button>
    }
  </div>
}

table button_words(payment: Payment, is_paying: Bool) -> Str {
  :owed     | true  => "Undo"
  :owed     | false => "Not arrived"
  :sent     | _     => "I've sent it"
  :received | _     => "I got it"
}
