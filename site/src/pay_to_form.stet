// Where a member says how they'd like to be paid.
import editing { Draft }
import widgets/toasts
import ../../share/lead { Note }
import ../../src/pay_to
import ./layout { Field }

pub view PayToForm(saved: Note) {
  var draft = Draft.of(saved)

  <form
    class="card"
    edits={edit @draft}
    key={1}
    on.submit={
      await Server.pay_to.update(form)
      toasts.show("Saved", kind: :success)
    }
  >
    <Field
      id="pay-to"
      label="How should people pay you?"
      value={edit @draft}
      placeholder="Such as a Venmo or PayPal handle"
    />
    <small class="muted">
      "Any seeker who owes you a share sees this until you say that it has arrived. Nobody else does."
    </small>
    <button>"Save"</button>
  </form>
}
