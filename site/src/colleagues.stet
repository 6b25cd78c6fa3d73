// Where a participant invites their colleagues.
import icons { Icon }
import widgets/dialog
import widgets/toasts
import ../../share/numbers { min_replies }
import ../../src/assessments { Assessment }
import ../../src/invitations
import ./address_form { AddressForm }

pub view Colleagues(assessment: Assessment) {
  <div class="columns">
    <div class="stack wide">
      <AddressForm
        label="Colleagues' email addresses"
        button="Send invitations"
        on.add={await Server.invitations.add(assessment.id, value)}
      />
      if assessment.invited.is_empty() {
        <p class="muted">"You haven't invited anyone yet."</p>
      } else {
        <ul class="list invited">
          for email in assessment.invited { <InvitedRow id={assessment.id} email={email}/> }
        </ul>
        <div><RemindButton id={assessment.id}/></div>
      }
    </div>
    <ReplyStatus has_enough={assessment.has_enough_replies}/>
  </div>
}

view ReplyStatus(has_enough: Bool) {
  <div class="card stack reply-status">
    if has_enough {
      <p class="figure">"{min_replies} or more replies"</p>
      <p>"That's enough for a chart."</p>
    } else {
      <p class="figure">"Not enough replies yet"</p>
      <p>"Your chart needs at least {min_replies}."</p>
    }
    <small class="muted">
      "You aren't shown who has replied, or what any one colleague picked. The number of replies comes with your chart."
    </small>
  </div>
}

view InvitedRow(id: Text, email: Text) {
  <li>
    <div class="who">{email}</div>
    <button
      class="ghost icon small"
      aria-label="Withdraw the invitation to {email}"
      on.click={
        detail = "If {email} hasn't replied, they'll no longer be able to. If they have, their reply still counts, and they can change it or take it back until your part closes. Either way, they won't be reminded."
        if await dialog.confirm("Withdraw this invitation?", detail, accept: "Withdraw it") {
          await Server.invitations.withdraw(id, email)
        }
      }
    >
      <Icon name={icons.x}/>
    </button>
  </li>
}

view RemindButton(id: Text) {
  <button
    class="ghost"
    on.click={
      await Server.invitations.remind(id)
      toasts.show("We'll remind anyone who hasn't answered.", kind: :success)
    }
  >
    <Icon name={icons.bell}/>
    "Send a reminder"
  </button>
}
