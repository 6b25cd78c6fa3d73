// Where a participant invites their colleagues.
import icons { Icon }
import widgets/dialog
import widgets/toasts
import ../../share/numbers { min_replies }
import ../../src/assessments { Assessment }
import ../../src/invitations
import ./address_form { AddressForm }

pub view Colleagues(assessment: Assessment) {
  <div class="columns">
    <div class="stack wide">
      <AddressForm
        label="Colleagues' email addresses"
        button="Send invitations"
        on.add={await Server.invitations.add(assessment.id, value)}
      />
      if assessment.invited.is_empty() {
        <p class="muted">"You haven't invited anyone yet."</p>
      } else {
        <ul class="list invited">
          for email in assessment.invited { <InvitedRow id={assessment.id} email={email}/> }
        </ul>
        <div><RemindButton id={assessment.id}/></div>
      }
    </div>
    <ReplyCount count={assessment.reply_count}/>
  </div>
}

view ReplyCount(count: Size) {
  <div class="card stack reply-count">
    <p class="figure">{count.with_noun("reply", "replies")}</p>
    <progress aria-label="Replies" max={min_replies} value={min(count, min_replies)}></progress>
    if count < min_replies {
      <p>"Your chart needs {min_replies - count} more."</p>
    } else {
      <p>"That's enough for a chart."</p>
    }
    <small class="muted">
      "You aren't shown who has replied, or what any one colleague picked."
    </small>
  </div>
}

view InvitedRow(id: Text, email: Text) {
  <li>
    <div class="who">{email}</div>
    <button
      class="ghost icon small"
      aria-label="Withdraw the invitation to {email}"
      on.click={
        detail = "{email} will no longer be able to reply. If they already have, that still counts."
        if await dialog.confirm("Withdraw this invitation?", detail, accept: "Withdraw it") {
          await Server.invitations.withdraw(id, email)
        }
      }
    >
      <Icon name={icons.x}/>
    </button>
  </li>
}

view RemindButton(id: Text) {
  <button
    class="ghost"
    on.click={
      await Server.invitations.remind(id)
      toasts.show("We'll remind anyone who hasn't answered.", kind: :success)
    }
  >
    <Icon name={icons.bell}/>
    "Send a reminder"
  </button>
}
