// Where a participant invites their colleagues.
import icons { Icon }
import widgets/dialog
import ../../src/assessments { Assessment }
import ../../src/invitations
import ./address_form { AddressForm }

pub view Colleagues(assessment: Assessment) {
  <div class="columns">
    <div class="stack wide">
      <AddressForm
        label="Colleagues' email addresses"
        button="Send invitations"
        on.add={await Server.invitations.add(assessment.id, value)}
      />
      if assessment.invited.is_empty() {
        <p class="muted">"You haven't invited anyone yet."</p>
      } else {
        <ul class="list invited">
          for email in assessment.invited { <InvitedRow id={assessment.id} email={email}/> }
        </ul>
      }
    </div>
  </div>
}

view InvitedRow(id: Text, email: Text) {
  <li>
    <div class="who">{email}</div>
    <button
      class="ghost icon small"
      aria-label="Withdraw the invitation to {email}"
      on.click={
        detail = "{email} will no longer be able to reply. If they already have, that still counts."
        if await dialog.confirm("Withdraw this invitation?", detail, accept: "Withdraw it") {
          await Server.invitations.withdraw(id, email)
        }
      }
    >
      <Icon name={icons.x}/>
    </button>
  </li>
}
