// Where a colleague picks five words for the participant who invited them.
import calls
import icons { Icon }
import router
import widgets/dialog
import ../../src/replies { Request }
import ./layout { Shell }
import ./picker { Picker }
import ./small_views { CoachMessage, DueDate, Words }

view ReplyScreen(id: Text) at "/reply/{id}" in Shell {
  live request = await Server.replies.one(id)

  <title>"{@request.name}'s strengths"</title>
  <hgroup>
    <h1>"Which five describe {@request.name} best?"</h1>
    <p class="row facts">
      <span>{@request.email}</span>
      <span>{@request.details.title}</span>
      if @request.stage is :open { <DueDate details={@request.details}/> }
    </p>
  </hgroup>
  if @request.stage is :open {
    <OpenRequest request={@request}/>
  } else {
    <ClosedRequest request={@request}/>
  }
}

view OpenRequest(request: Request) {
  // Each decline here starts the form afresh. One from another tab is a change to ask about.
  var decline_count = 0

  <CoachMessage details={request.details}/>
  if request.is_declined {
    <p class="alert">
      "You've declined, so you won't be reminded. If you change your mind, pick five below."
    </p>
  } else if not request.picks.is_empty() {
    <p class="alert success">"Thank you. You can change your picks until this request closes."</p>
  }
  <p class="muted">"This request may close at any time, even before any due date."</p>
  <p class="privacy">
    <Icon name={icons.lock}/>
    "Nobody else is shown your reply. If three or more colleagues reply, {request.name} will see the words that at least half of them chose."
  </p>
  <Picker
    key={@decline_count}
    about={:colleague}
    id={request.id}
    words={request.words}
    picks={request.picks}
  />
  <div class="row">
    <a href="/">"Back to your home page"</a>
    if not request.is_declined {
      <DeclineButton request={request} on.decline={@decline_count += 1}/>
    }
  </div>
}

view DeclineButton(request: Request, on.decline) {
  live decision = calls.deciding_on(request.picks)

  fn ask_and_decline(is_withdrawn: Bool) {
    var detail = "Any picks that you've saved will be taken back. {request.name} won't be notified."
    if is_withdrawn {
      detail.add(
        " Your invitation has been withdrawn. You can't reply again unless you're invited again."
      )
    }

    if not await dialog.confirm("Decline to reply?", detail, accept: "Decline") { return }
    await Server.replies.decline(request.id, @decision.seen, is_warned: is_withdrawn)
    if is_withdrawn { router.replace("/") } else { await on.decline() }
  }

  <button
    class="ghost end"
    on.click={await ask_and_decline(request.is_withdrawn) catch e {
      // They were withdrawn after the question was put, so it lacked the warning.
      if e.code != "withdrawn" { fail e }
      await ask_and_decline(true)
    }}
  >
    "I'd rather not reply"
  </button>
}

view ClosedRequest(request: Request) {
  if request.picks.is_empty() {
    <p class="alert">"This request has closed, so it's too late to reply."</p>
  } else {
    <p class="alert">"This request has closed. Thank you for replying. These were your five."</p>
    <div class="picked"><Words words={request.words.filter(word => request.picks.has(word))}/></div>
  }
}
