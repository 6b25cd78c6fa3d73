// What a visitor sees at any address that needs an account.
import router
import ./layout { Brand }
import ./sign_in { SignInForm }

pub view Welcome() {
  live is_invited = router.segments().first() is some("me" | "reply")

  <main class="welcome">
    <div class="stack pitch">
      <Brand/>
      <h1>"Your colleagues see strengths that you've overlooked."</h1>
      <p class="muted">
        "Pick five words that describe you at work, and ask your colleagues to pick five too. A private chart shows where you agree, and what only they can see."
      </p>
    </div>
    <div class="stack entry">
      if @is_invited {
        <p class="alert">
          "Use the address that your invitation came to. If you're new, create an account first."
        </p>
      }
      <SignInForm/>
    </div>
    <dl class="sample" aria-label="A sample chart">
      <div class="both"><dt>"Seen by both"</dt><dd>"decisive"</dd></div>
      <div class="only-colleagues"><dt>"Only by colleagues"</dt><dd>"patient"</dd></div>
      <div class="only-me"><dt>"Only by you"</dt><dd>"creative"</dd></div>
      <div class="neither"><dt>"By neither"</dt><dd>"candid"</dd></div>
    </dl>
  </main>
}
