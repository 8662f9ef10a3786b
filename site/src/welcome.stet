// What a visitor sees: what the app is for, beside the form to sign in or join.
import icons { Icon }
import ./sign_in { SignInForm }

pub view Welcome() {
  <main class="welcome">
    <div class="stack">
      <p class="wordmark"><Icon name={icons.footprints}/>"Support at My Pace"</p>
      <h1>"You decide when your job coach steps back."</h1>
      <ol>
        <li>
          <strong>"Check in after a shift."</strong>
          "Mark each task: fine alone, fine with a reminder, or needed help."
        </li>
        <li>
          <strong>"Share only what you choose."</strong>
          "Your job coach sees the entries you share. Your supervisor never sees any."
        </li>
        <li>
          <strong>"Change support at your pace."</strong>
          "After five entries in a row of fine alone, you are offered less support. Yes and no are both good answers."
        </li>
      </ol>
    </div>
    <SignInForm/>
  </main>
}
