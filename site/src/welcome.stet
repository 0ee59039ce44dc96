// What a visitor sees at any address.
import icons { Icon }
import ./sign_in { SignInForm }

pub view Welcome() {
  <main class="welcome">
    <div class="stack">
      <p class="par-avion">"By air mail · Par avion"</p>
      <h1>"Postal Chess Timekeeper"</h1>
      <p class="lead">"Play by letter, at the pace of the post. Only your thinking days count."</p>
      <ul class="stack">
        <li>
          <Icon name={icons.mail_open}/>"Log the day a move reaches you, and your clock starts."
        </li>
        <li><Icon name={icons.stamp}/>"Log your reply's postmark, and it stops."</li>
        <li><Icon name={icons.plane}/>"Days in the mail are charged to nobody."</li>
      </ul>
    </div>
    <SignInForm/>
  </main>
}
