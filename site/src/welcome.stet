// What a visitor sees before signing in.
import ./bet_views { Volcano }
import ./sign_in { SignInForm }

pub view Welcome() {
  <main>
    <div class="pitch">
      <Volcano/>
      <h1>"Putting odds on eruptions"</h1>
      <p class="muted">
        "Turn your judgment into probabilities with a few simple bets. See where you contradict yourself, and then where your colleagues disagree."
      </p>
    </div>
    <SignInForm/>
  </main>
}
