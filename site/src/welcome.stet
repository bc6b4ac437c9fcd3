// What a visitor sees, at any address.
import ./example { Example }
import ./sign_in { SignInForm }

pub view Welcome() {
  <main class="welcome">
    <hgroup>
      <h1>"The Linkage Drawing Contest"</h1>
      <p>
        "Connect bars and pivots so that one turning crank draws the target. Get closest with the fewest bars, or copy the leader and do better."
      </p>
    </hgroup>
    <SignInForm/>
    <Example/>
  </main>
}
