// What a visitor sees: how the app works, beside the form to sign in.
import icons { Icon }
import ./sign_in { SignInForm }

pub view Welcome() {
  <main class="welcome">
    <div class="pitch">
      <p class="wordmark"><Icon name={icons.signature}/>"Byline"</p>
      <h1>"Settle the author order without arguing your own case."</h1>
      <ol>
        <li>
          <strong>"List the work."</strong>
          "The lead names the parts behind the paper, and gives each a weight."
        </li>
        <li>
          <strong>"Credit each other."</strong>
          "Every author privately divides 100 points per part among everyone but themselves."
        </li>
        <li>
          <strong>"Agree together."</strong>
          "Byline proposes an order and points out near ties. It's final when you all accept it."
        </li>
      </ol>
    </div>
    <SignInForm/>
  </main>
}
