// What a visitor sees, at any address that needs an account.
import ./sign_in { SignInForm }

pub view Welcome() {
  <header class="turf welcome">
    <h1>"Confidence Pick Sheet"</h1>
    <ol>
      <li><span class="confidence">"1"</span>"Pick a winner for every game of the week."</li>
      <li>
        <span class="confidence">"2"</span>
        "Give your surest pick the highest number. A correct pick earns its number."
      </li>
      <li>
        <span class="confidence">"3"</span>
        "Keep swapping until each game kicks off. That's when the others see your pick."
      </li>
    </ol>
  </header>
  <SignInForm/>
}
