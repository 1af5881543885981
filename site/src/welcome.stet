// What a visitor sees, at any address, until they've signed in.
import icons { Icon }
import ./sign_in { SignInForm }

pub view Welcome() {
  <main class="welcome">
    <div class="stack">
      <span class="mark"><Icon name={icons.soup}/></span>
      <h1>"Dinner for the whole table"</h1>
      <p class="muted">
        "One takeout order that feeds everyone, fits the budget and splits to the cent."
      </p>
      <ol>
        <li>"The host enters a menu and sets a budget."</li>
        <li>"Friends say how hungry they are, and what they'd eat."</li>
        <li>"The order builds itself, and shows who owes what."</li>
      </ol>
    </div>
    <SignInForm/>
  </main>
}
