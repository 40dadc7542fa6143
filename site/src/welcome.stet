// What a visitor sees, at any address.
import icons { Icon }
import ./band_views { ExampleBand }
import ./sign_in { SignInForm }

pub view Welcome() {
  <main class="welcome">
    <div class="stack">
      <Icon name={icons.book_check}/>
      <h1>"True for Which Machines"</h1>
      <p>
        "The pump keeps changing. See, by serial number, how far engineers have vouched for each section of its manual."
      </p>
      <ExampleBand/>
    </div>
    <div class="stack">
      <SignInForm/>
      <p class="muted sign-in">"If you have no account, ask your admin for an invitation."</p>
    </div>
  </main>
}
