// The page. Each screen is a view with an address, in one of the files that's imported here.
import calls { CallError }
import icons { Icon }
import site
import ./account_screen
import ./class_screen
import ./home_screen
import ./layout { Layout }
import ./pairs_screen
import ./people_screen
import ./reset_screens
import ./rounds_screen
import ./sign_in { SignInForm }
import ./student_screen
import ./students_screen
import ./tasting_screen

const config = site.Config {}

// This takes a screen's place if there's no such address, or if a query that the screen awaits is
// refused.
view ErrorPage(error: CallError) at else in Layout {
  // If a session has just ended, the layout is already offering a sign-in.
  if error.kind is :signed_out and not Server.session_ended {
    <Welcome/>
  } else {
    <main class="flow narrow">
      <h1>{error.message}</h1>
      <a href="/">"Go to your classes"</a>
    </main>
  }
}

view Welcome() {
  <main class="welcome">
    <div class="stack">
      <Icon name={icons.cooking_pot} class="logo"/>
      <h1>"A Second Palate"</h1>
      <p class="lead">"Find the cooking partner whose palate balances yours."</p>
      <ol class="steps">
        <li>"Taste the chef's dishes, and score their salt, sourness and sweetness."</li>
        <li>"See where you land above or below the chef."</li>
        <li>"Cook with someone who leans the other way."</li>
      </ol>
    </div>
    <SignInForm/>
  </main>
}
