// The page. Each screen is a view with an address. To add one, write it in a file of its own and
// import that file here.
import calls { CallError }
import site
import ./layout { Entrance, Shell }
import ./account_screen
import ./deleted_screen
import ./desk_screen
import ./desks_screen
import ./form_editors
import ./form_screen
import ./forms_screen
import ./history_screen
import ./import_screen
import ./map_screen
import ./overview_screen
import ./people_screen
import ./reset_screens
import ./sign_in { SignInForm }

const config = site.Config {}

// This takes a screen's place if there's no such address, or if a query that the screen awaits is
// refused. A visitor is refused the Shell's queries too, so for them it's drawn without that.
view ErrorPage(error: CallError) at else in Shell {
  // If a session has just ended, the layout is already offering a sign-in.
  if error.kind is :signed_out and not Server.session_ended {
    <Entrance><SignInForm/></Entrance>
  } else {
    <h1>{error.message}</h1>
    <a href="/">"Go to the overview"</a>
  }
}
