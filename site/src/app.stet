// The page. Each screen is a view with an address. To add one, write it in a file of its own and
// import that file here.
import calls { CallError }
import site
import ./layout { Refusal, Shell }
import ./account_screen
import ./animals_screen
import ./correction_screens
import ./home_screen
import ./log_screen
import ./new_entry_screen
import ./park_screen
import ./people_screen
import ./reset_screens
import ./species_screens
import ./review_screen
import ./sighting_screen
import ./sign_in

// A browser keeps a copy of the page's code, so that it opens with no signal.
const config = site.Config { offline: site.Offline {} }

// This takes a screen's place if there's no such address, or if a query that the screen awaits is
// refused.
view ErrorPage(error: CallError) at else in Shell { <Refusal error={error}/> }
