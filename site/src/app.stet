// A wholesale carrier's register of rate lists, which finds where it sells below cost.
import calls { CallError }
import ./calendar
import ./parts/layout { Layout }
import ./saving
import ./screens/list_index
import ./screens/list_screen
import ./screens/lookup
import ./screens/loss_report
import ./screens/overlay_screen
import ./screens/proposal_screen

view NotFound(error: CallError) at else in Layout {
  <title>"Rate Deck Register"</title>
  <div class="empty">
    <h1>{error.message}</h1>
    <a href="/">"See the losses"</a>
  </div>
}

// The page may have slept through a midnight, so whatever saves reads the date again first.
claim before Storage.set { calendar.read_the_date called }
claim before Storage.set_if_unchanged { calendar.read_the_date called }

// Every save goes through the check that it keeps what another tab stored unseen. Giving way only
// puts back what it has just read.
claim never uses Storage.set except [saving.write, saving.give_way]
claim never uses Storage.set_if_unchanged except [saving.write, saving.give_way]
