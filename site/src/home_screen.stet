// Sends each person to where their work starts.
import router
import ../../src/account
import ./shell { Shell }

view HomeScreen() at "/" in Shell {
  live me = await Server.account.me()

  task go_on {
    if @me.is_bookkeeper { router.replace("/board") } else { router.replace("/questions") }
  }

  <main></main>
}
