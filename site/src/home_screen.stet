// Sends each person on to the first screen for their role.
import router
import ../../src/account
import ./layout { Shell }

view HomeScreen() at "/" in Shell {
  live profile = await Server.account.profile()

  task go_on {
    if @profile.role is :employee { router.replace("/check-in") }
    if @profile.role is :supervisor { router.replace("/support") }
  }

  <h1>"Hello, {@profile.name}"</h1>
}
