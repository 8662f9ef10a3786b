// Sends each person on to the first screen for their role.
import router
import ../../src/account
import ./layout { Shell }

view HomeScreen() at "/" in Shell {
  live profile = await Server.account.profile()

  task go_on {
    match @profile.role {
      :employee => router.replace("/check-in")
      :coach => router.replace("/employees")
      :supervisor => router.replace("/support")
    }
  }

  <h1>"Hello, {@profile.name}"</h1>
}
