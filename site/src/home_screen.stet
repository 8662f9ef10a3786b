// The first screen after signing in.
import ../../src/account
import ./layout { Shell }

view HomeScreen() at "/" in Shell {
  live profile = await Server.account.profile()

  <h1>"Hello, {@profile.name}"</h1>
}
