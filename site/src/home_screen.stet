// The first address leads each kind of person to their own work.
import router
import ../../src/account
import ./layout { Shell }

view Home() at "/" in Shell {
  live me = await Server.account.me()

  task lead_on {
    if @me.is_buyer { router.replace("/harvests") } else { router.replace("/ponds") }
  }
}
