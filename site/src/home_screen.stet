// The first screen, which depends on who is looking.
import ../../src/account
import ./depot_board { DepotBoard }
import ./layout { Shell }
import ../../src/board

view HomeScreen() at "/" in Shell {
  live me = await Server.account.me()
  live bays = await Server.board.bays()

  <DepotBoard me={@me} bays={@bays}/>
}
