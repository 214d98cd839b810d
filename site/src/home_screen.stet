// The first screen, which depends on who is looking.
import ../../src/account
import ../../src/board
import ./depot_board { DepotBoard }
import ./driver_home { DriverHome }
import ./layout { Shell }

view HomeScreen() at "/" in Shell {
  live me = await Server.account.me()
  live current = await Server.board.current()

  match @current.outlook {
    :depot(bays) => <DepotBoard me={@me} today={@current.today} bays={bays}/>
    :own_days(days) => <DriverHome me={@me} today={@current.today} days={days}/>
  }
}
