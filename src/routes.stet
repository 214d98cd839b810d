// The server's routes.
import server/backend
import server/http
import ./account
import ./account_mail
import ./board
import ./clearing
import ./counting
import ./day_report
import ./debts
import ./history
import ./load_correction
import ./loading
import ./payments
import ./people
import ./price_correction
import ./prices
import ./reports
import ./reset
import ./sales
import ./shop_statement
import ./shops
import ./shortages
import ./state { database }
import ./striking_out
import ./vans

// To keep one user from filling the server, add `calls_per_tenant`.
pub fn config() -> http.Config {
  http.Config {
    logged_params: ["id"],  // The log shows each mutation's id, so it mustn't be a secret.
  }
}

// A file's add_routes serves its queries and mutations.
pub fn add(edit router: backend.Router) {
  account.add_routes(edit router)
  board.add_routes(edit router)
  clearing.add_routes(edit router)
  counting.add_routes(edit router)
  day_report.add_routes(edit router)
  debts.add_routes(edit router)
  history.add_routes(edit router)
  load_correction.add_routes(edit router)
  loading.add_routes(edit router)
  payments.add_routes(edit router)
  people.add_routes(edit router)
  price_correction.add_routes(edit router)
  prices.add_routes(edit router)
  reports.add_routes(edit router)
  reset.add_routes(edit router)
  sales.add_routes(edit router)
  shop_statement.add_routes(edit router)
  shops.add_routes(edit router)
  shortages.add_routes(edit router)
  striking_out.add_routes(edit router)
  vans.add_routes(edit router)
  backend.add_sign_out(edit router, database)
  router.background(() => account_mail.send_links(database))
}

// Says who sent each request.
pub fn identify(request: backend.Credentials) -> backend.Identity {
  backend.identify(request, database.members())
}
