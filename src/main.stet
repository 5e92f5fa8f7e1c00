// A service that reads clinics' opening hours, and shows an editor what coverage an update would
// lose. NOTES.md lists the rules that must always hold.
import cores
import settings
import system
import server/auth
import server/config
import server/http
import server/members
import server/saved_state
import ./accounts
import ./directory
import ./editors
import ./holidays
import ./local_time
import ./previews
import ./review
import ./state { database, editor_role }
import ./uploads

fn add_routes(edit router: http.Router<Text>) {
  accounts.add_routes(edit router)
  editors.add_routes(edit router)
  directory.add_routes(edit router)
  holidays.add_routes(edit router)
  uploads.add_routes(edit router)
  previews.add_routes(edit router)
  review.add_routes(edit router)
  router.health("/healthz", () => true)
}

fn sign_in(request: http.SignInRequest) -> auth.SignIn<Text> {
  members.identify_caller(request, database.members())
}

fn main() {
  system.private_file_modes()  // so that this machine's other users can't read what it saves
  host = settings.host("HOST") else "127.0.0.1"
  port = settings.port("PORT") else 8080
  zone = local_time.zone_from_settings()
  http_config = http.Config { max_body: 65_536, staff_role: editor_role, logged_params: ["id"] }

  // Check the settings first, since opening the data may upgrade it, and that can't be undone.
  http_config.validate(host)
  with saved_state.Store = database.open(), settings.Given = settings.give(zone) {
    editors.add_from_settings()
    cores.each(config.core_count(port), _ => {
      http.serve(
        host,
        port,
        http_config,
        sign_in,
        http.coded_errors,
        add_routes,
        store: database.upkeep(),
      )
    })
  }
}
