// The routes that a kiosk calls with its own key. The key says which kiosk it is, so one kiosk has
// no way to name another.
import error
import json { Json }
import server/api_keys
import server/http { Request, Response, SignedIn }
import server/members { Members }
import server/rules
import server/verbs { Verbs }
import ../report { Parts, Report }
import ../state { database }

pub const kiosks_only = http.Options { caller_kinds: ["team_key"] }

pub fn add_routes(edit router: http.Router<Text>) {
  router.with(kiosks_only, group => {
    // allow(mass-assignment): the parts are all the kiosk's to report.
    group.write("PUT /kiosk/report", save_report)
  })
}

pub fn kiosk_of(accounts: Members, caller: SignedIn<Text>) -> Text {
  api_keys.team_of(accounts, caller) else fail error.new(401, code: "key_revoked")
}

data NewReport is Json { sequence: Size, parts: Parts }

// `sequence` is the saved one, so that a kiosk whose count was reset can go on from there.
data Stale is Json { error: Text, message: Text, sequence: Size }

fn save_report(caller: SignedIn<Text>, request: Request, new: NewReport) -> Response {
  // The sequence already guards against repeats, and a day of keys for reports would fill memory.
  database.write(request, rules.caller(caller).ignore_idempotency_key(), (state, tx) => {
    id = kiosk_of(tx.members, caller)

    // A report that was overtaken on the network mustn't hide the fault in a later one.
    if state.reports.get(id) is some(last) and new.sequence <= last.sequence {
      message = "A report with this sequence or a later one is saved."
      return http.json(409, json.encode(Stale {
        error: "stale_report",
        message,
        sequence: last.sequence,
      }))
    }

    state.reports.put(id, Report { sequence: new.sequence, heard: tx.now, parts: new.parts })
    state.finish_job(id, tx.now)
    http.empty(204)
  })
}
