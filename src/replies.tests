// Reads the server's replies into short forms that a scene can compare.
import json
import server/scenarios { TestClient }
import ./mending { Score }
import ./menu { Menu, Referral }
import ./repairs { Ranking }
import ./work_list { WorkList }

// A kiosk's id, or "desk".
fn place_of(referral: Referral) -> Text {
  match referral.go_to {
    :kiosk(to) => to.id
    :desk(_) => "desk"
  }
}

// Where the kiosk sends a visitor for the upload task.
pub fn sent_to(kiosk: TestClient, query: Str = "language=en") -> Text {
  menu = json.decode<Menu>(kiosk.get("/kiosk/menu?{query}").body)
  upload = menu.elsewhere.first_where(referral => referral.id == "upload")
    else panic("the menu has no referral for upload")
  place_of(upload)
}

// The menu's status, and then where each task can be done, in the order of the tasks' ids.
pub fn shown(kiosk: TestClient, path: Str = "/kiosk/menu", accessible: Bool = false) -> Text {
  menu = json.decode<Menu>(kiosk.get("{path}?language=en&accessible={accessible}").body)
  var places = List<(Text, Text)>()
  for offer in menu.tasks { places.push((offer.id, "here")) }
  for referral in menu.elsewhere { places.push((referral.id, place_of(referral))) }
  "{menu.status}: {places.sorted().map(place => place.1).join(" ")}"
}

pub fn statuses(staff: TestClient) -> List<Text> {
  listing = staff.get("/lobbies/main/kiosks")
  List.filled_by(listing.int_at("kiosks.size"), at => listing.text_at("kiosks.{at}.status"))
}

pub fn is_first_booking_suspended(staff: TestClient) -> Bool {
  staff.get("/lobbies/main/kiosks").json_at("kiosks.0.maintenance.0.suspended") == "true"
}

fn numbers_in(score: Score) -> (Int, Int, Int, Int) {
  (score.tasks, score.services, score.accessible_services, score.kiosk_services)
}

// Each repair's kiosk, fix and score.
pub fn repair_scores(staff: TestClient) -> List<Text> {
  ranking = json.decode<Ranking>(staff.get("/lobbies/main/repairs").body)
  ranking.repairs.map(row => "{row.kiosk} [{row.fix.join(" ")}] {numbers_in(row.score)}")
}

pub fn work_list_for(staff: TestClient) -> WorkList {
  json.decode<WorkList>(staff.get("/jobs").body)
}

// Each job's kiosk and score.
pub fn job_scores(staff: TestClient) -> List<Text> {
  work_list_for(staff).jobs.map(row => "{row.kiosk} {numbers_in(row.score)}")
}

pub fn unassigned(staff: TestClient) -> List<Text> {
  work_list_for(staff).jobs.map(row => row.kiosk)
}

// Each assignment's kiosk, holder and fix.
pub fn holders(staff: TestClient) -> List<Text> {
  work_list_for(staff).assigned.map(row => "{row.kiosk} {row.by} [{row.fix.join(" ")}]")
}
