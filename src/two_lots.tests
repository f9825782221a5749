// A smaller auction than the usual quarter, in which Ann has a teammate whom she may not know.
//
//     Lot 1  alpha  200 MB      Red    150 MB of credit  Ann, and Sam at elsewhere.example
//     Lot 2  beta   100 MB      Blue   150 MB            Bo
//                               Green  none              nobody
//     Cy and the organizer have no team.
import time
import server/scenarios { TestClient }
import ./quarter { Quarter, prepared_with }
import ./teams
import ./users { id_of, invited }

pub data People { sam: TestClient, cy: TestClient, ann_id: Text, sam_id: Text, cy_id: Text }

// The first round closes at 10:00, and the rescue round lasts for a day.
pub fn just_opened() -> (Quarter, People) {
  q = prepared_with("200 MB alpha\n100 MB beta", [150, 150, 0])
  ((sam, sam_id), (cy, cy_id)) = (invited("sam", domain: "elsewhere.example"), invited("cy"))
  q.admin.send(Server.teams.seat(q.red, sam_id))
  q.admin.send(q.opening(today_at("10:00"), rescue: :day))
  (q, People { sam, cy, ann_id: id_of(q.admin, "ann"), sam_id, cy_id })
}

pub fn today_at(clock: Str) -> Moment {
  time.parse("2027-03-01T{clock}:00Z") else panic("that isn't a time")
}
