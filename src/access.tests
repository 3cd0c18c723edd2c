import server/access_test { Customer }
import server/scenarios { anonymous }
import server/two_worlds
import ./account { joined, signed_in }
import ./main { play }
import ./people { invited }
import ./rodeos { details }

// This fails if a user can see or change what's another's, or use what's only for staff. It finds
// each export by itself. What everyone is meant to see is listed here.
test "each route keeps users apart" with scenarios {
  set_time_limit(5m)
  access_test.run(play, set_up_users, [
    :shared("/_calls/account/join"),
    :shared("/_calls/reset/*"),
    :shared("/_calls/lineup/get"),
    :shared("/_calls/lineup/sign_up"),
    :shared("/_calls/lineup/pull_out"),
    :shared("/_calls/rodeos/list"),
    :shared("/_calls/rodeos/overview"),
  ])
}

// The test above lets a `:shared` route send anything. This one plays a scene twice, changing only
// a secret, and fails if any route then sends an outsider something different.
test "only supervisors can tell what a member's email address is" with scenarios {
  set_time_limit(5m)
  two_worlds.run(play, worlds => {
    (admin, (bo, _)) = (signed_in("admin"), invited("bo"))
    _ = worlds.secretly_either(
      owner: admin,
      outsiders: [bo, anonymous()],
      () => admin.post_call(Server.people.invite("Ann", "ann@example.com", :driver)),
      () => admin.post_call(Server.people.invite("Ann", "amy@example.com", :driver)),
    )
  })
}

const only_for_supervisors: List<Text> = [
  "/_calls/lineup/add",
  "/_calls/lineup/remove",
  "/_calls/lineup/move",
  "/_calls/lineup/shuffle",
  "/_calls/lineup/make_draw",
  "/_calls/lineup/undo_draw",
  "/_calls/people/*",
  "/_calls/rodeos/create",
  "/_calls/rodeos/update",
  "/_calls/rodeos/delete",
]

// This is called for each of two users, on one server. If the test can't make an export work, it
// prints a line to add here, and a release waits for that.
fn set_up_users(name: Str) -> Customer {
  (user, signed_out, admin) = (joined(name), joined("old-{name}"), signed_in("admin"))
  expect signed_out.post("/_calls/sign_out", "").status() == 204
  (marshal, _) = invited("marshal-{name}", :marshal)
  (leaver, leaver_id) = invited("left-{name}", :supervisor)
  _ = admin.send(Server.rodeos.create(details("{name}'s rodeo")))
  Customer {
    people: [user],
    staff: [copy admin, copy marshal],  // They may see every user's data.
    staff_only: only_for_supervisors,
    refused: [(signed_out, "/_calls/account/me"), (marshal, only_for_supervisors.join(" "))],
    leavers: [(leaver, admin.new_call(Server.people.set_disabled(leaver_id, true)))],
  }
}
