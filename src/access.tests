import server/access_test { Customer }
import server/scenarios { anonymous }
import server/two_worlds
import ./account { joined, signed_in }
import ./main { play }
import ./people { invited }
import ./school { School }
import ./classes

// This fails if a user can see or change what's another's, or use what's only for admins. It finds
// each export by itself.
test "each route keeps users apart" with scenarios {
  set_time_limit(5m)
  access_test.run(play, set_up_users, [
    :shared("/_calls/account/join"),
    :shared("/_calls/reset/*"),
    :shared_input("/_calls/classes/join", "code"),
  ])
}

// Each `two_worlds` test plays a scene twice, changing only a secret, and fails if any route then
// sends an outsider something different.
test "only an admin can tell what someone's email address is" with scenarios {
  set_time_limit(5m)
  two_worlds.run(play, worlds => {
    (admin, (bo, _)) = (signed_in("admin"), invited("bo", :teacher))
    _ = worlds.secretly_either(
      owner: admin,
      outsiders: [bo, anonymous()],
      () => admin.post_call(Server.people.invite("Ann", "ann@example.com", :student)),
      () => admin.post_call(Server.people.invite("Ann", "amy@example.com", :student)),
    )
  })
}

// This is called for each of two classes, on one server.
fn set_up_users(name: Str) -> Customer {
  ((teacher, _), admin) = (invited(name, :teacher), signed_in("admin"))
  student = joined("pupil-{name}")
  school = School { class_id: teacher.send(Server.classes.start("{name}'s class")), teacher }
  _ = student.send(Server.classes.join(school.overview().code))
  _ = school.draft(title: "{name}'s draft")
  school.open_quiz(title: "{name}'s open quiz").sit(student, "A3")
  finished = school.open_quiz(title: "{name}'s closed quiz")
  finished.sit(student, "A3 A1")
  finished.close()

  signed_out = joined("old-{name}")
  expect signed_out.post("/_calls/sign_out", "").status() == 204
  (leaver, leaver_id) = invited("left-{name}", :admin)
  Customer {
    people: [teacher, student],
    staff: [copy admin],
    staff_only: ["/_calls/people/*"],
    refused: [(signed_out, "/_calls/account/my_name")],
    leavers: [(leaver, admin.new_call(Server.people.set_disabled(leaver_id, true)))],
  }
}
