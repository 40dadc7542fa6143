import calls { Edit, Seen }
import server/access_test { Customer }
import server/scenarios { TestClient, anonymous }
import server/two_worlds
import ./account { signed_in }
import ./helpers
import ./main { play }
import ./parts { PartDetails }
import ./people { invited }
import ./changes
import ./sections

// Everyone works on the same manual, so every route is shared. This fails if one lets in a visitor,
// someone who has left, or a role that it isn't for. It finds each export by itself.
test "each route refuses those that it isn't for" with scenarios {
  set_time_limit(5m)
  access_test.run(play, set_up_users, [:shared("/*")])
}

// This plays a scene twice, changing only a secret, and fails if any route then sends an outsider
// something different.
test "only admins can tell what a member's email address is" with scenarios {
  set_time_limit(5m)
  two_worlds.run(play, worlds => {
    (admin, (bo, _)) = (signed_in("admin"), invited("bo"))
    _ = worlds.secretly_either(
      owner: admin,
      outsiders: [bo, anonymous()],
      () => admin.post_call(Server.people.invite("Ann", "ann@example.com", :reader)),
      () => admin.post_call(Server.people.invite("Ann", "amy@example.com", :reader)),
    )
  })
}

// What a reader may use comes after `except`, so that a route that's added later is refused too.
const not_for_readers = """
  /_calls/parts/* /_calls/sections/* /_calls/moves/* /_calls/changes/* /_calls/verdicts/*
  except /_calls/parts/list /_calls/parts/with_uses /_calls/sections/details
  """

// `Customer.leavers` would let them use whatever is shared, which here is everything.
const not_for_leavers = """
  /_calls/*
  except /_calls/account/join /_calls/account/sign_in /_calls/reset/* /_calls/live /_calls/sign_out
  """

// This is called for each of two groups of users, on one server.
fn set_up_users(name: Str) -> Customer {
  (admin, (worker, _)) = (signed_in("admin"), invited(name, :engineer_writer))
  ((reader, _), (signed_out, _)) = (invited("reader-{name}"), invited("old-{name}"))
  expect signed_out.post("/_calls/sign_out", "").status() == 204
  (leaver, leaver_id) = invited("left-{name}", :engineer_writer)
  admin.send(Server.people.set_disabled(leaver_id, true))
  do_some_work(worker, admin, name)
  Customer {
    people: [worker, copy reader],
    staff: [copy admin],
    staff_only: ["/_calls/people/*"],
    refused: [
      (signed_out, "/_calls/account/me"),
      (reader, not_for_readers),
      (leaver, not_for_leavers),
    ],
  }
}

// The access test copies these calls, since it can't make up ones that work.
fn do_some_work(worker: TestClient, admin: TestClient, name: Str) {
  details = PartDetails { code: name, name }
  part_id = worker.send(Server.parts.add(details))
  _ = worker.send(Server.parts.correct(part_id, Edit.of(details, details)))
  spare_id = worker.send(Server.parts.add(PartDetails { code: "spare-{name}", name }))
  worker.send(Server.changes.withdraw(helpers.log_change(worker, spare_id, 100), name))
  change = helpers.log_change(worker, part_id, 100)
  helpers.reword(worker, helpers.add_section(worker, name, name, [copy part_id, spare_id]), name)

  spare_section = helpers.add_section(worker, "3-{name}", name, [copy part_id])
  worker.send(Server.sections.retire(spare_section, Seen.of(1), name))
  worker.send(Server.sections.restore(spare_section, Seen.of(1)))

  // Nobody can vouch for their own section, so this one is the admin's.
  section_id = helpers.add_section(admin, "2-{name}", name, [part_id])
  helpers.start_wording(admin, section_id, 40, name)
  helpers.move(admin, section_id, 40, 50)
  helpers.vouch(
    worker,
    section_id,
    [helpers.still_right(:original), helpers.needs_rewrite(:change(change), name)],
    from: 50,
  )
}
