// A warning stays until an engineer answers it, whatever else happens to its section.
import server/scenarios
import ./changes
import ./helpers { band_of, objected_works, reword, still_right, vouch }
import ./main { play }

with scenarios

test "an objection outlasts a revision, its part leaving the list, and a withdrawal" {
  play(() => {
    (works, eva) = objected_works()
    match each(0..3) {
      0 => reword(works.wren, works.section, "Tighten to 20 Nm. ")
      1 => helpers.describe_only(works, works.impeller)
      else => eva.send(Server.changes.withdraw(1, "It was never built."))
    }

    expect band_of(works).ends_with("Wrong from 5000")
    vouch(eva, works.section, [still_right(:original)])
    expect band_of(works) == "Confirmed up to 4999 · Wrong from 5000"
  })
}
