// Data that an older release saved.
import server/scenarios { wait }
import ../main
import ./common { Scene, fields_in, log_in, moment_in }

// The release before runs wrote these, in a scene that began as every scene does. Olive issued a
// moderate warning with the water at km 0 in three hours. Vic then claimed Ann, who is at km 10 and
// has no phone, for a visit. The zeros that padded state.1 have been cut off.
const state_0: [u8] = embed "before_runs/state.0"
const state_1: [u8] = embed "before_runs/state.1"
const state_end: [u8] = embed "before_runs/state.end"

test "a visit that was claimed before there were runs still stands, and is on no run"
    with scenarios {
  files = [("data/state.0", state_0), ("data/state.1", state_1), ("data/state.end", state_end)]
  scenarios.run(main.main, files: files, () => {
    wait(1h)
    (olive, vic, val) = (log_in("olive"), log_in("vic"), log_in("val"))
    saved = olive.get("/warnings")
    scene = Scene {
      olive,
      vic,
      val,
      river: saved.text_at("warnings.0.river"),
      warning: "/warnings/{saved.text_at("warnings.0.id")}",
      water: moment_in(saved, "warnings.0.arrivals.0.at"),
    }

    ann = scene.board().text_at("in_progress.0.id")
    expect scene.lists() == "in_progress: Ann" and scene.runs().int_at("runs.size") == 0
    expect scene.card(ann).text_at("claimed.until") == "2027-03-01T11:00:00.165Z"

    expect scene.report(vic, ann, "spoke").text_at("status") == "confirmed"
    expect fields_in(scene.history(ann), "history", "event") == "claimed_to_visit spoke"
  })
}
